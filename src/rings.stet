// Decides which rings of vertices a tube has.
import ./cycles { after }
import ./geometry { Vec2, Vec3, float_error_share }
import ./miter { Axes, Miter, mitered_axes }
import ./route { Stretch }
import ./spine { Frame, Joint }

// A joint has one ring, and another each time that a repeat of its point changes the scale. The
// band between two rings of one joint is a flat step.
pub data Ring { joint: Int, scale: F64 }

// Takes the run and the scale for each point of the path, and returns the rings that the tube would
// have with no arcs, where each run is a joint.
pub fn list_rings(run_of: [Int], scales: [F64], is_loop: Bool) -> List<Ring> {
  claim result.size <= run_of.size

  tolerance = tolerance_of(scales)
  var rings = List<Ring>()
  for index, joint in run_of {
    ring = ring_at(joint, scales[index], tolerance)
    if not (rings.last() is some(last) and is_repeat(ring, last, tolerance)) { rings.push(ring) }
  }

  if is_loop and rings.size > 1 and is_repeat(rings[rings.size - 1], rings[0], tolerance) {
    rings.truncate(rings.size - 1)
  }

  rings
}

// Moves those rings to their joints on the route, and adds one for each other bend of an arc. The
// scale changes evenly with length, from the last ring at one frame to the first at the next.
pub fn add_arc_rings(
  take rings: List<Ring>,
  stretches: [Stretch],
  joints: [Joint],
  scales: [F64],
) -> List<Ring> {
  claim result.size == count_with_arcs(old rings, stretches, joints.size)

  if joints.size == stretches.size { return rings }

  tolerance = tolerance_of(scales)
  var all = List<Ring>()
  all.reserve(rings.size + joints.size - stretches.size)
  for at, ring in rings {
    (stretch, next) = (stretches[ring.joint], rings[after(at, rings.size)])
    all.push(Ring { joint: stretch.start, scale: ring.scale })
    if next.joint == ring.joint { continue }

    length = stretch.length(joints)
    var covered = 0.0
    for joint in stretch.start + 1..stretch.end {
      covered += joints[joint - 1].length
      all.push(
        ring_at(joint, ring.scale + (next.scale - ring.scale) * (covered / length), tolerance)
      )
    }
  }

  all
}

// How many rings that makes, which doesn't depend on how the joints' frames are spun.
pub spec fn count_with_arcs(rings: [Ring], stretches: [Stretch], joint_count: Int) -> Int {
  if joint_count == stretches.size { rings.size } else { count_up_to(rings, stretches, rings.size) }
}

spec fn count_up_to(rings: [Ring], stretches: [Stretch], end: Int) -> Int {
  ring = rings.get(end - 1) else return 0
  stretch = stretches.get(ring.joint) else return 0
  is_step = rings[if end == rings.size { 0 } else { end }].joint == ring.joint
  count_up_to(rings, stretches, end - 1)
    + if is_step { 1 } else { max(1, stretch.end - stretch.start) }
}

fn tolerance_of(scales: [F64]) -> F64 { (scales.max() else 0.0) * float_error_share }

// A scale that misses 0 only by float error is made 0, so that later code can tell a tip by an
// exact comparison.
fn ring_at(joint: Int, scale: F64, tolerance: F64) -> Ring {
  Ring { joint, scale: if scale > tolerance { scale } else { 0.0 } }
}

fn is_repeat(a: Ring, b: Ring, tolerance: F64) -> Bool {
  a.joint == b.joint and a.scale.is_near(b.scale, tolerance)
}

// Where a ring lies, and how large it is.
pub data Section { frame: Frame, axes: Axes, scale: F64 }

pub fn section_of(ring: Ring, joints: [Joint], miters: [Miter]) -> Section {
  frame = joints[ring.joint].frame
  Section { frame, axes: mitered_axes(frame, miters[ring.joint]), scale: ring.scale }
}

pub fn Section.place(self, point: Vec2) -> Vec3 { @frame.origin + @axes.apply(point * @scale) }
