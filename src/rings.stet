// Decides which rings of vertices a tube has.
import ./geometry { Vec2, Vec3, rounding_share }
import ./miter { Axes, Miter, mitered_axes }
import ./spine { Frame, Joint }

// A joint has one ring, and another each time that a repeat of its point changes the scale. The
// band between two rings of one joint is a flat step.
pub data Ring { joint: Int, scale: F64 }

// Takes the joint and the scale for each point of the path. A scale that misses 0 only by rounding
// is made 0, so that later code can tell a tip by an exact comparison.
pub fn list_rings(joint_of: [Int], scales: [F64], is_loop: Bool) -> List<Ring> {
  tolerance = (scales.max() else 0.0) * rounding_share
  var rings = List<Ring>()
  for index, joint in joint_of {
    ring = Ring { joint, scale: if scales[index] > tolerance { scales[index] } else { 0.0 } }
    if not (rings.last() is some(last) and is_repeat(ring, last, tolerance)) { rings.push(ring) }
  }

  if is_loop and rings.size > 1 and is_repeat(rings[rings.size - 1], rings[0], tolerance) {
    rings.truncate(rings.size - 1)
  }

  rings
}

fn is_repeat(a: Ring, b: Ring, tolerance: F64) -> Bool {
  a.joint == b.joint and a.scale.is_near(b.scale, tolerance)
}

// Where a ring lies, and how large it is.
pub data Section { frame: Frame, axes: Axes, scale: F64 }

pub fn section_of(ring: Ring, joints: [Joint], miters: [Miter]) -> Section {
  frame = joints[ring.joint].frame
  Section { frame, axes: mitered_axes(frame, miters[ring.joint]), scale: ring.scale }
}

pub fn Section.place(self, point: Vec2) -> Vec3 { @frame.origin + @axes.apply(point * @scale) }
