// Decides which rings of vertices a tube has.
import ./geometry { rounding_share }
import ./spine { Joint }

// A joint has one ring, and another each time that a repeat of its point changes the scale. The
// band between two rings of one joint is a flat step.
pub data Ring { joint: Int, scale: F64 }

// Takes the joint and the scale for each point of the path.
pub fn list_rings(joint_of: [Int], scales: [F64], is_loop: Bool) -> List<Ring> {
  tolerance = (scales.max() else 0.0) * rounding_share
  var rings = List<Ring>()
  for index, joint in joint_of {
    ring = Ring { joint, scale: scales[index] }
    if not (rings.last() is some(last) and is_repeat(ring, last, tolerance)) { rings.push(ring) }
  }

  if is_loop and rings.size > 1 and is_repeat(rings[rings.size - 1], rings[0], tolerance) {
    rings.truncate(rings.size - 1)
  }

  rings
}

fn is_repeat(a: Ring, b: Ring, tolerance: F64) -> Bool {
  a.joint == b.joint and a.scale.is_near(b.scale, tolerance)
}

// Returns the twist of the band from one ring to the next.
pub fn twist_between(near: Ring, far: Ring, joints: [Joint]) -> F64 {
  if near.joint == far.joint { 0.0 } else { joints[near.joint].twist }
}
