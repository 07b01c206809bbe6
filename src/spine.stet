// The center line of a tube: its route, and the frame that's carried along that.
import ./geometry { Vec3, distance, unit }

// A turn that's within this many radians of a half turn goes straight back, since float error would
// decide which side it turned toward.
const reversal_tolerance = 1e-6

// `up` is no guide to a direction that's within this many radians of it.
pub const vertical_tolerance = 1e-9

// An orientation at a point of the path. The axes have a length of 1, and `normal.cross(binormal)`
// is `tangent`.
pub data Frame {
  origin: Vec3,
  // Points along the path. At a bend, it's halfway between the directions before and after.
  tangent: Vec3,
  // The profile's x axis.
  normal: Vec3,
  // The profile's y axis.
  binormal: Vec3,
}

// A point of the route. At an open end, `incoming` and `outgoing` are the same.
pub data Joint {
  incoming: Vec3,
  outgoing: Vec3,
  // The length of the segment that starts here, which is 0 at the end of an open path.
  length: F64,
  // How far the frame spins about the path over that segment, in radians.
  twist: F64 = 0.0,
  frame: Frame,
}

// Whether two frames differ by no more than a spin.
pub spec fn is_in_place(a: Frame, b: Frame) -> Bool {
  identical(a.origin, b.origin) and identical(a.tangent, b.tangent)
}

// Spins the frame about its tangent, from the normal toward the binormal.
pub fn spun(frame: Frame, angle: F64) -> Frame {
  normal = frame.normal * angle.cos_full_range() + frame.binormal * angle.sin_full_range()
  frame_of(frame.origin, frame.tangent, normal)
}

// Returns the frame halfway along the segment that starts at a joint.
pub fn middle_frame(joint: Joint) -> Frame {
  (frame, direction) = (joint.frame, joint.outgoing)
  middle = frame.origin + direction * (joint.length / 2.0)
  normal = carry(frame.normal, frame.tangent, direction)
  spun(frame_of(middle, direction, normal), joint.twist / 2.0)
}

// Returns the angle by which the last frame of a loop, carried on to the first, would miss it.
pub fn loop_mismatch(last: Joint, first: Joint) -> F64 {
  on_segment = carry(last.frame.normal, last.frame.tangent, last.outgoing)
  arriving = carry(on_segment, last.outgoing, first.frame.tangent)
  arriving.dot(first.frame.binormal).atan2(arriving.dot(first.frame.normal))
}

// Returns a joint for each point of a route, with frames that don't spin about it.
pub fn trace_joints(points: [Vec3], is_loop: Bool, upward: Vec3) -> List<Joint> {
  require points.size >= 2

  claim result.size == points.size
    and every at, joint in result { identical(joint.frame.origin, points[at]) }

  segment_count = if is_loop { points.size } else { points.size - 1 }
  directions = List.filled_by(segment_count, at => {
    unit(points[(at + 1) % points.size] - points[at]) else panic("neighboring points differ")
  })

  var incoming = directions[if is_loop { segment_count - 1 } else { 0 }]
  first_tangent = bisector(incoming, directions[0]) else incoming

  // This is always at right angles to `incoming`.
  var normal = carry(normal_for_up(first_tangent, upward), first_tangent, incoming)
  var joints = List<Joint>()
  for at, origin in points {
    is_end = at == segment_count
    outgoing = if is_end { incoming } else { directions[at] }
    length = if is_end { 0.0 } else { distance(origin, points[(at + 1) % points.size]) }

    // A path that goes straight back turns about the profile's y axis, and so stays upright.
    tangent = bisector(incoming, outgoing) else normal
    frame = frame_of(origin, tangent, carry(normal, incoming, tangent))
    joints.push(Joint { incoming, outgoing, length, frame })
    normal = carry(frame.normal, tangent, outgoing)
    incoming = outgoing
  }

  joints
}

fn frame_of(origin: Vec3, tangent: Vec3, normal: Vec3) -> Frame {
  Frame { origin, tangent, normal, binormal: tangent.cross(normal) }
}

// Returns the direction halfway between two others, or none if they're opposite.
fn bisector(a: Vec3, b: Vec3) -> Vec3? {
  if is_reversal(a, b) { none } else { (a + b).normalize() }
}

pub fn is_reversal(a: Vec3, b: Vec3) -> Bool { (a + b).length() < reversal_tolerance }

// Returns the normal whose binormal is as near to `upward` as it can be.
fn normal_for_up(tangent: Vec3, upward: Vec3) -> Vec3 {
  across = upward.cross(tangent)
  normal = if across.length() < vertical_tolerance {
    tangent.unit_perpendicular()
  } else {
    unit(across)
  }

  normal else panic("a tangent has a length of 1")
}

// Turns a normal of `from` into a normal of `to`, by the smallest rotation that takes the one
// direction to the other. Callers turn by half of a bend at a time, so the divisor is never near 0.
fn carry(normal: Vec3, from: Vec3, to: Vec3) -> Vec3 {
  turned = normal - (from + to) * (normal.dot(to) / (1.0 + from.dot(to)))

  // Straightening it keeps float error from building up along the path.
  (turned - to * turned.dot(to)).normalize() else panic("a rotation keeps a normal's length")
}
