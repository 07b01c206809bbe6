// Finds the problems that a caller's scales can make: a tube with no width, and a step that folds.
import ../cycles { after, before }
import ../geometry { Vec2, float_error_share }
import ../profile { reach_of, side_direction }
import ../rings { Ring }
import ../skeleton { Skeleton }

// Returns whether each joint has a scale of 0 that isn't just a tip at an end.
pub fn find_zero_widths(skeleton: Skeleton) -> List<Bool> {
  Skeleton { joints, rings, ends, .. } = skeleton
  var has_no_width = List.filled(joints.size, false)
  for at, ring in rings {
    is_end = ends is not :looped and (ring.joint == 0 or ring.joint == joints.size - 1)

    // A segment that joins the two tips has no joint in its middle to be reported.
    joins_tips = ring.joint == 0
      and rings.get(at + 1) == Ring { joint: joints.size - 1, scale: 0.0 }
    if ring.scale == 0.0 and (joins_tips or not is_end) { has_no_width[ring.joint] = true }
  }

  has_no_width
}

// Returns whether each joint has flat faces that lie back to back. They do where the scale grows
// and then shrinks within the joint, or the other way around. A cap counts as a step to nothing.
pub fn find_folded_steps(skeleton: Skeleton, corners: [Vec2]) -> List<Bool> {
  Skeleton { joints, rings, ends, .. } = skeleton

  // Such a profile moves as it grows, so its near side crosses ground that its far side covers too.
  is_off_path = leaves_out_origin(corners)
  var is_folded = List.filled(joints.size, false)
  for at, ring in rings {
    (previous, next) = (rings[before(at, rings.size)], rings[after(at, rings.size)])
    from = scale_beside(ring, previous, is_cap: ends is :capped and at == 0)
    to = scale_beside(ring, next, is_cap: ends is :capped and at == rings.size - 1)
    turns_back = ring.scale > max(from, to) or ring.scale < min(from, to)
    if turns_back or (is_off_path and next.joint == ring.joint) { is_folded[ring.joint] = true }
  }

  is_folded
}

// Returns the scale across the flat faces on one side of a ring, or its own if there are none.
fn scale_beside(ring: Ring, neighbor: Ring, is_cap: Bool) -> F64 {
  if is_cap { 0.0 } else if neighbor.joint == ring.joint { neighbor.scale } else { ring.scale }
}

fn leaves_out_origin(corners: [Vec2]) -> Bool {
  tolerance = reach_of(corners) * float_error_share
  for side, corner in corners {
    if corner.cross(side_direction(corners, side)) < -tolerance { return true }
  }

  false
}
