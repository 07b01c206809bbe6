// Decides where leveling has left a flight or a landing upside down. It has to be so both before
// and after the caller's twist, since they may choose to right a rail, or to turn one over.
import ../cycles { after, before }
import ../geometry { angle_slack }
import ../level { Leveling, rise_at_middle, rise_at_point }
import ../skeleton { Skeleton }
import ./over_twists { has_over_twist }
import ./reasons { PinchReason }

// Returns what to report of the stretch at this position, if anything.
pub fn overturn_at(skeleton: Skeleton, leveling: Leveling, at: Int) -> PinchReason? {
  if is_upside_down(skeleton, leveling, at) { return :upside_down }
  if is_rolled_over(skeleton, leveling, at) { :rolled_over } else { none }
}

fn is_upside_down(skeleton: Skeleton, leveling: Leveling, at: Int) -> Bool {
  Skeleton { stretches, joints, .. } = skeleton
  is_downward(leveling.rises[at].at_point)
    and is_downward(rise_at_point(joints, stretches[at], leveling.upward))
    and [before(at, stretches.size), at].any(side => is_flight(skeleton, leveling, side))
}

// Between two switchbacks, a whole flight can be upside down though the frames at its ends aren't.
fn is_rolled_over(skeleton: Skeleton, leveling: Leveling, at: Int) -> Bool {
  Skeleton { stretches, joints, .. } = skeleton
  is_downward(leveling.rises[at].at_middle)
    and is_flight(skeleton, leveling, at)
    and is_downward(rise_at_middle(joints, stretches[at], leveling.upward))
    and not [at, after(at, stretches.size)].any(end => is_upside_down(skeleton, leveling, end))
    and not has_over_twist(joints, stretches[at])
}

// Whether a stretch is a flight or a landing. The last one of an open path has no segment.
fn is_flight(skeleton: Skeleton, leveling: Leveling, at: Int) -> Bool {
  not leveling.is_steep[at] and skeleton.joints[skeleton.stretches[at].on_segment()].length > 0.0
}

fn is_downward(rise: F64) -> Bool { rise < -angle_slack.sin() }
