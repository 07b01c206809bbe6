// Decides where leveling has left a flight or a landing upside down. It has to be so both before
// and after the caller's twist, since they may choose to right a rail, or to turn one over.
import ./cycles { after, before }
import ./geometry { Vec3, angle_slack, unit }
import ./level { Leveling, rise_at_middle, rise_at_point }
import ./pinches { PinchReason, is_over_twisted }
import ./route { Stretch }
import ./spine { Joint }

// Whether a direction is over 1e-6 radians below horizontal.
pub spec fn points_down(direction: Vec3, up: Vec3) -> Bool {
  unit(up) is some(upward) and direction.dot(upward) < -(1e-6.sin())
}

// Returns what to report of a stretch, if anything. The joints have the caller's twist by now.
pub fn overturn_at(
  leveling: Leveling,
  joints: [Joint],
  stretches: [Stretch],
  at: Int,
) -> PinchReason? {
  if is_upside_down(leveling, joints, stretches, at) { return :upside_down }
  if is_rolled_over(leveling, joints, stretches, at) { :rolled_over } else { none }
}

fn is_upside_down(leveling: Leveling, joints: [Joint], stretches: [Stretch], at: Int) -> Bool {
  is_downward(leveling.rises[at].at_point)
    and is_downward(rise_at_point(joints, stretches[at], leveling.upward))
    and [before(at, stretches.size), at].any(side => is_flight(leveling, joints, stretches, side))
}

// Between two switchbacks, a whole flight can be upside down though the frames at its ends aren't.
fn is_rolled_over(leveling: Leveling, joints: [Joint], stretches: [Stretch], at: Int) -> Bool {
  (stretch, ends) = (stretches[at], [at, after(at, stretches.size)])
  is_downward(leveling.rises[at].at_middle)
    and is_flight(leveling, joints, stretches, at)
    and is_downward(rise_at_middle(joints, stretch, leveling.upward))
    and not ends.any(end => is_upside_down(leveling, joints, stretches, end))
    and not joints[stretch.start..stretch.end].any(is_over_twisted)
}

// Whether a stretch is a flight or a landing. The last one of an open path has no segment.
fn is_flight(leveling: Leveling, joints: [Joint], stretches: [Stretch], at: Int) -> Bool {
  not leveling.is_steep[at] and joints[stretches[at].on_segment()].length > 0.0
}

fn is_downward(rise: F64) -> Bool { rise < -angle_slack.sin() }
