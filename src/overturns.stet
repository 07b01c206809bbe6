// Finds where leveling leaves a flight or a landing upside down.
import ./geometry { Vec3, angle_slack, unit }
import ./level { is_steep_direction }
import ./route { Stretch }
import ./spine { Frame, Joint }
import ./triangles { before }

// Returns whether each stretch's frame is upside down, at an end of a segment that isn't steep.
// Takes joints that are leveled, but don't have the caller's twist yet.
pub fn find_overturns(
  joints: [Joint],
  stretches: [Stretch],
  is_loop: Bool,
  up: Vec3,
) -> List<Bool> {
  upward = unit(up) else panic("up was checked")
  is_flight =
    stretches.map(stretch => not is_steep_direction(joints[stretch.on_segment()].outgoing, upward))
  List.filled_by(stretches.size, at => {
    follows_flight = (is_loop or at > 0) and is_flight[before(at, stretches.size)]
    (follows_flight or is_flight[at]) and is_upside_down(joints[stretches[at].start].frame, upward)
  })
}

// Takes the joints again, once they have the caller's twist.
pub fn drop_righted(edit overturns: [Bool], joints: [Joint], stretches: [Stretch], up: Vec3) {
  upward = unit(up) else panic("up was checked")
  for at, stretch in stretches {
    overturns[at] = overturns[at] and is_upside_down(joints[stretch.start].frame, upward)
  }
}

fn is_upside_down(frame: Frame, upward: Vec3) -> Bool {
  frame.binormal.dot(upward) < -angle_slack.sin()
}
