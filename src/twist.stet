// Spins the frames about the path, to follow the caller's twist and to close a loop.
import math { pi, tau }
import ./route { Stretch }
import ./spine { Joint, is_in_place, loop_mismatch, spun }

// Angles this near to a half turn, or to no twist, are taken for it where float error would
// otherwise decide which way a loop turns.
const tie_tolerance = 1e-6

// `twists` has an angle for each point of the path, and `closing` is the index of the point that
// repeats a loop's first, if one does. The twist is added to any that the joints have from
// leveling.
pub fn apply_twist(
  edit joints: [Joint],
  stretches: [Stretch],
  twists: [F64],
  is_loop: Bool,
  closing: Int?,
) {
  require stretches.size >= 2

  claim every at, joint in joints { is_in_place(joint.frame, (old joints)[at].frame) }

  // How far each stretch is asked to turn.
  last = stretches.size - 1
  var turns = List.filled(stretches.size, 0.0)
  for at in 0..last {
    turns[at] = twists[stretches[at + 1].index] - twists[stretches[at].index]
  }

  lengths = stretches.map(stretch => stretch.length(joints))

  // This is the leftover twist for the whole loop, which each segment has a share of.
  var leftover = 0.0
  if is_loop {
    (first_angle, last_angle) = (twists[0], twists[stretches[last].index])

    // A leveled loop's last twist makes up for its mismatch, so it closes as a flat one does.
    final = joints[joints.size - 1]
    mismatch = loop_mismatch(final, joints[0]) + final.twist
    turns[last] = match closing {
      some(index) => twists[index] - last_angle
      none => closing_twist(turns, lengths, last_angle - first_angle)
    }

    unclosed = (last_angle - first_angle) + turns[last]
    leftover = break_tie(shortest_turn(-mismatch - unclosed), unclosed)
  }

  total_length = lengths.sum()
  var spread = 0.0
  for at, stretch in stretches {
    var turned = 0.0
    for position in stretch.start..stretch.end {
      // Adding the angles would lose the spread to float error, if the caller's is very large.
      edit joint = joints[position]
      joint.frame = spun(spun(joint.frame, twists[stretch.index]), spread + turned)

      // The end of an open path has no length, and nothing to turn.
      asked = if at == last and not is_loop {
        0.0
      } else {
        turns[at] * (joint.length / lengths[at])
      }

      share = leftover * (joint.length / total_length)
      joint.twist += asked + share
      turned += asked
      spread += share
    }
  }
}

// Chooses the twist of a loop's last stretch, when the caller gave no angle for its end. It heads
// for the first point's angle, so that a twist that already closes is left as it is. But it goes no
// faster than the other stretches do, so that one that doesn't close isn't undone all at once.
fn closing_twist(turns: [F64], lengths: [F64], total: F64) -> F64 {
  last = turns.size - 1
  var at_fastest = 0.0, largest = 0.0
  for at in 0..last {
    at_fastest = max(at_fastest, turns[at].abs() * (lengths[last] / lengths[at]))
    largest = max(largest, turns[at].abs())
  }

  // One short stretch can be very fast, so it only turns further than any other at their mean rate.
  at_mean = turns[..last].sum(turn => turn.abs()) * (lengths[last] / lengths[..last].sum())
  limit = min(at_fastest, max(largest, at_mean))
  break_tie(shortest_turn(-total), total).clamp(-limit, limit)
}

// Returns the angle from -π to π that differs from this one by whole turns.
pub fn shortest_turn(angle: F64) -> F64 { (angle + pi).floor_mod(tau) - pi }

fn is_half_turn(turn: F64) -> Bool { turn.abs().is_near(pi, tie_tolerance) }

// A half turn could go either way, so it goes against the caller's total, or the positive way if
// they have none. Any other turn is left as it is.
pub fn break_tie(turn: F64, total: F64) -> F64 {
  if not is_half_turn(turn) { return turn }
  (negative, positive) = if turn < 0.0 { (turn, turn + tau) } else { (turn - tau, turn) }
  if total > tie_tolerance { negative } else { positive }
}
