// Spins the frames about the path, to follow the caller's twist and to close a loop.
import math { pi, tau }
import ./spine { Joint, loop_mismatch, spun }

// Angles this near to a half turn, or to no twist, are taken for it where rounding would otherwise
// decide which way a loop turns.
const tie_tolerance = 1e-6

// `twists` has an angle for each point of the path, and `closing` is the index of the point that
// repeats a loop's first, if one does.
pub fn apply_twist(edit joints: [Joint], twists: [F64], is_loop: Bool, closing: Int?) {
  require joints.size >= 2

  claim every at, joint in joints {
    joint.index == (old joints)[at].index
      and identical(joint.frame.origin, (old joints)[at].frame.origin)
  }

  last = joints.size - 1
  for at in 0..last {
    joints[at].twist = twists[joints[at + 1].index] - twists[joints[at].index]
  }

  // This is the leftover twist for the whole loop, which each segment has a share of.
  var leftover = 0.0
  if is_loop {
    (first_angle, last_angle) = (twists[0], twists[joints[last].index])
    mismatch = loop_mismatch(joints[last], joints[0])
    joints[last].twist = match closing {
      some(index) => twists[index] - last_angle
      none => closing_twist(joints, last_angle - first_angle)
    }

    unclosed = (last_angle - first_angle) + joints[last].twist
    leftover = break_tie(shortest_turn(-mismatch - unclosed), unclosed)
  }

  total_length = joints.sum(joint => joint.length)
  var spread = 0.0
  for edit joint in joints {
    // Adding the two angles would round the spread away, if the caller's is very large.
    joint.frame = spun(spun(joint.frame, twists[joint.index]), spread)
    share = leftover * (joint.length / total_length)
    joint.twist += share
    spread += share
  }
}

// Chooses the twist of a loop's last segment, when the caller gave no angle for its end. It heads
// for the first point's angle, so that a twist that already closes is left as it is. But it goes no
// faster than the other segments do, so that one that doesn't close isn't undone all at once.
fn closing_twist(joints: [Joint], total: F64) -> F64 {
  last = joints.size - 1
  var limit = 0.0
  for joint in joints[..last] {
    limit = max(limit, joint.twist.abs() * (joints[last].length / joint.length))
  }

  break_tie(shortest_turn(-total), total).clamp(-limit, limit)
}

// Returns the angle from -π to π that differs from this one by whole turns.
fn shortest_turn(angle: F64) -> F64 { (angle + pi).floor_mod(tau) - pi }

fn is_half_turn(turn: F64) -> Bool { turn.abs().is_near(pi, tie_tolerance) }

// A half turn could go either way, so it goes against the caller's total, or the positive way if
// they have none. Any other turn is left as it is.
fn break_tie(turn: F64, total: F64) -> F64 {
  if not is_half_turn(turn) { return turn }
  (negative, positive) = if turn < 0.0 { (turn, turn + tau) } else { (turn - tau, turn) }
  if total > tie_tolerance { negative } else { positive }
}
