// Spins the frames about the path, to keep the profile level.
import math { pi }
import ./geometry { Vec3, unit }
import ./route { Stretch }
import ./spine { Joint, loop_mismatch, spun, upright_tolerance }
import ./twist { break_tie, shortest_turn }

// A segment with a greater pitch than this is steep, and isn't part of a stair or a ramp.
const steepest_stair = 70.0 * pi / 180.0

// On a steep stretch, a ring that's within this many radians of vertical is level enough at any
// angle. That's well above the turn that a straight stretch may have, which would otherwise spin
// it.
const post_tolerance = 1e-4

// The angle that levels the frame at a joint. A loop's joints are counted on past its end.
data Mark { joint: Int, angle: F64 }

// Takes joints whose frames don't spin, and gives each the twist that takes it to the next.
pub fn level_joints(edit joints: [Joint], stretches: [Stretch], is_loop: Bool, up: Vec3) {
  claim every at, joint in joints { identical(joint.frame.origin, (old joints)[at].frame.origin) }

  upward = unit(up) else panic("up was checked")
  is_steep = find_steep_joints(joints, stretches, upward)
  var marks = upright_marks(joints, is_steep, upward)
  if marks.is_empty() { return }

  (count, first, last) = (joints.size, marks[0], marks[marks.size - 1])
  mismatch = if is_loop { loop_mismatch(joints[count - 1], joints[0]) } else { 0.0 }
  if is_loop {
    marks.push(Mark { joint: count + first.joint, angle: first.angle - mismatch })
  } else {
    // A post at an end doesn't turn.
    marks.insert(0, Mark { ..first, joint: 0 })
    marks.push(Mark { ..last, joint: count })
  }

  for at in 1..marks.size {
    (from, to) = (marks[at - 1], marks[at])
    for position in from.joint..to.joint {
      // Equal shares keep each segment of a post to a quarter turn, if it has more than one.
      share = turn_between(from, to) / F64(to.joint - from.joint)
      angle = from.angle + share * F64(position - from.joint)
      edit joint = joints[position % count]
      joint.frame = spun(joint.frame, if position < count { angle } else { angle + mismatch })
      joint.twist = share
    }
  }
}

// Returns whether each joint's stretch is steep. That goes by the caller's segment, since an arc
// between two flights of a stair can be as steep as a post.
fn find_steep_joints(joints: [Joint], stretches: [Stretch], upward: Vec3) -> List<Bool> {
  var is_steep = List<Bool>()
  for stretch in stretches {
    direction = joints[stretch.start + stretch.arc.side_bends].outgoing
    is_steep.grow_to(stretch.end, direction.dot(upward).abs() > steepest_stair.sin())
  }

  is_steep
}

// Returns the angle that brings each frame's binormal as near to `upward` as it can be, leaving out
// the frames that are vertical.
fn upright_marks(joints: [Joint], is_steep: [Bool], upward: Vec3) -> List<Mark> {
  var marks = List<Mark>()
  for at, joint in joints {
    (x, y) = (upward.dot(joint.frame.normal), upward.dot(joint.frame.binormal))
    tolerance = if is_steep[at] { post_tolerance } else { upright_tolerance }
    if x.hypot(y) > tolerance { marks.push(Mark { joint: at, angle: (-x).atan2(y) }) }
  }

  marks
}

fn turn_between(from: Mark, to: Mark) -> F64 {
  break_tie(shortest_turn(to.angle - from.angle), 0.0)
}
