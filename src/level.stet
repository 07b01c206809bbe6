// Spins the frames about the path, to keep the profile level.
import ./geometry { Vec3, unit }
import ./spine { Joint, loop_mismatch, spun }
import ./twist { break_tie, shortest_turn }

// The angle that levels the frame at a joint. A loop's joints are counted on past its end.
data Mark { joint: Int, angle: F64 }

// Takes joints whose frames don't spin, and gives each the twist that takes it to the next.
pub fn level_joints(edit joints: [Joint], is_loop: Bool, up: Vec3) {
  claim every at, joint in joints { identical(joint.frame.origin, (old joints)[at].frame.origin) }

  upward = unit(up) else panic("up was checked")
  var marks = upright_marks(joints, upward)
  (count, first, last) = (joints.size, marks[0], marks[marks.size - 1])
  if is_loop {
    mismatch = loop_mismatch(joints[count - 1], joints[0])
    marks.push(Mark { joint: count, angle: first.angle - mismatch })
  } else {
    marks.push(Mark { joint: count, angle: last.angle })
  }

  for at, edit joint in joints {
    joint.frame = spun(joint.frame, marks[at].angle)
    joint.twist = turn_between(marks[at], marks[at + 1])
  }
}

// Returns the angles that bring each frame's binormal as near to `upward` as it can be.
fn upright_marks(joints: [Joint], upward: Vec3) -> List<Mark> {
  var marks = List<Mark>()
  for at, joint in joints {
    (x, y) = (upward.dot(joint.frame.normal), upward.dot(joint.frame.binormal))
    marks.push(Mark { joint: at, angle: (-x).atan2(y) })
  }

  marks
}

fn turn_between(from: Mark, to: Mark) -> F64 {
  break_tie(shortest_turn(to.angle - from.angle), 0.0)
}
