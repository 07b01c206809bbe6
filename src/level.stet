// Spins the frames about the path, to keep the profile level.
import math { pi }
import ./corners { straight_tolerance }
import ./geometry { Vec3, angle_slack, unit }
import ./route { Stretch }
import ./spine { Joint, is_in_place, loop_mismatch, spun, upright_tolerance }
import ./twist { break_tie, shortest_turn }

// A segment with a greater pitch than this is steep, and isn't part of a stair or a ramp.
const steepest_stair = 70.0 * pi / 180.0 + angle_slack

// On a steep stretch, a ring that's within this many radians of vertical is level enough at any
// angle. A measured post is never quite plumb, and leveling it would spin it to face its lean.
const post_tolerance = 0.02 + angle_slack

// A greater turn than this from ring to ring flips the frame. It's well clear of the turns that a
// stair makes at a post, after which the rail has to be right way up.
const least_flip = 160.0 * pi / 180.0 + angle_slack

// The angle that levels the frame at a joint. A loop's joints are counted on past its end.
data Mark { joint: Int, angle: F64, is_straight: Bool }

// Takes joints whose frames don't spin, and gives each the twist that takes it to the next.
pub fn level_joints(edit joints: [Joint], stretches: [Stretch], is_loop: Bool, up: Vec3) {
  claim every at, joint in joints { is_in_place(joint.frame, (old joints)[at].frame) }

  upward = unit(up) else panic("up was checked")
  is_steep = find_steep_joints(joints, stretches, upward)
  upright = upright_marks(joints, is_steep, upward)
  if upright.is_empty() { return }

  // This ring is right way up, and decides for the rest. A post's would go by how it leans.
  start = upright.find_where(mark => not is_steep[mark.joint]) else 0
  mismatch = if is_loop { loop_mismatch(joints[joints.size - 1], joints[0]) } else { 0.0 }
  marks = if is_loop {
    around_loop(upright, start, is_steep, mismatch)
  } else {
    end_to_end(upright, start, is_steep)
  }

  spin_to(edit joints, marks, mismatch)
}

// `mismatch` is how far the frames are out when a loop's marks run on past its end.
fn spin_to(edit joints: [Joint], marks: [Mark], mismatch: F64) {
  claim every at, joint in joints { is_in_place(joint.frame, (old joints)[at].frame) }

  count = joints.size
  for at in 1..marks.size {
    (from, to) = (marks[at - 1], marks[at])
    for position in from.joint..to.joint {
      // Equal shares keep each segment of a post to a quarter turn, if it has more than one.
      share = turn_between(from, to) / F64(to.joint - from.joint)
      angle = from.angle + share * F64(position - from.joint)
      edit joint = joints[position % count]
      joint.frame = spun(joint.frame, if position < count { angle } else { angle + mismatch })
      joint.twist = share
    }
  }
}

// Returns whether each joint's stretch is steep. That goes by the caller's segment, since an arc
// between two flights of a stair can be as steep as a post.
fn find_steep_joints(joints: [Joint], stretches: [Stretch], upward: Vec3) -> List<Bool> {
  var is_steep = List<Bool>()
  for stretch in stretches {
    is_steep.grow_to(stretch.end, is_steep_direction(joints[stretch.on_segment()].outgoing, upward))
  }

  is_steep
}

pub fn is_steep_direction(direction: Vec3, upward: Vec3) -> Bool {
  direction.dot(upward).abs() > steepest_stair.sin()
}

// Returns the angle that brings each frame's binormal as near to `upward` as it can be, leaving out
// the frames that are vertical.
fn upright_marks(joints: [Joint], is_steep: [Bool], upward: Vec3) -> List<Mark> {
  var marks = List<Mark>()
  for at, joint in joints {
    (x, y) = (upward.dot(joint.frame.normal), upward.dot(joint.frame.binormal))
    tolerance = if is_steep[at] { post_tolerance.sin() } else { upright_tolerance }
    if x.hypot(y) > tolerance {
      is_straight = (joint.outgoing - joint.incoming).length() <= straight_tolerance
      marks.push(Mark { joint: at, angle: (-x).atan2(y), is_straight })
    }
  }

  marks
}

// Returns the marks from the one at `start` around to itself.
fn around_loop(upright: [Mark], start: Int, is_steep: [Bool], mismatch: F64) -> List<Mark> {
  var marks = upright[start..] + upright[..start + 1].map(mark => {
    Mark { ..mark, joint: mark.joint + is_steep.size, angle: mark.angle - mismatch }
  })

  // A loop has to come back right way up.
  turned_over = avoid_flips(edit marks, is_steep)
  for edit mark in marks[marks.size - turned_over..] { mark.angle -= pi }
  marks
}

// Returns the marks from the first joint to past the last.
fn end_to_end(take marks: List<Mark>, start: Int, is_steep: [Bool]) -> List<Mark> {
  _ = avoid_flips(edit marks[start..], is_steep)
  for at in reverse 0..start {
    if is_flip(marks[at], marks[at + 1]) { marks[at].angle += pi }
  }

  // A post at an end doesn't turn.
  marks.insert(0, Mark { ..marks[0], joint: 0 })
  marks.push(Mark { ..marks[marks.size - 1], joint: is_steep.size })
  marks
}

// A steep stretch can take the tube over the top. It's level there as it is, and would have to flip
// to be right way up, so its marks are turned upside down until that's no longer so. Returns how
// many at the end have been.
fn avoid_flips(edit marks: [Mark], is_steep: [Bool]) -> Int {
  var turned_over = 0, foot = marks[0]
  for at in 1..marks.size {
    mark = marks[at]
    arrives_steeply = is_steep[(mark.joint - 1) % is_steep.size]
    is_midway = arrives_steeply and is_steep[mark.joint % is_steep.size]

    // The top of a steep part is judged from its foot too, so that a post's lean doesn't decide it.
    // But rounding can end one within a straight stretch, which is no place to right the tube.
    runs_on = is_midway or (arrives_steeply and mark.is_straight)
    flips = is_flip(marks[at - 1], mark) and (runs_on or is_flip(foot, mark))
    if flips and (arrives_steeply or turned_over > 0) {
      marks[at].angle += pi
      turned_over += 1
    } else {
      turned_over = 0
    }

    if not is_midway { foot = marks[at] }
  }

  turned_over
}

fn is_flip(from: Mark, to: Mark) -> Bool { turn_between(from, to).abs() > least_flip }

fn turn_between(from: Mark, to: Mark) -> F64 {
  break_tie(shortest_turn(to.angle - from.angle), 0.0)
}
