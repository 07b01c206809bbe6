// Spins the frames about the path, to keep the profile level. The names in quotes are those of the
// rules for leveling in NOTES.md.
import math { pi }
import ./corners { straight_tolerance }
import ./cycles { before }
import ./geometry { Vec3, angle_slack }
import ./route { Stretch }
import ./spine { Joint, is_in_place, loop_mismatch, middle_frame, spun, vertical_tolerance }
import ./twist { break_tie, shortest_turn }

// A segment with a greater pitch than this is steep, and isn't part of a stair or a ramp.
const steepest_stair = 70.0 * pi / 180.0 + angle_slack

// On a steep stretch, a ring that's within this many radians of vertical is level enough at any
// angle. A measured post is never quite plumb, and leveling it would spin it to face its lean.
const post_tolerance = 0.02 + angle_slack

// A greater turn than this from ring to ring flips the frame. It's well clear of the turns that a
// stair makes at a post, after which the rail has to be right way up.
const least_flip = 160.0 * pi / 180.0 + angle_slack

// Where a joint is, with respect to the path's steep parts.
type Place =
  | outside
  | start
  | inside
  | bent_end
  // A straight stretch whose pitch is just at the limit can stop being steep by float error alone.
  | straight_end

// The angle that levels the frame at a joint that isn't vertical. There are two such angles, a half
// turn apart. A loop's joints are counted on past its end.
data Mark { joint: Int, angle: F64, place: Place, is_upside_down: Bool = false }

fn Mark.is_steep(self) -> Bool { @place is :start | :inside }

fn Mark.turn_over(edit self) {
  @angle += if @is_upside_down { -pi } else { pi }
  @is_upside_down = not @is_upside_down
}

// What leveling found and did, which can't be told from the joints once the caller's twist is
// added. The lists have an item for each stretch.
pub data Leveling { upward: Vec3, is_steep: List<Bool>, rises: List<Rise> }

// How far upward the profile's y axis points, from -1 to 1, at the point where a stretch starts and
// at the middle of its segment.
pub data Rise { at_point: F64, at_middle: F64 }

pub fn rise_at_point(joints: [Joint], stretch: Stretch, upward: Vec3) -> F64 {
  joints[stretch.start].frame.binormal.dot(upward)
}

pub fn rise_at_middle(joints: [Joint], stretch: Stretch, upward: Vec3) -> F64 {
  middle_frame(joints[stretch.on_segment()]).binormal.dot(upward)
}

// Takes joints whose frames don't spin, and gives each the twist that takes it to the next.
pub fn level_joints(
  edit joints: [Joint],
  stretches: [Stretch],
  is_loop: Bool,
  upward: Vec3,
) -> Leveling {
  claim every at, joint in joints { is_in_place(joint.frame, (old joints)[at].frame) }

  is_steep = stretches.map(stretch => is_steep_stretch(joints, stretch, upward))
  marks = upright_marks(joints, stretches, is_steep, upward)
  if not marks.is_empty() {
    if is_loop { level_loop(edit joints, marks) } else { level_end_to_end(edit joints, marks) }
  }

  rises = stretches.map(stretch => Rise {
    at_point: rise_at_point(joints, stretch, upward),
    at_middle: rise_at_middle(joints, stretch, upward),
  })

  Leveling { upward, is_steep, rises }
}

// "Steep parts": this goes by the caller's segment, since an arc between two flights of a stair can
// be as steep as a post.
fn is_steep_stretch(joints: [Joint], stretch: Stretch, upward: Vec3) -> Bool {
  joints[stretch.on_segment()].outgoing.dot(upward).abs() > steepest_stair.sin()
}

// Returns the marks that would put every frame right way up, leaving out the "vertical rings".
fn upright_marks(
  joints: [Joint],
  stretches: [Stretch],
  is_steep: [Bool],
  upward: Vec3,
) -> List<Mark> {
  var marks = List<Mark>()
  for at, stretch in stretches {
    tolerance = if is_steep[at] { post_tolerance.sin() } else { vertical_tolerance }
    for position in stretch.start..stretch.end {
      joint = joints[position]
      (x, y) = (upward.dot(joint.frame.normal), upward.dot(joint.frame.binormal))
      if x.hypot(y) <= tolerance { continue }

      arriving = if position == stretch.start { before(at, stretches.size) } else { at }
      place = place_of(is_steep[arriving], is_steep[at], runs_straight_on(joint))
      marks.push(Mark { joint: position, angle: (-x).atan2(y), place })
    }
  }

  marks
}

table place_of(arrives_steeply: Bool, leaves_steeply: Bool, is_straight: Bool) -> Place {
  false | false | _     => :outside
  false | true  | _     => :start
  true  | true  | _     => :inside
  true  | false | false => :bent_end
  true  | false | true  => :straight_end
}

fn runs_straight_on(joint: Joint) -> Bool {
  (joint.outgoing - joint.incoming).length() <= straight_tolerance
}

fn level_end_to_end(edit joints: [Joint], take marks: List<Mark>) {
  first = first_flight(marks)
  follow_first_flight(edit marks[..first + 1])
  go_over_tops(edit marks[first..])

  // A post at an end doesn't turn.
  marks.insert(0, Mark { ..marks[0], joint: 0 })
  marks.push(Mark { ..marks[marks.size - 1], joint: joints.size })
  spin_to(edit joints, marks, mismatch: 0.0)
}

fn level_loop(edit joints: [Joint], marks: [Mark]) {
  (first, count) = (first_flight(marks), joints.size)
  mismatch = loop_mismatch(joints[count - 1], joints[0])

  // This goes from the first flight's mark around to the same one again.
  var lap = marks[first..] + marks[..first + 1].map(mark => {
    Mark { ..mark, joint: mark.joint + count, angle: mark.angle - mismatch }
  })

  go_over_tops(edit lap)
  come_back_upright(edit lap)
  spin_to(edit joints, lap, mismatch)
}

// "The first flight": returns the mark that stays right way up, and decides for the rest. If a post
// decided, the whole rail would depend on how that leans.
fn first_flight(marks: [Mark]) -> Int { marks.find_where(mark => not mark.is_steep()) else 0 }

// Takes the marks up to that one, and so works backward from it. The others are all steep, and have
// no way up of their own to keep, so each just avoids a flip.
fn follow_first_flight(edit marks: [Mark]) {
  for at in reverse 0..marks.size - 1 {
    if is_flip(marks[at], marks[at + 1]) { marks[at].turn_over() }
  }
}

// Takes the marks from the first flight's on.
fn go_over_tops(edit marks: [Mark]) {
  for at in 1..marks.size {
    if is_over_the_top(marks[at], marks[..at]) { marks[at].turn_over() }
  }
}

// "Over the top": whether an upright mark has to be turned over, now that the earlier ones are
// settled. Judging from a steep part's start too keeps a post's lean from deciding it.
fn is_over_the_top(mark: Mark, earlier: [Mark]) -> Bool {
  previous = earlier[earlier.size - 1]
  is_flip(previous, mark) and match mark.place {
    :inside | :straight_end => true
    :bent_end => is_flip(before_steep_part(earlier), mark)
    // The tube can only stay over the top here. The second test is for a steep part whose end is a
    // vertical ring, and so has no mark of its own.
    :outside | :start => previous.is_upside_down and is_flip(before_steep_part(earlier), mark)
  }
}

// Returns the last of the marks or, if that's inside a steep part, the one where the part starts.
fn before_steep_part(marks: [Mark]) -> Mark {
  marks[marks.find_last_where(mark => mark.place is not :inside) else 0]
}

// "Coming back": a lap has to end as it began, so it can't stay over the top to the end.
fn come_back_upright(edit lap: [Mark]) {
  for edit mark in reverse lap {
    if not mark.is_upside_down { break }
    mark.turn_over()
  }
}

// `mismatch` is how far the frames are out when a loop's marks run on past its end.
fn spin_to(edit joints: [Joint], marks: [Mark], mismatch: F64) {
  claim every at, joint in joints { is_in_place(joint.frame, (old joints)[at].frame) }

  count = joints.size
  for at in 1..marks.size {
    (from, to) = (marks[at - 1], marks[at])
    for position in from.joint..to.joint {
      // Equal shares keep each segment of a post to a quarter turn, if it has more than one.
      share = turn_between(from, to) / F64(to.joint - from.joint)
      angle = from.angle + share * F64(position - from.joint)
      edit joint = joints[position % count]
      joint.frame = spun(joint.frame, if position < count { angle } else { angle + mismatch })
      joint.twist = share
    }
  }
}

fn is_flip(from: Mark, to: Mark) -> Bool { turn_between(from, to).abs() > least_flip }

// "Turning"
fn turn_between(from: Mark, to: Mark) -> F64 {
  break_tie(shortest_turn(to.angle - from.angle), 0.0)
}
