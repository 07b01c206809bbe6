// The flat, convex shape that's swept along a path.
import math { pi, tau }
import vectors { vec2, vec3 }
import ./cycles { after, before }
import ./geometry { Vec2, float_error_share, is_in_range, unit_2d }
import ./repeats { find_runs }

// An outline may turn the wrong way by this many radians, since points that were meant to lie along
// one side seldom do so exactly.
const angle_tolerance = 1e-6

// Without a limit, one number from a caller could use up all of their memory.
const max_circle_sides = 1_000_000

// The path runs through (0, 0), which needn't be inside the profile. The corners are distinct, and
// go counterclockwise.
pub type Profile {
  pub readonly corners: List<Vec2>,
  // A circle is shaded smoothly, however few sides it has.
  pub readonly is_round: Bool = false,
} where corners.size >= 3

pub type ProfileError =
  | bad_size
  | bad_corner(index: Int)
  | too_few_corners
  | not_convex(index: Int)
  | crosses_itself
  | too_many_sides(limit: Int)

ProfileError is Shown {
  fn text(self) -> Text {
    match self {
      :bad_size => "a profile's size has to be above 0 and at most 1e100"
      :bad_corner(index) => "corner {index} of the profile isn't between -1e100 and 1e100"
      :too_few_corners => "a profile needs at least 3 distinct corners"
      :not_convex(index) => "the profile isn't convex at corner {index}"
      :crosses_itself => "the profile's outline crosses itself"
      :too_many_sides(limit) => "a circle can have at most {limit.with_commas()} sides"
    }
  }
}

// Makes a regular polygon whose corners lie on the circle, starting on the x axis.
pub fn Profile.circle(radius: F64, sides: Int = 16) -> Profile fails ProfileError {
  // Too many sides are refused, and not after their outline has been made.
  claim before Profile.polygon(outline) { outline.size <= 1_000_000 }
  claim if sides > 1_000_000 { fails }
  claim if fails :too_many_sides(limit) { limit == 1_000_000 and sides > limit }

  check_size(radius)
  if sides < 3 { fail :too_few_corners }
  if sides > max_circle_sides { fail :too_many_sides(max_circle_sides) }

  polygon = Profile.polygon(List.filled_by(sides, side => {
    angle = tau * F64(side) / F64(sides)
    vec2(angle.cos(), angle.sin()) * radius
  }))

  Profile { ..polygon, is_round: true }
}

// Makes a rectangle that's centered on the path, with its width along x.
pub fn Profile.rectangle(width: F64, height: F64) -> Profile fails ProfileError {
  check_size(width)
  check_size(height)
  (x, y) = (width / 2.0, height / 2.0)
  Profile.polygon([vec2(x, y), vec2(-x, y), vec2(-x, -y), vec2(x, -y)])
}

// Makes a profile from a convex outline, which may go either way around and may repeat points.
pub fn Profile.polygon(outline: [Vec2]) -> Profile fails ProfileError {
  if outline.find_where(point => not is_in_range(point.x) or not is_in_range(point.y)) is some(at) {
    fail :bad_corner(at)
  }

  kept = find_runs(outline.map(point => vec3(point.x, point.y, 0.0)), true).starts
  if kept.size < 3 { fail :too_few_corners }

  var corners = kept.map(index => outline[index])
  turns = turns_at(corners)
  is_clockwise = goes_clockwise(corners)
  if turns.find_where(turn => not is_convex(if is_clockwise { -turn } else { turn })) is some(at) {
    fail :not_convex(kept[at])
  }

  // A star turns the same way at every corner, but goes around more than once.
  if turns.sum().abs() > tau + pi { fail :crosses_itself }
  if is_clockwise { corners.reverse() }
  Profile { corners }
}

fn check_size(size: F64) fails ProfileError {
  if not (size > 0.0 and is_in_range(size)) { fail :bad_size }
}

// This goes by the area. The turns are no guide in a faulty outline, since one small loop or spike
// can cancel all of the others.
fn goes_clockwise(corners: [Vec2]) -> Bool {
  offsets = corners.map(corner => corner - corners[0])
  size = offsets.map(offset => offset.max_abs_component()).max() else panic("there are corners")
  var area = 0.0
  for at in 1..offsets.size { area += (offsets[at - 1] / size).cross(offsets[at] / size) }
  area < 0.0
}

// A half turn is the tip of a spike with no width.
fn is_convex(turn: F64) -> Bool { -angle_tolerance <= turn < pi - float_error_share }

// Returns the angle that the outline turns through at each corner, counterclockwise.
fn turns_at(corners: [Vec2]) -> List<F64> {
  List.filled_by(corners.size, corner => {
    incoming = side_direction(corners, before(corner, corners.size))
    outgoing = side_direction(corners, corner)
    incoming.cross(outgoing).atan2(incoming.dot(outgoing))
  })
}

// Side n runs from corner n to the next.
pub fn side_direction(corners: [Vec2], side: Int) -> Vec2 {
  unit_2d(corners[after(side, corners.size)] - corners[side]) else panic("corners are distinct")
}

// Returns how far the profile's farthest corner is from the path.
pub fn reach_of(corners: [Vec2]) -> F64 {
  var reach = 0.0
  for corner in corners { reach = max(reach, corner.x.hypot(corner.y)) }
  reach
}
