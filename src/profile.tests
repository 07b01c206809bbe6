fn outline_of(points: [(F64, F64)]) -> List<Vec2> { points.map(((x, y)) => vec2(x, y)) }

fn polygon_of(points: [(F64, F64)]) -> Profile { Profile.polygon(outline_of(points)) }

test "a circle's corners are on the circle, at any size" {
  radius = each(1e-300, 0.25, 1e100)
  sides = each(3, 16, 1000)
  corners = Profile.circle(radius, sides).corners
  expect corners.size == sides
  expect corners.all(corner => (corner / radius).length().is_near(1.0, 1e-12))
}

test "a circle may have a million sides" {
  expect Profile.circle(1.0, 1_000_000).corners.size == 1_000_000
}

test "a circle with more sides than that is refused" {
  sides = each(1_000_001, 3_000_000_000, Int.max_value())
  expect Profile.circle(1.0, sides) fails :too_many_sides(1_000_000)
  expect "{ProfileError.too_many_sides(1_000_000)}" == "a circle can have at most 1,000,000 sides"
}

test "a rectangle is centered on the path" {
  expected = outline_of([(2.0, 1.0), (-2.0, 1.0), (-2.0, -1.0), (2.0, -1.0)])
  expect Profile.rectangle(4.0, 2.0).corners == expected
}

test "a clockwise outline is turned around" {
  profile = polygon_of([(0.0, 0.0), (0.0, 1.0), (1.0, 0.0)])
  expect profile.corners == outline_of([(1.0, 0.0), (0.0, 1.0), (0.0, 0.0)])
}

test "repeated corners are dropped, and points along a side are kept" {
  profile = polygon_of([(0.0, 0.0), (0.3, 0.1), (0.3, 0.1), (0.9, 0.3), (0.0, 1.0), (1e-16, 0.0)])
  expect profile.corners == outline_of([(0.0, 0.0), (0.3, 0.1), (0.9, 0.3), (0.0, 1.0)])
}

test "a dent is named by its index in the outline" {
  dart = [(0.0, 0.0), (0.0, 0.0), (4.0, 0.0), (1.0, 1.0), (0.0, 4.0)]
  expect polygon_of(dart) fails :not_convex(3)
  expect polygon_of(dart.reversed()) fails :not_convex(1)
}

test "a side that overshoots and comes back is blamed, and not a sound corner" {
  square = [(0.0, 0.0), (0.0, 2.0), (2.0, 2.0), (2.0, -1.0), (2.0, 0.0)]
  expect polygon_of(square) fails :not_convex(3)
  expect polygon_of(square.reversed()) fails :not_convex(0)
}

type Fault = dent | swap | spike | slit

// Spoils an outline at its corner `at`, and perhaps at the next.
fn spoil(edit outline: List<Vec2>, at: Int, fault: Fault) {
  corner = outline[at]
  match fault {
    :dent => outline[at] = corner * 0.2
    :swap => outline.swap(at, at + 1)
    :spike | :slit => {
      outline.insert(at, corner * if fault is :spike { 2.0 } else { 0.5 })
      outline.insert(at, corner)
    }
  }
}

fn blamed_corner(outline: [Vec2]) -> Int? {
  _ = Profile.polygon(outline) catch :not_convex(index) { return index }
  none
}

test "an outline with one fault is refused for a corner at that fault, at any size" {
  (sides, fault) = (each(7..14), each(Fault.all))
  flip = vec2(1.0, each(1.0, -1.0)) * each(1e-300, 1.0, 1e99)
  for at in 0..sides - 1 {
    var outline = Profile.circle(1.0, sides).corners
    spoil(edit outline, at, fault)
    blamed = blamed_corner(outline.map(corner => corner * flip))
    expect blamed == at or blamed == at + 1
  }
}

test "a dent of up to a millionth of a radian is accepted" {
  expect polygon_of([(0.0, 0.0), (1.0, 4e-7), (2.0, 0.0), (1.0, 1.0)]).corners.size == 4
  expect polygon_of([(0.0, 0.0), (1.0, 6e-7), (2.0, 0.0), (1.0, 1.0)]) fails :not_convex(1)
}

test "an outline with no inside is refused" {
  expect polygon_of([]) fails :too_few_corners
  expect polygon_of([(0.0, 0.0), (1.0, 0.0), (0.0, 0.0)]) fails :too_few_corners
  expect polygon_of([(0.0, 0.0), (1.0, 1.0), (2.0, 2.0)]) fails :not_convex(0)
  expect Profile.circle(1.0, each(-1, 0, 2)) fails :too_few_corners
}

test "an outline that crosses itself is refused" {
  pentagon = Profile.circle(1.0, 5).corners
  expect Profile.polygon([0, 2, 4, 1, 3].map(at => pentagon[at])) fails :crosses_itself
  expect polygon_of([(0.0, 0.0), (1.0, 1.0), (1.0, 0.0), (0.0, 1.0)]) fails :not_convex(_)
}

test "a number that's out of range is refused" {
  bad = each(F64.nan(), F64.infinity(), 1e101)
  expect polygon_of([(0.0, 0.0), (1.0, bad), (0.0, 1.0)]) fails :bad_corner(1)
  expect Profile.circle(bad) fails :bad_size
  expect Profile.rectangle(1.0, each(0.0, -1.0)) fails :bad_size
}

fn refusal(points: [(F64, F64)]) -> Text? {
  _ = polygon_of(points) catch error { return "{error}" }
  none
}

test "a refusal says what's wrong with the outline" {
  expect refusal([(0.0, 0.0), (4.0, 0.0), (1.0, 1.0), (0.0, 4.0)])
    == "the profile isn't convex at corner 2"
  expect refusal([(0.0, 0.0), (1.0, 0.0)]) == "a profile needs at least 3 distinct corners"
  expect refusal([(0.0, 0.0), (1.0, F64.nan()), (0.0, 1.0)])
    == "corner 1 of the profile isn't between -1e100 and 1e100"
}

test "a circle with no size and too few sides is refused for its size" {
  expect Profile.circle(0.0, 2) fails :bad_size
  expect "{ProfileError.bad_size}" == "a profile's size has to be above 0 and at most 1e100"
}

test "no corner of an accepted outline is outside any side" (points: [(u8, u8)]) {
  outline = points.first_items(6).map(((x, y)) => vec2(F64(x % 5), F64(y % 5)))
  corners = (Profile.polygon(outline) catch _ { return }).corners
  for at, start in corners {
    side = corners[(at + 1) % corners.size] - start
    expect corners.all(corner => side.cross(corner - start) >= 0.0)
    expect corners.any(corner => side.cross(corner - start) > 0.0)
  }
}
