import math { pi }
import tubes { Ends, Options, Profile, Vec3, sweep }
import vectors { vec2, vec3 }
import ../src/shapes {
  GridPoint, circle, grid_path, is_close, path_of, point, trefoil, unpaired_edges,
}
import ./helpers/examples { square }
import ./helpers/measure { volume }

test "a straight sweep of a rectangle is a box" {
  mesh = sweep(path_of([(0, 0, 0), (0, 0, 5)]), Profile.rectangle(4.0, 2.0)).mesh
  expect mesh.positions == path_of([
    (2, 1, 0),
    (-2, 1, 0),
    (-2, -1, 0),
    (2, -1, 0),
    (2, 1, 5),
    (-2, 1, 5),
    (-2, -1, 5),
    (2, -1, 5),
    (0, 0, 0),
    (0, 0, 5),
  ])
  expect volume(mesh).is_near(40.0, 1e-9)
}

test "a right angle is mitered like a picture frame" {
  mesh = sweep(path_of([(0, 0, 0), (0, 0, 5), (5, 0, 5)]), square(2.0)).mesh
  for at, expected in path_of([(1, 1, 4), (-1, 1, 6), (-1, -1, 6), (1, -1, 4)]) {
    expect is_close(mesh.positions[4 + at], expected)
  }
}

test "a square loop has the volume of its four sides" {
  path = path_of([(0, 0, 0), (9, 0, 0), (9, 0, 9), (0, 0, 9)])
  expect volume(sweep(path, square(2.0), Options { ends: :looped }).mesh).is_near(144.0, 1e-9)
}

test "up chooses where the profile's y axis points, whatever its length" {
  up = vec3(1.0, 0.0, 1.0) * each(1e-200, 1.0, 1e200)
  frames = sweep(path_of([(0, 0, 0), (0, 0, 1)]), square(2.0), Options { up }).frames
  expect is_close(frames[0].binormal, point(1, 0, 0))
}

test "a profile that's off to one side has its caps there too" {
  profile = Profile.polygon([vec2(3.0, 0.0), vec2(6.0, 0.0), vec2(3.0, 3.0)])
  mesh = sweep(path_of([(0, 0, 0), (0, 0, 2)]), profile).mesh
  expect mesh.positions[6..] == path_of([(4, 1, 0), (4, 1, 2)])
}

test "a ribbon twisted either way isn't turned inside out" {
  options = Options { twists: [0.0, each(0.3, -0.3)] }
  mesh = sweep(path_of([(0, 0, 0), (0, 0, 1)]), Profile.rectangle(1.0, 0.01), options).mesh
  expect volume(mesh) >= 0.01
}

test "twist thickens a flat strip between its rings, with nothing reported" {
  path = List.filled_by(10, at => vec3(0.0, 0.0, F64(at) / 9.0))
  twists = List.filled_by(10, at => (10.0 * F64(at)).to_radians())
  strip = Profile.rectangle(0.05, 0.001)
  tube = sweep(path, strip, Options { twists })
  expect tube.pinches.is_empty()
  expect 2.4 < volume(tube.mesh) / volume(sweep(path, strip).mesh) < 2.5
}

test "a loop that repeats its first point, give or take float error, is the same loop" {
  (path, options) = (circle(5.0, 12), Options { ends: :looped })
  closed = sweep(path + [vec3((2.0 * pi).cos(), (2.0 * pi).sin(), 0.0) * 5.0], square(2.0), options)
  expect closed.mesh == sweep(path, square(2.0), options).mesh
  expect closed.frames[12] == closed.frames[0]
}

test "a loop that's too small to have any float error still closes" {
  path = path_of([(0, 0, 0), (1, 0, 0), (0, 1, 0), (0, 0, 0)]).map(corner => corner * 5e-324)
  expect sweep(path, square(2.0), Options { ends: :looped }).mesh.positions.size == 3 * 4
}

test "repeating a point changes nothing, and repeats its frame" (at: u8, ends: Ends) {
  path = trefoil(20)
  index = Int(at) % 20
  plain = sweep(path, square(2.0), Options { ends })
  repeated = sweep(path[..index + 1] + path[index..], square(2.0), Options { ends })
  expect repeated.mesh == plain.mesh
  expect repeated.frames == plain.frames[..index + 1] + plain.frames[index..]
}

test "a capped or looped tube has no holes, whatever its path" (points: [GridPoint]) {
  path = path_of([(3, 2, 1), (3, 3, 0), (0, 0, 0)]) + grid_path(points)
  mesh = sweep(path, square(2.0), Options { ends: each(:capped, :looped) }).mesh
  expect unpaired_edges(mesh.triangles).is_empty()
  expect mesh.positions.all(position => position.is_finite())
}

test "a path that goes nowhere is refused" {
  there_and_back = path_of([(0, 0, 0), (1, 0, 0), (0, 0, 0)])
  expect sweep([], square(2.0)) fails :too_few_points(2)
  expect sweep(path_of([(1, 2, 3), (1, 2, 3)]), square(2.0)) fails :too_few_points(2)
  expect sweep(there_and_back, square(2.0), Options { ends: :looped }) fails :too_few_points(3)
}

test "a bad number is refused, and named" {
  (line, bad) = (path_of([(0, 0, 0), (0, 0, 1)]), each(F64.nan(), -F64.infinity(), -1e101))
  expect sweep(line + [vec3(0.0, bad, 0.0)], square(2.0)) fails :bad_point(2)
  expect sweep(line, square(2.0), Options { twists: [0.0, bad] }) fails :bad_twist(1)
  expect sweep(line, square(2.0), Options { miter_limit: bad }) fails :bad_miter_limit
}

test "bad options are refused" {
  line = path_of([(0, 0, 0), (0, 0, 1)])
  expect sweep(line, square(2.0), Options { twists: [0.0] }) fails :wrong_twist_count
  expect sweep(line, square(2.0), Options { miter_limit: 0.9 }) fails :bad_miter_limit
  expect sweep(line, square(2.0), Options {
    up: vec3(0.0, each(0.0, F64.nan()), 0.0),
  }) fails :bad_up
}

test "a mesh that 32 bits can't index is refused before it's built" {
  count = each(20_725, 70_000)  // The first is just over the limit.
  expect sweep(circle(1.0, count), Profile.circle(1.0, count)) fails :too_large
}

test "a tapered cable with two bends has the counts and the last frame that it should" {
  path = path_of([(0, 0, 0), (2, 0, 0), (2, 1, 0), (2, 1, 3)])
  tube = sweep(path, Profile.circle(0.2), Options { scales: [1.0, 1.0, 1.0, 0.5] })
  mesh = tube.mesh
  expect (mesh.positions.size, mesh.triangles.size, mesh.normals.size) == (66, 128, 98)
  expect tube.pinches.is_empty() and mesh.to_vertex_buffers().positions.size == 130
  expect is_close(tube.frames[3].normal, point(0, 1, 0))
  expect is_close(tube.frames[3].binormal, point(-1, 0, 0))
}

// Returns the message for a path that has only this point.
fn refusal(options: Options, only: Vec3 = Vec3.zero()) -> Text? {
  _ = sweep([only], Profile.rectangle(0.06, 0.04), options) catch error { return "{error}" }
  none
}

test "input with several faults is refused for the first that's checked" {
  two: List<F64> = [1.0, 1.0]
  expect refusal(Options { scales: two }, vec3(0.0, F64.nan(), 0.0))
    == "point 0 of the path isn't between -1e100 and 1e100"
  expect refusal(Options { scales: two })
    == "there has to be one scale for each point of the path, or none at all"
  expect refusal(Options { scales: [-1e-300], twists: two }) == "scale 0 isn't between 0 and 1e100"
  expect refusal(Options { twists: two, up: Vec3.zero() })
    == "there has to be one twist for each point of the path, or none at all"
  expect refusal(Options { up: Vec3.zero() }) == "the up direction has to be finite and not zero"
  expect refusal(Options {}) == "the path needs at least 2 points, not counting repeats"
}
