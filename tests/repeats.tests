// Checks points that only nearly repeat, with and without a repeat distance.
import tubes { Options, Pinch, Profile, Vec3, sweep }
import vectors { vec3 }
import ../src/shapes { path_of, point }

fn bar() -> Profile { Profile.rectangle(0.2, 0.05) }

fn points_of(points: [(F64, F64, F64)]) -> List<Vec3> { points.map(((x, y, z)) => vec3(x, y, z)) }

// A straight line that stands nearly still in its middle.
fn noisy_line() -> List<Vec3> {
  [point(0, 0, 0), point(1, 0, 0), vec3(1.0, 1e-7, 0.0), vec3(1.0, 1e-7, 1e-7), point(2, 0, 0)]
}

test "near repeats leave a straight bar upright" {
  tube = sweep(noisy_line(), bar(), Options { repeat_distance: 1e-6 })
  expect tube.mesh.positions.size == 14 and tube.pinches.is_empty()
  expect tube.frames.size == 5 and tube.frames.all(frame => frame.binormal == point(0, 1, 0))
  expect tube.frames[1..4].all(frame => frame.origin == point(1, 0, 0))
}

test "a near repeat with a new scale makes a step" {
  options = Options { repeat_distance: 1e-6, scales: [1.0, 1.0, 1.0, 2.0, 2.0] }
  tube = sweep(noisy_line(), bar(), options)
  expect tube.mesh.positions.size == 18 and tube.pinches.is_empty()
  expect tube.mesh.positions[4..12].all(position => position.x == 1.0)
}

test "with no repeat distance, near repeats are real bends" {
  tube = sweep(noisy_line(), bar())
  expect tube.frames.map(frame => frame.origin) == noisy_line()
  expect tube.frames[4].binormal.y.abs() < 1e-6
  expect tube.pinches == [1, 2, 3].map(index => Pinch { index, reason: :too_tight })
}

test "a loop that nearly repeats its first point has no pinch at its seam" {
  path = path_of([(0, 0, 0), (4, 0, 0), (4, 0, 4), (0, 0, 4)]) + [vec3(0.0, 1e-7, 0.0)]
  tube = sweep(path, bar(), Options { ends: :looped, repeat_distance: 1e-6 })
  expect tube.mesh.positions.size == 16 and tube.mesh.triangles.size == 32
  expect tube.pinches.is_empty() and tube.frames[4] == tube.frames[0]
}

test "the repeat distance is measured from the last point that wasn't a repeat" {
  path = List.filled_by(8, at => vec3(0.25 * F64(at), 0.0, 0.0))
  frames = sweep(path, bar(), Options { repeat_distance: 0.5 }).frames
  expect frames.map(frame => frame.origin.x) == [0.0, 0.0, 0.0, 0.75, 0.75, 0.75, 1.5, 1.5]
}

test "the repeat distance is measured in a straight line" {
  options = Options { repeat_distance: 0.5 }
  expect sweep([point(0, 0, 0), vec3(0.4, 0.4, 0.0)], bar(), options).mesh.positions.size == 10
  expect sweep([point(0, 0, 0), vec3(0.3, 0.3, 0.0)], bar(), options) fails :too_few_points(2)
}

test "a pinch among near repeats has the index of the first of them" {
  path = points_of([
    (0.0, 0.0, 0.0),
    (1e-7, 0.0, 0.0),
    (1.0, 0.0, 0.0),
    (1.0, 1e-7, 0.0),
    (1.0, 0.0, 0.05),
  ])

  expect sweep(path, bar(), Options { repeat_distance: 1e-6 }).pinches
    == [Pinch { index: 2, reason: :too_tight }]
}
