// Checks points that only nearly repeat, with and without a repeat distance.
import random
import tubes { Ends, Options, Pinch, SweepError, Vec3, sweep }
import vectors { vec3 }
import ../src/shapes { path_of, point, unpaired_edges }
import ./helpers/examples { bar }
import ./helpers/jobs { Job, between, random_job, tubes_per_seed }
import ./helpers/spins { measure_spins }

fn points_of(points: [(F64, F64, F64)]) -> List<Vec3> { points.map(((x, y, z)) => vec3(x, y, z)) }

// A straight line that stands nearly still in its middle.
fn noisy_line() -> List<Vec3> {
  [point(0, 0, 0), point(1, 0, 0), vec3(1.0, 1e-7, 0.0), vec3(1.0, 1e-7, 1e-7), point(2, 0, 0)]
}

test "near repeats leave a straight bar upright" {
  tube = sweep(noisy_line(), bar(), Options { repeat_distance: 1e-6 })
  expect tube.mesh.positions.size == 14 and tube.pinches.is_empty()
  expect tube.frames.size == 5 and tube.frames.all(frame => frame.binormal == point(0, 1, 0))
  expect tube.frames[1..4].all(frame => frame.origin == point(1, 0, 0))
}

test "a near repeat with a new scale makes a step" {
  options = Options { repeat_distance: 1e-6, scales: [1.0, 1.0, 1.0, 2.0, 2.0] }
  tube = sweep(noisy_line(), bar(), options)
  expect tube.mesh.positions.size == 18 and tube.pinches.is_empty()
  expect tube.mesh.positions[4..12].all(position => position.x == 1.0)
}

test "with no repeat distance, near repeats are real bends" {
  tube = sweep(noisy_line(), bar())
  expect tube.frames.map(frame => frame.origin) == noisy_line()
  expect tube.frames[4].binormal.y.abs() < 1e-6
  expect tube.pinches == [1, 2, 3].map(index => Pinch { index, reason: :too_tight })
}

test "a loop that nearly repeats its first point has no pinch at its seam" {
  path = path_of([(0, 0, 0), (4, 0, 0), (4, 0, 4), (0, 0, 4)]) + [vec3(0.0, 1e-7, 0.0)]
  tube = sweep(path, bar(), Options { ends: :looped, repeat_distance: 1e-6 })
  expect tube.mesh.positions.size == 16 and tube.mesh.triangles.size == 32
  expect tube.pinches.is_empty() and tube.frames[4] == tube.frames[0]
}

test "the repeat distance is measured from the last point that wasn't a repeat" {
  path = List.filled_by(8, at => vec3(0.25 * F64(at), 0.0, 0.0))
  frames = sweep(path, bar(), Options { repeat_distance: 0.5 }).frames
  expect frames.map(frame => frame.origin.x) == [0.0, 0.0, 0.0, 0.75, 0.75, 0.75, 1.5, 1.5]
}

test "the repeat distance is measured in a straight line" {
  options = Options { repeat_distance: 0.5 }
  expect sweep([point(0, 0, 0), vec3(0.4, 0.4, 0.0)], bar(), options).mesh.positions.size == 10
  expect sweep([point(0, 0, 0), vec3(0.3, 0.3, 0.0)], bar(), options) fails :too_few_points(2)
}

test "a pinch among near repeats has the index of the first of them" {
  path = points_of([
    (0.0, 0.0, 0.0),
    (1e-7, 0.0, 0.0),
    (1.0, 0.0, 0.0),
    (1.0, 1e-7, 0.0),
    (1.0, 0.0, 0.05),
  ])

  expect sweep(path, bar(), Options { repeat_distance: 1e-6 }).pinches
    == [Pinch { index: 2, reason: :too_tight }]
}

test "a point near a loop's first takes its own repeats along, even those that aren't near" {
  ending = [vec3(0.0, 0.0, 0.4), vec3(0.0, 0.3, 0.7)]
  path = path_of([(0, 0, 0), (4, 0, 0), (4, 0, 4), (0, 0, 4)]) + ending
  frames = sweep(path, bar(), Options { ends: :looped, repeat_distance: 0.5 }).frames
  expect frames[4] == frames[0] and frames[5] == frames[0]
}

test "a loop's last point repeats its first, even if it's near the point before it too" {
  ending = [vec3(0.0, 0.0, 0.8), vec3(0.0, 0.0, 0.6), vec3(0.0, 0.0, 0.5), vec3(0.0, 0.0, 0.5)]
  path = path_of([(0, 0, 0), (4, 0, 0), (4, 0, 4), (0, 0, 4)]) + ending
  frames = sweep(path, bar(), Options { ends: :looped, repeat_distance: 0.5 }).frames
  expect frames[4..].map(frame => frame.origin.z) == [0.8, 0.8, 0.0, 0.0]
}

test "the repeat distance isn't used for scales or a profile's corners" {
  path = path_of([(0, 0, 0), (9, 0, 0), (9, 0, 0), (18, 0, 0)])
  options = Options { ends: :open, scales: [1.0, 1.0, 1.001, 0.001], repeat_distance: 5.0 }
  tube = sweep(path, bar(), options)
  expect tube.mesh.positions.size == 4 * 4
  expect tube == sweep(path, bar(), Options { ..options, repeat_distance: 0.0 })
}

test "a repeat distance that's out of range is refused" {
  options = Options { repeat_distance: each(-1.0, -5e-324, F64.nan(), F64.infinity(), 1.1e100) }
  expect sweep(noisy_line(), bar(), options) fails :bad_repeat_distance
  expect "{SweepError.bad_repeat_distance}" == "the repeat distance isn't between 0 and 1e100"

  longest = [vec3(-1e100, 0.0, 0.0), vec3(1e100, 0.0, 0.0)]
  expect sweep(longest, bar(), Options { repeat_distance: 1e100 }).mesh.positions.size == 10
}

fn random_direction(edit rng: random.Rng) -> Vec3 {
  vec3(rng.normal(), rng.normal(), rng.normal()).normalize_or_zero()
}

test "noise within the repeat distance changes nothing, in any units" (seed: u32, ends: Ends) {
  var rng = random.new(seed)
  for _ in 0..tubes_per_seed {
    var exact = random_job(edit rng, ends)
    gaps = exact.segments().map(((a, b)) => (exact.path[b.index] - exact.path[a.index]).length())
    factor = 1.0.ldexp(rng.between(-900, 300))
    reach = (gaps.min() else panic("there are segments")) * factor * 0.4.powi(rng.between(1, 20))
    exact = exact.resized(factor)

    var noisy = copy exact
    noisy.options.repeat_distance = reach
    for at, point in exact.path {
      if exact.path[..at].has(point) {
        noisy.path[at] += random_direction(edit rng) * (reach * between(edit rng, 0.0, 0.99))
      }
    }

    expect noisy.run() == exact.run()
  }
}

// A plain model of the rules in NOTES.md, which moves each repeat onto the point that it repeats.
fn with_exact_repeats(job: Job) -> Job {
  (path, reach) = (job.path, job.options.repeat_distance)
  var exact = List<Vec3>()
  for point in path {
    exact.push(
      if exact.last() is some(last) and (point - last).length() <= reach { last } else { point }
    )
  }

  for at in reverse 0..path.size {
    is_closing = [path[at], exact[at]].any(point => (point - path[0]).length() <= reach)
    if job.options.ends is not :looped or not is_closing { break }
    exact[at] = path[0]
  }

  Job { ..job, path: exact, options: Options { ..job.options, repeat_distance: 0.0 } }
}

// The path wanders about its first point, in hops that are much the same size as its repeat
// distance. So it often ends among points that are near both the first and each other.
fn crowded_job(edit rng: random.Rng, ends: Ends) -> Job {
  var path = [point(0, 0, 0)] + List<Vec3>()
  for at in 0..rng.between(2, 20) {
    path.push(path[at] * 0.7 + random_direction(edit rng) * rng.float())
  }

  options = Options {
    ends,
    scales: path.map(_ => if rng.chance(0.8) { 1.0 } else { between(edit rng, 0.5, 1.5) }),
    twists: path.map(_ => between(edit rng, -0.7, 0.7)),
    repeat_distance: between(edit rng, 0.0, 1.2),
  }

  Job { path, profile: bar(), options }
}

test "any repeat distance gives the tube of exact repeats, with no hole or seam" (
  seed: u32,
  ends: Ends,
) {
  var rng = random.new(seed)
  for _ in 0..tubes_per_seed {
    job = crowded_job(edit rng, ends)
    exact = with_exact_repeats(job)
    expected = exact.run() catch :too_few_points(needed) {
      expect job.run() fails :too_few_points(needed)
      continue
    }

    tube = job.run()
    expect tube == expected
    expect ends is :open or unpaired_edges(tube.mesh.triangles).is_empty()
    spins = measure_spins(exact, tube)
    rate = spins.sum(spin => spin.extra) / spins.sum(spin => spin.length)
    expect spins.all(spin => spin.extra.is_near(rate * spin.length, 1e-6))
  }
}

test "any repeat distance gives the rounded tube of exact repeats" (seed: u32, ends: Ends) {
  var rng = random.new(seed)
  for _ in 0..tubes_per_seed {
    var job = crowded_job(edit rng, ends)

    // Half of the radii make pieces that are about as short as they may be.
    job.options.bend_radii =
      job.path.map(_ => rng.float() * if rng.chance(0.5) { 1.0 } else { 2e-9 })
    expected = with_exact_repeats(job).run() catch :too_few_points(_) { continue }
    expect job.run() == expected
  }
}
