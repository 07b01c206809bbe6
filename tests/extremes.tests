// Checks random tubes that are very large or very small, with sharp corners and with rounded ones.
import math { pi }
import random
import tubes { Ends, Options, Profile }
import vectors { vec3 }
import ../src/shapes { is_close }
import ./helpers/jobs { Job, between, pick, random_job, rounded_job, tubes_per_seed }

test "a tube's shape doesn't depend on its units" (seed: u32, ends: Ends) {
  var rng = random.new(seed)
  factor = 1.0.ldexp(each(-900, 300))
  for job in [random_job(edit rng, ends), rounded_job(edit rng, ends)] {
    (plain, scaled) = (job.run(), job.resized(factor).run())
    expect scaled.pinches == plain.pinches
    expect scaled.mesh.positions.size == plain.mesh.positions.size
    for at, position in plain.mesh.positions {
      expect is_close(scaled.mesh.positions[at] / factor, position)
    }

    for at, normal in plain.mesh.normals { expect is_close(scaled.mesh.normals[at], normal) }
  }
}

fn pick_signed(edit rng: random.Rng, sizes: [F64]) -> F64 {
  pick(edit rng, sizes) * pick(edit rng, [1.0, -1.0])
}

// Each of its coordinates, scales and twists has one of these sizes. `radius` is its profile's.
fn extreme_job(edit rng: random.Rng, sizes: [F64], radius: F64, options: Options) -> Job {
  path = List.filled_by(5, _ => {
    vec3(pick_signed(edit rng, sizes), pick_signed(edit rng, sizes), pick_signed(edit rng, sizes))
  })

  scales = path.map(_ => pick(edit rng, sizes))
  twists = path.map(_ => pick_signed(edit rng, sizes))
  Job { path, profile: Profile.circle(radius, 5), options: Options { ..options, scales, twists } }
}

fn check_finite(job: Job) {
  tube = job.run() catch :too_few_points(_) { return }
  expect tube.mesh.positions.all(position => position.is_finite())
  expect tube.mesh.normals.all(normal => normal.length().is_near(1.0, 1e-9))
  expect tube.frames.all(frame => is_close(frame.normal.cross(frame.binormal), frame.tangent))
  expect tube.bend_radii.all(radius => 0.0 <= radius <= 1e100)
}

test "the most extreme numbers give a finite mesh" (seed: u32, ends: Ends) {
  var rng = random.new(seed)
  sizes = [0.0, 5e-324, 1e-200, 1.0, 1e88, 1e100]
  options = Options { ends, repeat_distance: sizes[each(0..6)], keep_level: each(false, true) }
  for _ in 0..tubes_per_seed {
    radius = pick(edit rng, sizes[2..])
    var job = extreme_job(edit rng, sizes, radius, options)
    job.options.miter_limit = max(pick_signed(edit rng, sizes), 1.0)
    check_finite(job)
  }
}

test "the most extreme numbers give a finite rounded mesh" (seed: u32, ends: Ends) {
  var rng = random.new(seed)

  // Neighbors in this list make hairpins, and arcs whose pieces are about as short as they may be.
  extremes = [0.0, 5e-324, 1e-318, 1e-306, 1e-300, 1e-10, 2e-6, 1.0, 1e88, 1e94, 1e100]
  sizes = extremes[..each(3, 5, 8, 11)]
  options = Options { ends, keep_level: each(false, true) }
  for _ in 0..tubes_per_seed {
    radius = pick(edit rng, extremes[3..])
    var job = extreme_job(edit rng, sizes, radius, options)
    job.options.bend_radii = job.path.map(_ => pick(edit rng, sizes))
    job.options.arc_step = between(edit rng, 0.1, pi)
    check_finite(job)
  }
}
