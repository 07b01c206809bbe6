// Checks how a loop closes its twist.
import math { pi, tau }
import random
import tubes { Options, Profile, Vec3, sweep }
import vectors { vec3 }
import ../src/shapes {
  circle, flat_ring, heading, is_about, is_close, path_of, point, rotate, trefoil,
}
import ./helpers/examples { rail, square }
import ./helpers/jobs { Job, between, random_job, rounded_job, tubes_per_seed }
import ./helpers/measure { bank_of }
import ./helpers/spins { measure_spins }

test "around a loop, any further spin is spread by length, and is half a turn at most" (seed: u32) {
  var rng = random.new(seed)
  for _ in 0..tubes_per_seed {
    job = random_job(edit rng, :looped)
    spins = measure_spins(job, job.run())
    (leftover, length) = (spins.sum(spin => spin.extra), spins.sum(spin => spin.length))
    expect leftover.abs() <= pi + 1e-6
    expect spins.all(spin => spin.extra.is_near(leftover * spin.length / length, 1e-9))
  }
}

test "the twist of a loop's closing point says how far the last segment turns" {
  ring = circle(9.0, 4)
  options = Options { ends: :looped, up: point(0, 0, 1), twists: [0.0, 0.0, 0.0, 0.0, 1.0] }
  frames = sweep(ring + [ring[0]], square(0.2), options).frames

  // A radian doesn't close the loop, so each of the four segments takes a quarter of it back.
  for at in 0..4 {
    expect frames[at].normal.z.is_near((-0.25 * F64(at)).sin(), 1e-9)
  }
}

test "a knot has no seam when all of its twists are one huge angle" {
  options = Options { ends: :looped, twists: List.filled(200, each(1e17, 1e100)) }
  frames = sweep(trefoil(200), square(0.2), options).frames
  expect (frames[199].normal - frames[0].normal).length() < 0.1
}

// The last segment of a loop that doesn't repeat its first point.

// It's flat, and its first segment has this length.
fn square_loop(first: F64) -> List<Vec3> {
  rest = path_of([(2, 0, 0), (2, 0, 1), (2, 0, 2), (1, 0, 2), (0, 0, 2), (0, 0, 1)])
  [point(0, 0, 0), vec3(first, 0.0, 0.0)][..] + rest
}

fn even_twists(count: Int, step: F64) -> List<F64> { List.filled_by(count, at => step * F64(at)) }

// `banks` has how far each frame should be turned from upright.
fn check_banks(path: [Vec3], twists: [F64], banks: [F64]) {
  tube = sweep(path, rail(), Options { ends: :looped, twists })
  expect tube.pinches.is_empty()
  for at, frame in tube.frames {
    expect is_about(frame.binormal, rotate(point(0, 1, 0), frame.tangent, banks[at]))
  }
}

test "one short segment doesn't let the last one undo all of my twist" {
  check_banks(square_loop(0.1), even_twists(8, 0.2), [0.0, 0.185, 0.1, 0.15, 0.2, 0.25, 0.3, 0.35])
}

test "a twist that closes by itself is kept, whether it's even by point or by length" {
  path = each(square_loop(0.1), copy square_loop(1.0)[..7])
  twists = even_twists(path.size, pi / 4.0)
  check_banks(path, twists, twists)
}

test "however a loop's points are spaced, a twist that doesn't close isn't undone at the seam" (
  seed: u32,
) {
  var rng = random.new(seed)
  for _ in 0..tubes_per_seed {
    // Some points are moved back, nearly to the one before.
    count = rng.between(20, 60)
    ring = List.filled_by(count, at => {
      shift = if 0 < at < count - 1 and rng.chance(0.2) {
        between(edit rng, 0.5, 0.999)
      } else {
        0.0
      }

      heading(tau * (F64(at) - shift) / F64(count), 0.0)
    })

    step = between(edit rng, -3.0, 3.0) / F64(count)
    options = Options {
      ends: :looped,
      twists: even_twists(count, step),
      keep_level: rng.chance(0.5),
    }

    last = sweep(ring, rail(), options).frames[count - 1]

    // The last segment may take one step, and its share of the leftover is less than another.
    expect bank_of(last).abs() <= 2.0 * step.abs()
  }
}

// Loops that could close by a half turn either way.

fn closed_ring() -> List<Vec3> {
  flat_ring(3.0, 64) + [vec3(3.0 * tau.cos(), 0.0, 3.0 * tau.sin())]
}

// Its twists go evenly from 0 to `total`.
fn twisted_loop(path: [Vec3], total: F64) -> Job {
  options = Options {
    ends: :looped,
    scales: List.filled(path.size, 1.0),
    twists: List.filled_by(path.size, at => total * F64(at) / F64(path.size - 1)),
  }

  Job { path, profile: Profile.rectangle(0.2, 0.05), options }
}

// Measures how many turns the frames spin through around the loop.
fn turns_of(job: Job) -> F64 {
  measure_spins(job, job.run()).sum(spin => spin.asked + spin.extra) / tau
}

test "a half turn on a flat ring goes to no twist, whichever its sign" {
  frames = twisted_loop(closed_ring(), each(pi, -pi)).run().frames
  expect frames.size == 65 and frames.all(frame => is_close(frame.binormal, point(0, 1, 0)))
}

test "a turn and a half on a flat ring goes to one turn, whichever its sign" {
  frames = twisted_loop(closed_ring(), each(3.0, -3.0) * pi).run().frames
  expect is_close(frames[32].binormal, point(0, -1, 0))
}

test "a ring's total doesn't depend on its tilt, or on whether it repeats its first point" {
  (total, turns) = each((pi, 0.0), (3.0 * pi, 1.0), (pi + 0.01, 1.0), (pi + 9e-7, 0.0))
  (sign, repeats_first) = (each(1.0, -1.0), each(true, false))
  for tilt in 0..20 {
    ring = flat_ring(3.0, 64).map(point => rotate(point, vec3(0.6, 0.0, 0.8), 0.3 * F64(tilt)))
    path = if repeats_first { ring + [ring[0]] } else { ring }
    expect turns_of(twisted_loop(path, sign * total)).is_near(sign * turns, 1e-9)
  }
}

test "a loop that's a half turn out by itself closes the positive way, unless it's twisted" {
  corners = [(1, 0, 0), (1, 1, 0), (-3, 1, 0), (-3, 1, 1), (-2, 1, 1), (-2, 0, 1), (0, 0, 1)]
  mirror = vec3(each(1.0, -1.0), 1.0, 1.0)
  path = path_of([(0, 0, 0)] + corners + [(0, 0, 0)]).map(point => point * mirror)
  (total, turns) =
    each((0.0, 0.5), (9e-7, 0.5), (-9e-7, 0.5), (-2e-6, -0.5), (tau, 0.5), (-tau, -0.5))
  expect turns_of(twisted_loop(path, total)).is_near(turns, 1e-9)
}

test "a loop that isn't flat twists back from a half turn, whichever its sign" {
  sign = each(1.0, -1.0)
  path = path_of([(0, 0, 0), (4, 0, 0), (4, 0, 4), (0, 2, 4), (-1, 0, 2)])
  frames = twisted_loop(path.map(point => point * vec3(1.0, 1.0, sign)), sign * pi).run().frames
  expect (frames[4].binormal - vec3(0.8414, 0.5164, -0.1591 * sign)).length() < 1e-4
}

test "a loop's mirror image, twisted the other way, has the mirror image of its frames" (
  seed: u32,
) {
  var rng = random.new(seed)
  mirror = vec3(-1.0, 1.0, 1.0)
  for _ in 0..tubes_per_seed {
    var jobs = [random_job(edit rng, :looped), rounded_job(edit rng, :looped)]
    for edit job in jobs {
      // Quarter turns often add up to a tie.
      job.options.twists = job.path.map(_ => F64(rng.between(-6, 6)) * pi / 2.0)

      var image = copy job
      image.path = job.path.map(point => point * mirror)
      image.options.twists = job.options.twists.map(twist => -twist)

      frames = job.run().frames
      for at, frame in image.run().frames {
        expect is_close(frame.binormal, frames[at].binormal * mirror)
      }
    }
  }
}

test "any loop closes by its nearest total, and a near tie goes toward no twist" (seed: u32) {
  var rng = random.new(seed)
  (offset, is_tie) = each((0.0, true), (9e-7, true), (1.1e-6, false))
  for _ in 0..tubes_per_seed {
    points = random_job(edit rng, :capped).path
    path = points + [points[0]]

    // These totals both close the loop, and the one that's asked for is about halfway between them.
    lower = turns_of(twisted_loop(path, 0.0)) + F64(rng.between(-3, 3))
    upper = lower + 1.0
    is_above = rng.chance(0.5)
    asked = (lower + 0.5) * tau + if is_above { offset } else { -offset }
    takes_upper = if is_tie { upper.abs() < lower.abs() } else { is_above }
    expect turns_of(twisted_loop(path, asked))
      .is_near(if takes_upper { upper } else { lower }, 1e-9)
  }
}
