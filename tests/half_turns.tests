// Checks loops that could close by a half turn either way.
import math { pi, tau }
import random
import tubes { Options, Profile, Vec3 }
import vectors { vec3 }
import ../src/shapes { flat_ring, is_close, path_of, point, rotate }
import ./helpers/jobs { Job, random_job, rounded_job, tubes_per_seed }
import ./helpers/spins { measure_spins }

fn closed_ring() -> List<Vec3> {
  flat_ring(3.0, 64) + [vec3(3.0 * tau.cos(), 0.0, 3.0 * tau.sin())]
}

// Its twists go evenly from 0 to `total`.
fn twisted_loop(path: [Vec3], total: F64) -> Job {
  options = Options {
    ends: :looped,
    scales: List.filled(path.size, 1.0),
    twists: List.filled_by(path.size, at => total * F64(at) / F64(path.size - 1)),
  }

  Job { path, profile: Profile.rectangle(0.2, 0.05), options }
}

// Measures how many turns the frames spin through around the loop.
fn turns_of(job: Job) -> F64 {
  measure_spins(job, job.run()).sum(spin => spin.asked + spin.extra) / tau
}

test "a half turn on a flat ring goes to no twist, whichever its sign" {
  frames = twisted_loop(closed_ring(), each(pi, -pi)).run().frames
  expect frames.size == 65 and frames.all(frame => is_close(frame.binormal, point(0, 1, 0)))
}

test "a turn and a half on a flat ring goes to one turn, whichever its sign" {
  frames = twisted_loop(closed_ring(), each(3.0, -3.0) * pi).run().frames
  expect is_close(frames[32].binormal, point(0, -1, 0))
}

test "a ring's total doesn't depend on its tilt, or on whether it repeats its first point" {
  (total, turns) = each((pi, 0.0), (3.0 * pi, 1.0), (pi + 0.01, 1.0), (pi + 9e-7, 0.0))
  (sign, repeats_first) = (each(1.0, -1.0), each(true, false))
  for tilt in 0..20 {
    ring = flat_ring(3.0, 64).map(point => rotate(point, vec3(0.6, 0.0, 0.8), 0.3 * F64(tilt)))
    path = if repeats_first { ring + [ring[0]] } else { ring }
    expect turns_of(twisted_loop(path, sign * total)).is_near(sign * turns, 1e-9)
  }
}

test "a loop that's a half turn out by itself closes the positive way, unless it's twisted" {
  corners = [(1, 0, 0), (1, 1, 0), (-3, 1, 0), (-3, 1, 1), (-2, 1, 1), (-2, 0, 1), (0, 0, 1)]
  mirror = vec3(each(1.0, -1.0), 1.0, 1.0)
  path = path_of([(0, 0, 0)] + corners + [(0, 0, 0)]).map(point => point * mirror)
  (total, turns) =
    each((0.0, 0.5), (9e-7, 0.5), (-9e-7, 0.5), (-2e-6, -0.5), (tau, 0.5), (-tau, -0.5))
  expect turns_of(twisted_loop(path, total)).is_near(turns, 1e-9)
}

test "a loop that isn't flat twists back from a half turn, whichever its sign" {
  sign = each(1.0, -1.0)
  path = path_of([(0, 0, 0), (4, 0, 0), (4, 0, 4), (0, 2, 4), (-1, 0, 2)])
  frames = twisted_loop(path.map(point => point * vec3(1.0, 1.0, sign)), sign * pi).run().frames
  expect (frames[4].binormal - vec3(0.8414, 0.5164, -0.1591 * sign)).length() < 1e-4
}

test "a loop's mirror image, twisted the other way, has the mirror image of its frames" (
  seed: u32,
) {
  var rng = random.new(seed)
  mirror = vec3(-1.0, 1.0, 1.0)
  for _ in 0..tubes_per_seed {
    var jobs = [random_job(edit rng, :looped), rounded_job(edit rng, :looped)]
    for edit job in jobs {
      // Quarter turns often add up to a tie.
      job.options.twists = job.path.map(_ => F64(rng.between(-6, 6)) * pi / 2.0)

      var image = copy job
      image.path = job.path.map(point => point * mirror)
      image.options.twists = job.options.twists.map(twist => -twist)

      frames = job.run().frames
      for at, frame in image.run().frames {
        expect is_close(frame.binormal, frames[at].binormal * mirror)
      }
    }
  }
}

test "any loop closes by its nearest total, and a near tie goes toward no twist" (seed: u32) {
  var rng = random.new(seed)
  (offset, is_tie) = each((0.0, true), (9e-7, true), (1.1e-6, false))
  for _ in 0..tubes_per_seed {
    points = random_job(edit rng, :capped).path
    path = points + [points[0]]

    // These totals both close the loop, and the one that's asked for is about halfway between them.
    lower = turns_of(twisted_loop(path, 0.0)) + F64(rng.between(-3, 3))
    upper = lower + 1.0
    is_above = rng.chance(0.5)
    asked = (lower + 0.5) * tau + if is_above { offset } else { -offset }
    takes_upper = if is_tie { upper.abs() < lower.abs() } else { is_above }
    expect turns_of(twisted_loop(path, asked))
      .is_near(if takes_upper { upper } else { lower }, 1e-9)
  }
}
