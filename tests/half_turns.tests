// Checks loops that could close by a half turn either way.
import math { pi, tau }
import tubes { Options, Profile, Vec3 }
import vectors { vec3 }
import ../src/shapes { is_close, path_of, point, rotate, sample }
import ./frames { measure_spins }
import ./jobs { Job }

fn flat_ring() -> List<Vec3> { sample(64, a => vec3(3.0 * a.cos(), 0.0, 3.0 * a.sin())) }

fn closed_ring() -> List<Vec3> { flat_ring() + [vec3(3.0 * tau.cos(), 0.0, 3.0 * tau.sin())] }

// Its twists go evenly from 0 to `total`.
fn twisted_loop(path: [Vec3], total: F64) -> Job {
  options = Options {
    ends: :looped,
    scales: List.filled(path.size, 1.0),
    twists: List.filled_by(path.size, at => total * F64(at) / F64(path.size - 1)),
  }

  Job { path, profile: Profile.rectangle(0.2, 0.05), options }
}

// Measures how many turns the frames spin through around the loop.
fn turns_of(job: Job) -> F64 {
  measure_spins(job, job.run()).sum(spin => spin.asked + spin.extra) / tau
}

test "a half turn on a flat ring goes to no twist, whichever its sign" {
  frames = twisted_loop(closed_ring(), each(pi, -pi)).run().frames
  expect frames.size == 65 and frames.all(frame => is_close(frame.binormal, point(0, 1, 0)))
}

test "a turn and a half on a flat ring goes to one turn, whichever its sign" {
  frames = twisted_loop(closed_ring(), each(3.0, -3.0) * pi).run().frames
  expect is_close(frames[32].binormal, point(0, -1, 0))
}

test "a ring's total doesn't depend on its tilt, or on whether it repeats its first point" {
  (total, turns) = each((pi, 0.0), (3.0 * pi, 1.0), (pi + 0.01, 1.0), (pi + 9e-7, 0.0))
  (sign, repeats_first) = (each(1.0, -1.0), each(true, false))
  for tilt in 0..20 {
    ring = flat_ring().map(point => rotate(point, vec3(0.6, 0.0, 0.8), 0.3 * F64(tilt)))
    path = if repeats_first { ring + [ring[0]] } else { ring }
    expect turns_of(twisted_loop(path, sign * total)).is_near(sign * turns, 1e-9)
  }
}

test "a loop that's a half turn out by itself closes the positive way, unless it's twisted" {
  corners = [(1, 0, 0), (1, 1, 0), (-3, 1, 0), (-3, 1, 1), (-2, 1, 1), (-2, 0, 1), (0, 0, 1)]
  mirror = vec3(each(1.0, -1.0), 1.0, 1.0)
  path = path_of([(0, 0, 0)] + corners + [(0, 0, 0)]).map(point => point * mirror)
  (total, turns) =
    each((0.0, 0.5), (9e-7, 0.5), (-9e-7, 0.5), (-2e-6, -0.5), (tau, 0.5), (-tau, -0.5))
  expect turns_of(twisted_loop(path, total)).is_near(turns, 1e-9)
}
