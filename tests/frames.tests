// Checks twist and `up` on the frames that `sweep` returns. A loop's twist is in loops.tests.
import random
import tubes { Ends, Options, Vec3, sweep }
import vectors { vec3 }
import ../src/shapes { GridPoint, grid_path, is_close, is_orthonormal, path_of, point }
import ./helpers/examples { square }
import ./helpers/jobs { random_job, tubes_per_seed }
import ./helpers/spins { measure_spins }

// The profile's y axis for a tangent, before any twist.
fn nearest_to(up: Vec3, tangent: Vec3) -> Vec3 {
  (up - tangent * up.dot(tangent)).normalize() else panic("up isn't along the path")
}

test "a frame is at its point, and looks halfway around the bend there" (seed: u32, ends: Ends) {
  var rng = random.new(seed)
  for _ in 0..tubes_per_seed {
    job = random_job(edit rng, ends)
    (frames, segments) = (job.run().frames, job.segments())
    for at, point in job.path {
      index = job.path.find(point) else panic("the point is in the path")
      var heading = Vec3.zero()
      for (near, far) in segments {
        if index == near.index or index == far.index { heading += job.direction(near, far) }
      }

      expect frames[at] == frames[index] and frames[at].origin == point
      expect is_orthonormal(frames[at])
        and is_close(frames[at].tangent, heading.normalize_or_zero())
    }
  }
}

test "outside a loop, a frame spins just as far as it's asked to" (seed: u32) {
  var rng = random.new(seed)
  ends: Ends = each(:capped, :open)
  for _ in 0..tubes_per_seed {
    job = random_job(edit rng, ends)
    expect measure_spins(job, job.run()).all(spin => spin.extra.abs() < 1e-9)
  }
}

test "the first frame is turned toward up about its own tangent, and then twisted" (
  seed: u32,
  ends: Ends,
) {
  var rng = random.new(seed)
  for _ in 0..tubes_per_seed {
    var job = random_job(edit rng, ends)
    job.options.up = vec3(rng.normal(), rng.normal(), rng.normal())
    (first, angle) = (job.run().frames[0], job.options.twists[0])
    untwisted = first.normal * angle.sin() + first.binormal * angle.cos()
    expect is_close(untwisted, nearest_to(job.options.up, first.tangent))
  }
}

test "a horizontal path stays upright through repeats and reversals" (
  points: [GridPoint],
  ends: Ends,
) {
  path =
    path_of([(0, 0, 0), (3, 0, 1), (1, 0, 3)]) + grid_path(points.map(((x, _, z)) => (x, 0, z)))
  frames = sweep(path, square(0.2), Options { ends }).frames
  expect frames.all(frame => is_close(frame.binormal, point(0, 1, 0)))
}

test "a loop that climbs into its first point is turned toward up about the bend there" {
  path = path_of([(0, 0, 0), (5, 0, 0), (0, -4, -3)])
  first = sweep(path, square(0.2), Options { ends: :looped }).frames[0]
  expect is_close(first.tangent, vec3(5.0, 4.0, 3.0).normalize_or_zero())
  expect is_close(first.normal, vec3(0.6, 0.0, -1.0).normalize_or_zero())
}

test "a loop that goes straight back at its first point stays upright" {
  path = path_of([(0, 0, 0), (3, 0, 0), (5, 0, 2), (7, 0, 0)])
  frames = sweep(path, square(0.2), Options { ends: :looped }).frames
  expect frames.all(frame => is_orthonormal(frame) and is_close(frame.binormal, point(0, 1, 0)))
}

test "up still counts when it's very nearly along the path" {
  lean = each(point(1, 0, 0), point(0, -1, 0))
  options = Options { up: point(0, 0, 1) + lean * 1e-8 }
  expect is_close(
    sweep(path_of([(0, 0, 0), (0, 0, 1)]), square(0.2), options).frames[0].binormal,
    lean,
  )
}

test "after a repeat, each point still gets its own twist, and the repeat's is ignored" {
  path = path_of([(0, 0, 0), (0, 0, 0), (0, 0, 0), (0, 0, 1), (0, 0, 1), (0, 0, 2)])
  frames = sweep(path, square(0.2), Options { twists: [0.1, 0.2, 0.3, 0.4, 0.5, 0.6] }).frames
  for at, angle in [0.1, 0.1, 0.1, 0.4, 0.4, 0.6] {
    expect is_close(frames[at].normal, vec3(angle.cos(), angle.sin(), 0.0))
  }
}

test "adding one angle to every twist changes no spin between frames" (seed: u32, ends: Ends) {
  var rng = random.new(seed)
  for _ in 0..tubes_per_seed {
    // The twists keep only what the large angle can carry, so that both jobs ask for the same.
    angle = 1.0.ldexp(rng.between(0, 70)) * if rng.chance(0.5) { 1.0 } else { -1.0 }
    var shifted = random_job(edit rng, ends)
    shifted.options.twists = shifted.options.twists.map(twist => twist + angle)
    var plain = copy shifted
    plain.options.twists = shifted.options.twists.map(twist => twist - angle)

    expected = measure_spins(plain, plain.run())
    for at, spin in measure_spins(plain, shifted.run()) {
      expect spin.extra.is_near(expected[at].extra, 1e-9)
    }
  }
}
