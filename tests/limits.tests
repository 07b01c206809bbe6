// Checks angles that are exactly at a limit, where float error mustn't decide the answer.
import math { pi, tau }
import random
import tubes { Ends, Options, Profile, Vec3, sweep }
import vectors { vec2, vec3 }
import ../src/shapes { flat_ring, heading, is_about, is_close, path_of, point, rotate, sample }
import ./helpers/examples { leveled, pinches_at }
import ./helpers/jobs { between, pick, tubes_per_seed }

// A ramp with a landing that runs back over it.
fn ramp(pitch: F64, length: F64) -> List<Vec3> {
  (run, rise) = (length * pitch.cos(), length * pitch.sin())
  [point(0, 0, 0), point(1, 0, 0), vec3(1.0 + run, rise, 0.0), vec3(run - 1.0, rise, 0.0)]
}

test "a ramp of 70 degrees isn't steep, whatever its length" {
  tube = leveled(ramp(70.0.to_radians() + each(0.0, 9e-7), F64(each(1..=5))))
  expect tube.pinches == pinches_at([1], :over_twisted)
  expect is_close(tube.frames[3].binormal, point(0, 1, 0))
}

test "a ramp that's over 1e-6 radians past that is" {
  expect leveled(ramp(70.0.to_radians() + 1.1e-6, 1.0)).pinches == pinches_at([2, 3], :upside_down)
}

test "a straight stretch of 70 degrees after a post doesn't flip" {
  pitch = each(70.0, 69.99).to_radians()
  flight =
    List.filled_by(4, at => vec3(0.25 - F64(at) * pitch.cos(), 2.0 + F64(at) * pitch.sin(), 0.0))
  tube = leveled(path_of([(0, 0, -3), (0, 0, 0), (0, 1, 0)]) + flight)
  expect tube.pinches == pinches_at([2], :over_twisted)
  expect tube.frames[3..].all(frame => is_close(frame.normal, point(0, 0, 1)))
}

test "nor does one that starts just steep, and ends just short of that" {
  var path = path_of([(0, 0, -3), (0, 0, 0), (0, 1, 0)]) + [vec3(0.25, 2.0, 0.0)]
  for past in [1.01e-6, 1.01e-6, 0.99e-6] {
    path.push(path[path.size - 1] + heading(pi, 70.0.to_radians() + past))
  }

  frames = leveled(path).frames
  expect frames[3..].all(frame => is_close(frame.normal, frames[3].normal))
}

test "a turn of 160 degrees at a post doesn't go over the top, whichever way the rail heads" {
  bearing = F64(each(0..36)) * tau / 36.0
  landing = point(0, 1, 0) + heading(bearing + 160.0.to_radians(), 0.0)
  tube = leveled([-heading(bearing, 0.0), point(0, 0, 0), point(0, 1, 0), landing])
  expect tube.pinches == pinches_at([1], :over_twisted)
}

// The same shape in another place, where its float error is different.
data Placing { turn: F64, scale: F64, shift: Vec3 }

fn random_placing(edit rng: random.Rng) -> Placing {
  shift = vec3(rng.normal(), rng.normal(), rng.normal()) * 10.0.powi(rng.between(0, 5))
  Placing { turn: tau * rng.float(), scale: between(edit rng, 1.0, 5.0), shift }
}

fn Placing.turned(self, vector: Vec3) -> Vec3 { rotate(vector, point(0, 1, 0), @turn) }

fn Placing.of(self, path: [Vec3]) -> List<Vec3> {
  path.map(point => @turned(point) * @scale + @shift)
}

test "a rail whose angles are at the limits for leveling is the same wherever it's put" (
  seed: u32,
) {
  var rng = random.new(seed)
  for _ in 0..tubes_per_seed {
    var path = path_of([(-10, 0, 0), (0, 0, 0)]), bearing = 0.0
    for _ in 0..rng.between(2, 6) {
      bearing += pick(edit rng, [0.0, 0.0, 90.0, 160.0, -160.0, 180.0]).to_radians()
      pitch = pick(edit rng, [0.0, 70.0.to_radians(), pi / 2.0 - 0.02, pi / 2.0])
      path.push(path[path.size - 1] + heading(bearing, pitch) * 10.0)
    }

    placing = random_placing(edit rng)
    (expected, tube) = (leveled(path), leveled(placing.of(path)))
    expect tube.pinches == expected.pinches
    for at, frame in expected.frames {
      expect is_about(tube.frames[at].normal, placing.turned(frame.normal))
    }
  }
}

test "a straight stretch never flips the frame, whatever its pitch" (seed: u32, ends: Ends) {
  var rng = random.new(seed)
  for _ in 0..tubes_per_seed {
    // It follows a post that leans one way and then the other, and so has gone over the top.
    var path = path_of([(0, 0, -3), (0, 0, 0), (0, 1, 0)])
    bearing = tau * rng.float()
    path.push(path[2] + heading(bearing + pi, between(edit rng, 1.1, 1.6)))

    // Where the allowance ends, float error decides which segments are past it.
    limit = pick(edit rng, [70.0.to_radians(), pi / 2.0 - 0.02, rng.float() * pi / 2.0])
    direction = heading(bearing, limit + pick(edit rng, [0.0, 1e-6]))
    for at in 1..=6 { path.push(path[3] + direction * F64(at)) }

    frames = leveled(random_placing(edit rng).of(path), Options { ends }).frames
    for at in 4..8 { expect frames[at].normal.dot(frames[at + 1].normal) > -1e-6 }
  }
}

fn profile_of(ring: [Vec3]) -> Profile {
  Profile.polygon(ring.map(point => vec2(point.x, point.z)))
}

test "bends and corners of 30 degrees are only edges if the crease angle is less" {
  (degrees, ring_normals, bar_normals) = each((30.0, 192, 26), (29.9, 384, 50))
  options = Options { crease_angle: degrees.to_radians() }
  ring = sweep(flat_ring(1.0, 12), Profile.circle(0.05), Options { ..options, ends: :looped })
  bar = sweep(path_of([(0, 0, 0), (0, 0, 1)]), profile_of(flat_ring(1.0, 12)), options)
  expect (ring.mesh.normals.size, bar.mesh.normals.size) == (ring_normals, bar_normals)
  expect ring.pinches.is_empty() and bar.pinches.is_empty()
}

test "equal bends and corners are edges just when they're past the crease angle" (seed: u32) {
  var rng = random.new(seed)
  (past, copies) = each((0.0, 1), (9e-7, 1), (1.1e-6, 2))
  count = rng.between(3, 40)
  ring = random_placing(edit rng).of(flat_ring(1.0, count))
  crease_angle = tau / F64(count) - past
  hoop = sweep(ring, Profile.circle(0.05), Options { ends: :looped, crease_angle })
  expect hoop.mesh.normals.size == 16 * count * copies

  path = path_of([(0, 0, 0), (0, 0, 1)])
  bar = sweep(path, profile_of(ring), Options { ends: :open, crease_angle })
  expect bar.mesh.normals.size == 2 * count * copies
}

test "what's straight is smooth at a crease angle of 0, and so is a half turn at pi" (seed: u32) {
  var rng = random.new(seed)
  placing = random_placing(edit rng)
  line = placing.of(List.filled_by(6, at => point(3, 1, 2) * F64(at)))

  // This triangle has a fourth point, along one of its sides.
  profile = profile_of(
    path_of([(-1, 0, -1), (0, 0, -1), (2, 0, -1), (0, 0, 1)]).map(point => placing.turned(point))
  )
  expect sweep(line, profile, Options { ends: :open, crease_angle: 0.0 }).mesh.normals.size == 6 * 7

  // The third ring is the rim of a fin. As an edge, it would have normals along the path.
  options = Options { ends: :open, scales: [1.0, 1.0, 2.0, 1.0, 1.0], crease_angle: pi }
  fin = sweep([0, 1, 1, 1, 2].map(at => point(0, 0, at)), profile, options).mesh
  expect fin.normals[8..12].all(normal => normal.z.abs() < 1e-9)
}

test "equal bends are too sharp just when they're past the miter limit" (seed: u32) {
  var rng = random.new(seed)
  count = rng.between(3, 12)
  ring = random_placing(edit rng).of(flat_ring(1.0, count))
  (past, reports) = each((0.0, 0), (2e-6, count))
  miter_limit = 1.0 / ((tau / F64(count) - past) / 2.0).cos()
  tube = sweep(ring, Profile.circle(0.05), Options { ends: :looped, miter_limit })
  expect tube.pinches == pinches_at(List.filled_by(reports, at => at), :too_sharp)
}

test "a triangle that's just at its miter limit isn't reported, even far from the origin" {
  shift = point(1, 0, 1) * each(1e5, 1e6)
  ring = sample(3, angle => shift + heading(angle + 0.3, 0.0))
  expect sweep(ring, Profile.circle(0.05), Options { ends: :looped, miter_limit: 2.0 }).pinches
    .is_empty()
}

test "a hairpin that's barely past the miter limit is reported, since it loses real thickness" {
  path = path_of([(0, 0, -1_000_000), (0, 0, 0), (10, 0, -1_000_000)])
  (miter_limit, reported) = each((2e5, false), (1.99e5, true))
  tube = sweep(path, Profile.circle(0.05), Options { miter_limit })
  expect tube.pinches == pinches_at(List.filled(Int(reported), 1), :too_sharp)
}
