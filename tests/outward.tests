// Checks that each face has the tube behind it and open air in front, unless something is reported.
import math { tau }
import random
import tubes { Ends, Options, Pinch, Profile, Vec3, sweep }
import vectors { vec2, vec3 }
import ../src/shapes { path_of }
import ./helpers/jobs { Job, between, random_job, random_outline, tubes_per_seed }
import ./helpers/measure { crosses_itself, faces_outward, is_collapsed }
import ./helpers/segments { check_segments }

test "a segment faces outward, or else is reported" (seed: u32, ends: Ends) {
  var rng = random.new(seed)
  for _ in 0..tubes_per_seed { _ = check_segments(random_job(edit rng, ends)) }
}

// Faces cross in only about 1 in 5,000 of those tubes. They do so more often in a ribbon that
// twists hard, tapers steeply, and is as large as its bends allow.
fn strained_job(edit rng: random.Rng) -> Job {
  var job = random_job(edit rng, :capped)
  job.options.twists = job.path.map(_ => between(edit rng, -0.9, 0.9))
  job.options.scales = job.options.scales.map(scale => scale * scale * 2000.0)
  job.profile = Profile.polygon(job.profile.corners.map(corner => corner * vec2(0.01, 0.002)))
  while job.run().pinches.any(pinch => pinch.reason is :too_tight) {
    job.options.scales = job.options.scales.map(scale => scale * 0.8)
  }

  job
}

test "crossings are reported in tubes that invite them" {
  var rng = random.new(1), count = 0
  for _ in 0..4000 { count += check_segments(strained_job(edit rng)) }
  expect count >= 20
}

// The path has a bend and then a short segment, which is twisted. That's made as short as it can be
// without the bend's being too tight, and then longer by the share `slack`.
fn snug_job(profile: Profile, start: Vec3, options: Options, slack: F64) -> Job {
  var job = Job { path: [start * 1e3, Vec3.zero(), vec3(0.0, 0.0, 1.0)], profile, options }
  var short = 1.0, long = 1e3
  for _ in 0..24 {
    length = (short * long).sqrt()
    job.path[2].z = length
    is_tight = job.run().pinches.any(pinch => pinch.reason is :too_tight)
    if is_tight { short = length } else { long = length }
  }

  job.path[2].z = long * (1.0 + slack)
  job
}

test "crossings are reported for flat profiles of any outline, in a hard twist" {
  var rng = random.new(1), count = 0
  for _ in 0..2000 {
    (size, offset) = (vec2(10.0, between(edit rng, 0.1, 3.0)), vec2(rng.normal(), rng.normal()))
    profile = Profile.polygon(random_outline(edit rng).map(corner => corner * size + offset * 10.0))
    angle = between(edit rng, 0.0, tau)
    options = Options {
      scales: [1.0, 1.0, between(edit rng, 0.3, 3.0)],
      twists: [angle, angle, angle + between(edit rng, 1.0, 1.57)],
    }

    start = vec3(1.0, 0.0, between(edit rng, -1.0, 1.0))
    count += check_segments(snug_job(profile, start, options, between(edit rng, 0.0, 0.1)))
  }

  expect count >= 100
}

// A slight twist only crosses faces where it takes a short side past the very inside of the bend.
test "crossings are reported for a twist of any size" {
  var rng = random.new(1), count = 0
  twist = each(0.01, 0.1, 1.0)
  for _ in 0..200 {
    gap = twist * between(edit rng, 0.05, 0.5)
    angles = [-gap, gap, between(edit rng, 0.6, 3.0), between(edit rng, 3.3, 5.6)]
    profile = Profile.polygon(angles.map(angle => vec2(angle.cos(), angle.sin()) * 100.0))
    first = -twist * rng.float()
    options = Options { scales: [1.0, 1.0, 1.0], twists: [first, first, first + twist] }
    count += check_segments(snug_job(profile, vec3(1.0, 0.0, 0.0), options, twist * twist / 100.0))
  }

  expect count >= 5
}

test "a ribbon that twists out of a bend is reported by its path index, at any size" {
  size = 1.0.ldexp(each(-900, 0, 300))
  path = path_of([(3, 9, -9), (3, 9, -9), (0, 0, 0), (0, 0, 2)]).map(point => point * size)
  outline = [vec2(0.0, 0.0), vec2(4.0, 0.0), vec2(4.0, 0.1), vec2(0.0, 0.1)]
  ribbon = Profile.polygon(outline.map(corner => corner * size))
  expect sweep(path, ribbon, Options { twists: [0.0, 0.0, 0.0, 0.5] }).pinches.is_empty()

  tube = sweep(path, ribbon, Options { twists: [0.0, 0.0, 0.0, 1.5] })
  expect tube.pinches == [Pinch { index: 2, reason: :faces_cross }]
  expect "{tube.pinches[0]}" == "the twist after point 2 makes the tube's faces cross beside a bend"
}

test "a crossing is reported when the faces aren't neighbors" {
  outline = [(2.0, -1.0), (3.0, -1.0), (5.0, -1.0), (5.0, -0.5), (4.0, -0.5), (2.0, -0.5)]
  bar = Profile.polygon(outline.map(((x, y)) => vec2(x, y)))
  options = Options { twists: [0.0, 0.0, 1.5], scales: [1.0, 1.0, 3.0] }
  tube = sweep(path_of([(10, -20, -10), (0, 0, 0), (0, 0, 3)]), bar, options)
  expect crosses_itself(tube.mesh, tube.mesh.triangles)
  expect tube.pinches == [Pinch { index: 1, reason: :faces_cross }]
}

test "a crossing is reported when the twist is slight" {
  outline = [(100.0, -0.2), (100.0, 0.2), (99.0, 8.0), (98.0, -9.0), (98.0, -17.0)]
  fin = Profile.polygon(outline.map(((x, y)) => vec2(x, y)))
  options = Options { twists: [0.009, -0.007, -0.007] }
  tube = sweep(path_of([(0, 0, -100), (0, 0, 0), (200, 0, 0)]), fin, options)
  expect crosses_itself(tube.mesh, tube.mesh.triangles)
  expect tube.pinches == [Pinch { index: 0, reason: :faces_cross }]
}

test "a crossing is reported when the bend is far from too tight" {
  path = [vec3(5.0, 0.0, 0.0), vec3(0.0, 0.0, 0.0), vec3(0.0, 0.0, 0.63)]
  tube = sweep(path, Profile.rectangle(1.0, 0.05), Options { twists: [2.5, 2.5, 4.0] })
  expect crosses_itself(tube.mesh, tube.mesh.triangles)
  expect tube.pinches == [Pinch { index: 1, reason: :faces_cross }]
}

// A thin ribbon that makes nearly a quarter turn, across the inside of a bend, crosses itself in a
// longer segment than any other shape that's been found. Its miter could use up `share` of that.
test "crossings are reported however little of the segment the bend uses" {
  var rng = random.new(1), least = 1.0
  for _ in 0..1000 {
    (share, twist) = (between(edit rng, 0.4, 1.0), between(edit rng, 1.5, 1.57))
    first = between(edit rng, -0.9, -0.7)
    job = Job {
      path: [vec3(5.0, 0.0, 0.0), vec3(0.0, 0.0, 0.0), vec3(0.0, 0.0, 1.0 / share)],
      profile: Profile.rectangle(2.0, between(edit rng, 0.001, 0.1)),
      options: Options { scales: [1.0, 1.0, 1.0], twists: [first, first, first + twist] },
    }

    if check_segments(job) > 0 { least = min(least, share) }
  }

  expect least < 0.72
}

test "a crossing is reported when only the far ring shows that its faces come near" {
  outline = [(1.38, 0.01), (1.38, 0.04), (1.31, 0.11), (-0.1, 0.26), (-0.48, -0.15), (1.38, -0.02)]
  blade = Profile.polygon(outline.map(((x, y)) => vec2(x, y)))
  path = [vec3(0.0, -6.0, -6.0), vec3(0.0, 0.0, 0.0), vec3(0.0, 0.0, 2.04), vec3(-9.0, -6.0, 2.0)]
  tube = sweep(path, blade, Options { twists: [2.5, 2.5, 4.04, 4.04] })
  expect crosses_itself(tube.mesh, tube.mesh.triangles)
  expect tube.pinches == [Pinch { index: 1, reason: :faces_cross }]
}

// Comparing every pair of these faces would take minutes.
test "a segment with very many sides is searched in time" {
  flat = Profile.polygon(Profile.circle(1.0, 50_000).corners.map(corner => corner * vec2(1.0, 0.1)))
  path = path_of([(0, 0, -9), (0, 0, 0), (0, 1, 0)])
  expect sweep(path, flat, Options { twists: [0.0, 0.0, 0.3] }).pinches.is_empty()
}

test "on a straight path, the steps and caps face outward too" (seed: u32) {
  var rng = random.new(seed)
  for _ in 0..tubes_per_seed {
    var job = random_job(edit rng, :capped)
    job.path = job.path.map(point => vec3(0.3, -0.4, 0.5) * F64(job.path.find(point) else 0))
    tube = job.run()
    if not tube.pinches.is_empty() { continue }

    mesh = tube.mesh
    expect mesh.triangles.all(face => {
      is_collapsed(mesh, face) or faces_outward(mesh, mesh.triangles, face)
    })
  }
}
