// Random input for `sweep`, and a plain model of the rings and segments that it asks for.
import math { tau }
import random
import tubes { Ends, Options, Profile, Triangle, Tube, Vec2, Vec3, sweep }
import vectors { vec2, vec3 }

pub const tubes_per_seed = 20

// There's a scale and a twist for each point, and repeats are exact.
pub data Job { path: List<Vec3>, profile: Profile, options: Options }

pub fn Job.run(self) -> Tube { sweep(@path, @profile, @options) }

// Returns the same job in other units.
pub fn Job.resized(self, factor: F64) -> Job {
  Job {
    path: @path.map(point => point * factor),
    profile: Profile.polygon(@profile.corners.map(corner => corner * factor)),
    options: Options { ..@options, bend_radii: @options.bend_radii.map(radius => radius * factor) },
  }
}

pub fn between(edit rng: random.Rng, low: F64, high: F64) -> F64 {
  low + rng.float() * (high - low)
}

pub fn pick(edit rng: random.Rng, numbers: [F64]) -> F64 { numbers[rng.below(numbers.size)] }

// Half of the jobs are plain. The others can have straight stretches, repeats, steps, tips and
// twists of a turn or more.
pub fn random_job(edit rng: random.Rng, ends: Ends) -> Job {
  odd_share = if rng.chance(0.5) { 0.0 } else { 0.25 }
  path = random_path(edit rng, ends, odd_share)
  var scales = List<F64>()
  for at, point in path {
    is_plain_repeat = at > 0 and point == path[at - 1] and rng.chance(0.3)
    scale = if rng.chance(odd_share / 2.0) { 0.0 } else { between(edit rng, 0.3, 2.0) }
    scales.push(if is_plain_repeat { scales[at - 1] } else { scale })
  }

  if path.last() == path[0] and rng.chance(0.5) { scales[path.size - 1] = scales[0] }
  twists =
    path.map(_ => between(edit rng, -0.7, 0.7) * if rng.chance(odd_share) { 9.0 } else { 1.0 })
  Job { path, profile: random_profile(edit rng), options: Options { ends, scales, twists } }
}

// Its radii go from too tight for the profile to too large for the path.
pub fn rounded_job(edit rng: random.Rng, ends: Ends) -> Job {
  var job = random_job(edit rng, ends)
  count = if rng.chance(0.3) { 1 } else { job.path.size }
  job.options.bend_radii = List.filled_by(count, _ => {
    if rng.chance(0.15) { 0.0 } else { between(edit rng, -3.0, 3.0).exp() }
  })

  job.options.arc_step = between(edit rng, -2.0, 1.1).exp()
  job.options.miter_limit = if rng.chance(0.8) { 4.0 } else { between(edit rng, 1.0, 1.2) }
  job
}

pub fn leveled_job(edit rng: random.Rng, ends: Ends) -> Job {
  var job = rounded_job(edit rng, ends)
  if rng.chance(0.3) { job.options.bend_radii = [0.0] }
  job.options.up = vec3(rng.normal(), rng.normal(), rng.normal())
  job.options.keep_level = true
  job
}

// This is a polygon that's been squashed and moved off center, sometimes past (0, 0).
fn random_profile(edit rng: random.Rng) -> Profile {
  size = vec2(between(edit rng, 0.05, 1.0), between(edit rng, 0.05, 1.0))
  offset = vec2(rng.normal(), rng.normal()) * 0.2
  Profile.polygon(random_outline(edit rng).map(corner => corner * size + offset))
}

// Returns a convex outline with its corners on the unit circle. It can be regular or uneven, and
// can have points along its sides.
pub fn random_outline(edit rng: random.Rng) -> List<Vec2> {
  count = rng.between(3, 8)
  unevenness = if rng.chance(0.5) { 0.0 } else { 0.95 }
  corners = List.filled_by(count, at => {
    angle = tau * (F64(at) + unevenness * rng.float()) / F64(count)
    vec2(angle.cos(), angle.sin())
  })

  split_share = if rng.chance(0.7) { 0.0 } else { 0.5 }
  var outline = List<Vec2>()
  for at, corner in corners {
    outline.push(corner)
    if rng.chance(split_share) {
      outline.push(corner.mix(corners[(at + 1) % count], between(edit rng, 0.1, 0.9)))
    }
  }

  outline
}

fn random_path(edit rng: random.Rng, ends: Ends, odd_share: F64) -> List<Vec3> {
  spread = between(edit rng, 0.5, 6.0)
  var path = List<Vec3>()
  for _ in 0..rng.between(3, 6) {
    point = vec3(rng.normal(), rng.normal(), rng.normal()) * spread
    if path.last() is some(last) and rng.chance(odd_share) {
      path.push(last.mix(point, between(edit rng, 0.1, 0.9)))
    }

    path.push(point)
    while rng.chance(odd_share) { path.push(point) }
  }

  while ends is :looped and rng.chance(2.0 * odd_share) { path.push(path[0]) }
  path
}

// `number` is the ring's place in the mesh, and `index` is where its point first comes in the path.
pub data Ring { number: Int, index: Int, scale: F64 }

// There's a new ring wherever the point or the scale changes.
pub fn Job.rings(self) -> List<Ring> {
  var rings = List<Ring>()
  for at, point in @path {
    index = @path.find(point) else panic("the point is in the path")
    ring = Ring { number: rings.size, index, scale: @options.scales[at] }
    if not (rings.last() is some(last) and is_alike(ring, last)) { rings.push(ring) }
  }

  if @options.ends is :looped and is_alike(rings[rings.size - 1], rings[0]) { _ = rings.pop() }
  rings
}

fn is_alike(a: Ring, b: Ring) -> Bool { a.index == b.index and a.scale == b.scale }

// Returns the rings at the two ends of each segment, in the path's order.
pub fn Job.segments(self) -> List<(Ring, Ring)> {
  rings = @rings()
  count = if @options.ends is :looped { rings.size } else { rings.size - 1 }
  List
    .filled_by(count, at => (rings[at], rings[(at + 1) % rings.size]))
    .filter(((near, far)) => near.index != far.index)
}

pub fn Job.positions(self, tube: Tube, ring: Ring) -> List<Vec3> {
  sides = @profile.corners.size
  copy tube.mesh.positions[ring.number * sides..(ring.number + 1) * sides]
}

// Returns the triangles that join two rings.
pub fn Job.band(self, tube: Tube, near: Ring, far: Ring) -> List<Triangle> {
  sides = @profile.corners.size
  tube.mesh.triangles.filter(triangle => {
    [near, far].all(ring => triangle.any(index => Int(index) / sides == ring.number))
  })
}

pub fn Job.direction(self, near: Ring, far: Ring) -> Vec3 {
  (@path[far.index] - @path[near.index]).normalize_or_zero()
}
