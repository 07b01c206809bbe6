// Checks random tubes that are kept level.
import math { pi, tau }
import random
import tubes { Ends, Options, Profile, Vec3, sweep }
import vectors { vec3 }
import ../src/shapes { heading, path_of }
import ./helpers/examples { rail }
import ./helpers/jobs { Job, between, leveled_job, random_job, tubes_per_seed }
import ./helpers/segments { check_segments }
import ./models/tube { check_against_model }

test "a level tube is the one that working out each twist by hand would give" (
  seed: u32,
  ends: Ends,
) {
  var rng = random.new(seed)
  for _ in 0..tubes_per_seed { _ = check_against_model(leveled_job(edit rng, ends)) }
}

test "so is one that's nearly vertical along a segment, or at a point" (seed: u32, ends: Ends) {
  var rng = random.new(seed)
  for _ in 0..tubes_per_seed {
    var job = leveled_job(edit rng, ends)
    (near, far) = job.segments()[rng.below(job.segments().size)]
    along = if rng.chance(0.5) {
      job.direction(near, far)
    } else {
      job.run().frames[near.index].tangent
    }

    job.options.up = along + job.options.up * 0.01
    _ = check_against_model(job)
  }
}

fn rail_job(path: [Vec3]) -> Job {
  (scales, twists) = (path.map(_ => 1.0), path.map(_ => 0.0))
  options = Options { scales, twists, bend_radii: [0.0], keep_level: true }
  Job { path, profile: rail(), options }
}

test "so is one whose steep part ends where the path runs straight on" {
  // The post leans one way and then the other, and so has gone over the top.
  bearing = 0.5 * F64(each(0..12))
  var path = path_of([(0, 0, -3), (0, 0, 0), (0, 1, 0)])
  path.push(path[2] + heading(bearing + pi, 1.3))
  for past in [1.01e-6, 1.01e-6, 0.99e-6] {
    path.push(path[path.size - 1] + heading(bearing, 70.0.to_radians() + past))
  }

  _ = check_against_model(rail_job(path))
}

test "so is one that's only a post" {
  _ = check_against_model(rail_job(path_of([(0, 0, 0), (1, 100, 0), (1, 200, 1)])))
}

// The tests above would say little if the tubes stopped having these.
test "the random tubes include some that go over the top" {
  var rng = random.new(1)
  jobs = List.filled_by(1000, _ => leveled_job(edit rng, :capped))
  count = jobs.count(job => {
    tube = sweep(job.path, job.profile, Options { ..job.options, twists: [] })
    tube.frames.any(frame => frame.binormal.dot(job.options.up) < 0.0)
  })

  expect count >= 5
}

test "leveling moves no frame, and changes no radius or count" (seed: u32, ends: Ends) {
  var rng = random.new(seed)
  for _ in 0..tubes_per_seed {
    job = leveled_job(edit rng, ends)
    on = job.run()
    off = sweep(job.path, job.profile, Options { ..job.options, keep_level: false })
    expect on.frames.map(frame => (frame.origin, frame.tangent))
      == off.frames.map(frame => (frame.origin, frame.tangent))
    expect on.bend_radii == off.bend_radii
    expect on.mesh.positions.size == off.mesh.positions.size
    expect on.mesh.triangles.size == off.mesh.triangles.size
  }
}

// Each flight goes up or down at up to 69°, and may carry straight on or double back exactly.
fn random_stair(edit rng: random.Rng) -> List<Vec3> {
  var path: List<Vec3> = [Vec3.zero(), vec3(1.0, 0.0, 0.0)], heading = 0.0
  for _ in 0..rng.between(1, 8) {
    heading += tau * if rng.chance(0.5) { F64(rng.below(4)) / 4.0 } else { rng.float() }
    slope = between(edit rng, -69.0, 69.0).to_radians().tan()
    step = vec3(heading.cos(), slope, heading.sin()) * between(edit rng, 0.2, 3.0)
    path.push(path[path.size - 1] + step)
  }

  path
}

// Returns the profile's x and y axes at each ring, from a mesh of a 1 × 1 square. A miter limit of
// 1 keeps the rings from being stretched.
fn ring_axes(path: [Vec3], options: Options) -> List<(Vec3, Vec3)> {
  tube = sweep(path, Profile.rectangle(1.0, 1.0), Options { ..options, miter_limit: 1.0 })
  corners = tube.mesh.positions
  List.filled_by(corners.size / 4, ring => {
    (corners[4 * ring] - corners[4 * ring + 1], corners[4 * ring] - corners[4 * ring + 3])
  })
}

test "on any stair, every ring of the mesh is level and right way up" (seed: u32) {
  var rng = random.new(seed)
  for _ in 0..tubes_per_seed {
    radius = if rng.chance(0.5) { 0.0 } else { between(edit rng, 0.01, 1.0) }
    options = Options { keep_level: true, bend_radii: [radius] }
    for (x, y) in ring_axes(random_stair(edit rng), options) {
      expect x.y.abs() < 1e-9 and y.y > 0.0
    }
  }
}

test "a level segment faces outward, or else is reported" (seed: u32, ends: Ends) {
  var rng = random.new(seed)
  for _ in 0..tubes_per_seed {
    var job = random_job(edit rng, ends)
    job.options.keep_level = true
    _ = check_segments(job)
  }
}

// With no twist of the caller's, it's the leveling that makes these cross.
test "crossings are reported in level ribbons that are as large as their bends allow" {
  var rng = random.new(1), count = 0
  for _ in 0..1000 {
    var job = random_job(edit rng, :capped)
    job.profile = Profile.rectangle(20.0, 0.5)
    job.options = Options { scales: job.path.map(_ => 1.0), keep_level: true }
    while job.run().pinches.any(pinch => pinch.reason is :too_tight) {
      job.options.scales = job.options.scales.map(scale => scale * 0.8)
    }

    count += check_segments(job)
  }

  expect count >= 100
}
