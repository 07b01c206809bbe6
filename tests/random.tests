// Checks the rules on random tubes, by measuring the mesh and not by repeating the package's sums.
import random
import tubes { Ends, Frame, Options, Profile, Tube, Vec3, sweep }
import vectors { vec2, vec3 }
import ../src/shapes { is_close, unpaired_edges }
import ./measure { facing, volume }

const tubes_per_seed = 20

data Job { path: List<Vec3>, profile: Profile, options: Options }

fn between(edit rng: random.Rng, low: F64, high: F64) -> F64 { low + rng.float() * (high - low) }

// The profile is a polygon that's been squashed and moved off center, and the path has no repeats.
fn random_job(edit rng: random.Rng, ends: Ends) -> Job {
  size = vec2(between(edit rng, 0.05, 1.0), between(edit rng, 0.05, 1.0))
  offset = vec2(rng.normal(), rng.normal()) * 0.2
  corners = Profile.circle(1.0, rng.between(3, 8)).corners.map(corner => corner * size + offset)
  spread = between(edit rng, 0.5, 6.0)
  path =
    List.filled_by(rng.between(3, 6), _ => vec3(rng.normal(), rng.normal(), rng.normal()) * spread)
  Job { path, profile: Profile.polygon(corners), options: Options { ends } }
}

fn with_scale_and_twist(edit rng: random.Rng, take job: Job) -> Job {
  scales = job.path.map(_ => between(edit rng, 0.3, 2.0))
  twists = job.path.map(_ => between(edit rng, -0.7, 0.7))
  Job { ..job, options: Options { ..job.options, scales, twists } }
}

fn Job.run(self) -> Tube { sweep(@path, @profile, @options) }

fn Job.segments(self) -> List<(Int, Int)> {
  count = if @options.ends is :looped { @path.size } else { @path.size - 1 }
  List.filled_by(count, at => (at, (at + 1) % @path.size))
}

fn Job.ring(self, tube: Tube, at: Int) -> List<Vec3> {
  sides = @profile.corners.size
  copy tube.mesh.positions[at * sides..(at + 1) * sides]
}

fn height_above(frame: Frame, position: Vec3) -> F64 {
  (position - frame.origin).dot(frame.tangent)
}

// Whether the rings at the two ends of a segment reach through each other's planes, or an edge
// between them runs backward.
fn Job.folds(self, tube: Tube, start: Int, end: Int) -> Bool {
  (near, far) = (@ring(tube, start), @ring(tube, end))
  for side in 0..near.size {
    if height_above(tube.frames[start], far[side]) <= 0.0 { return true }
    if height_above(tube.frames[end], near[side]) >= 0.0 { return true }
    if (far[side] - near[side]).dot(@path[end] - @path[start]) <= 0.0 { return true }
  }

  false
}

test "every fold is reported, and every tight bend is beside a fold" (seed: u32, ends: Ends) {
  var rng = random.new(seed)
  for _ in 0..tubes_per_seed {
    var job = with_scale_and_twist(edit rng, random_job(edit rng, ends))
    job.options.miter_limit = 1e6
    tube = job.run()
    tight = tube.pinches.filter(pinch => pinch.reason is :too_tight).map(pinch => pinch.index)
    folded = job.segments().filter(((start, end)) => job.folds(tube, start, end))
    expect folded.all(((start, end)) => tight.has(start) or tight.has(end))
    expect tight.all(index => folded.any(((start, end)) => index == start or index == end))
  }
}

test "with the usual miter limit, every fold is still reported" (seed: u32, ends: Ends) {
  var rng = random.new(seed)
  for _ in 0..tubes_per_seed {
    job = with_scale_and_twist(edit rng, random_job(edit rng, ends))
    tube = job.run()
    for (start, end) in job.segments().filter(((start, end)) => job.folds(tube, start, end)) {
      expect tube.pinches.any(pinch => pinch.index == start or pinch.index == end)
    }
  }
}

test "seen along a segment, a ring has the profile's size unless it's reported" (
  seed: u32,
  ends: Ends,
) {
  var rng = random.new(seed)
  for _ in 0..tubes_per_seed {
    job = with_scale_and_twist(edit rng, random_job(edit rng, ends))
    tube = job.run()
    for (start, end) in job.segments() {
      direction = (job.path[end] - job.path[start]).normalize_or_zero()
      for at in [start, end] {
        if tube.pinches.any(pinch => pinch.index == at and pinch.reason is :too_sharp) { continue }
        for side, position in job.ring(tube, at) {
          expected = job.profile.corners[side].length() * job.options.scales[at]
          expect (position - job.path[at]).cross(direction).length().is_near(expected, 1e-9)
        }
      }
    }
  }
}

test "a tube with no pinches is a solid whose normals face outward" (seed: u32) {
  var rng = random.new(seed)
  ends: Ends = each(:capped, :looped)
  for _ in 0..tubes_per_seed {
    tube = with_scale_and_twist(edit rng, random_job(edit rng, ends)).run()
    mesh = tube.mesh
    expect unpaired_edges(mesh.triangles).is_empty()
    if not tube.pinches.is_empty() { continue }

    expect volume(mesh) > 0.0
    for at, triangle in mesh.triangles {
      expect mesh.triangle_normals[at].all(
        index => mesh.normals[index].dot(facing(mesh, triangle)) > 0.0
      )
    }
  }
}

test "a tube's shape doesn't depend on its units" (seed: u32, ends: Ends) {
  var rng = random.new(seed)
  job = with_scale_and_twist(edit rng, random_job(edit rng, ends))
  factor = 1.0.ldexp(each(-900, 300))
  profile = Profile.polygon(job.profile.corners.map(corner => corner * factor))
  (plain, scaled) = (job.run(), sweep(job.path.map(point => point * factor), profile, job.options))
  expect scaled.pinches == plain.pinches
  for at, position in plain.mesh.positions {
    expect is_close(scaled.mesh.positions[at] / factor, position)
  }

  for at, normal in plain.mesh.normals { expect is_close(scaled.mesh.normals[at], normal) }
}

test "the most extreme numbers give a finite mesh" (seed: u32, ends: Ends) {
  var rng = random.new(seed)
  extremes = [0.0, 5e-324, 1e-200, 1.0, 1e88, 1e100]
  for _ in 0..tubes_per_seed {
    numbers =
      List.filled_by(26, _ => extremes[rng.below(6)] * if rng.chance(0.5) { 1.0 } else { -1.0 })
    path = List.filled_by(5, at => vec3(numbers[at], numbers[5 + at], numbers[10 + at]))
    options = Options {
      ends,
      scales: numbers[15..20].map(number => number.abs()),
      twists: copy numbers[20..25],
      miter_limit: max(numbers[25], 1.0),
    }

    profile = Profile.circle(extremes[2 + rng.below(4)], 5)
    tube = sweep(path, profile, options) catch :too_few_points(_) { continue }
    expect tube.mesh.positions.all(position => position.is_finite())
    expect tube.mesh.normals.all(normal => normal.length().is_near(1.0, 1e-9))
    expect tube.frames.all(frame => is_close(frame.normal.cross(frame.binormal), frame.tangent))
  }
}
