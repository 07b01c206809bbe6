// Checks the rules on random tubes, by measuring the mesh and not by repeating the package's sums.
import math { pi }
import random
import tubes { Ends, Pinch, PinchReason, Tube }
import ../src/shapes { is_close, turn_with, unpaired_edges }
import ./helpers/jobs { Job, Ring, between, random_job, tubes_per_seed }
import ./helpers/measure { facing, height_above, is_collapsed, lies_back_to_back, volume }
import ./helpers/spins { measure_spins }

// Whether the rings at the two ends of a segment reach through each other's planes, or an edge
// between them runs backward.
fn folds(job: Job, tube: Tube, start: Ring, end: Ring) -> Bool {
  (near, far) = (job.positions(tube, start), job.positions(tube, end))
  for side in 0..near.size {
    if height_above(tube.frames[start.index], far[side]) <= 0.0 { return true }
    if height_above(tube.frames[end.index], near[side]) >= 0.0 { return true }
    if (far[side] - near[side]).dot(job.direction(start, end)) <= 0.0 { return true }
  }

  false
}

// Returns the path indexes at the two ends of each segment that folds.
fn list_folds(job: Job, tube: Tube) -> List<(Int, Int)> {
  folded = job.segments().filter(((start, end)) => folds(job, tube, start, end))
  folded.map(((start, end)) => (start.index, end.index))
}

test "every fold is reported, and every tight bend is beside a fold" (seed: u32, ends: Ends) {
  var rng = random.new(seed)
  for _ in 0..tubes_per_seed {
    var job = random_job(edit rng, ends)
    job.options.miter_limit = 1e6
    tube = job.run()
    tight = tube.pinches.filter(pinch => pinch.reason is :too_tight).map(pinch => pinch.index)
    folded = list_folds(job, tube)
    expect folded.all(((start, end)) => tight.has(start) or tight.has(end))
    expect tight.all(index => folded.any(((start, end)) => index == start or index == end))
  }
}

test "with the usual miter limit, every fold is still reported" (seed: u32, ends: Ends) {
  var rng = random.new(seed)
  for _ in 0..tubes_per_seed {
    job = random_job(edit rng, ends)
    tube = job.run()
    for (start, end) in list_folds(job, tube) {
      expect tube.pinches.any(pinch => {
        (pinch.index == start or pinch.index == end) and pinch.reason is :too_tight | :too_sharp
      })
    }
  }
}

// Returns the reasons other than a fold or a crossing that a point should be reported for.
fn other_reasons(job: Job, tube: Tube, index: Int) -> List<PinchReason> {
  segments = job.segments().filter(((near, far)) => near.index == index or far.index == index)
  var reasons = List<PinchReason>()
  if segments is [(a, b), (c, d)] {
    turn = job.direction(a, b).dot(job.direction(c, d)).clamp(-1.0, 1.0).acos()
    if 1.0 / (turn / 2.0).cos() > job.options.miter_limit { reasons.push(:too_sharp) }
  }

  if measure_spins(job, tube).first_where(spin => spin.index == index) is some(spin) {
    if (spin.asked + spin.extra).abs() > pi / 2.0 * 1.000001 { reasons.push(:over_twisted) }
  }

  has_zero_scale = job.rings().any(ring => ring.index == index and ring.scale == 0.0)
  if has_zero_scale and segments.size == 2 { reasons.push(:no_width) }
  if not segments.is_empty() and lies_back_to_back(tube.mesh, tube.frames[index]) {
    reasons.push(:folded_step)
  }

  reasons
}

test "each point has just the reports that it should, in the path's order" (seed: u32, ends: Ends) {
  var rng = random.new(seed)
  for _ in 0..tubes_per_seed {
    var job = random_job(edit rng, ends)
    job.options.miter_limit = between(edit rng, 1.1, 5.0)
    tube = job.run()
    var expected = List<Pinch>()
    for index in 0..job.path.size {
      expected += other_reasons(job, tube, index).map(reason => Pinch { index, reason })
    }

    expect tube.pinches.filter(pinch => pinch.reason is not :too_tight | :faces_cross) == expected
    expect tube.pinches.map(pinch => pinch.index).is_sorted()
  }
}

test "seen along a segment, a ring is the profile in its frame unless it's reported" (
  seed: u32,
  ends: Ends,
) {
  var rng = random.new(seed)
  for _ in 0..tubes_per_seed {
    job = random_job(edit rng, ends)
    tube = job.run()
    for (start, end) in job.segments() {
      direction = job.direction(start, end)
      for ring in [start, end] {
        if tube.pinches.has(Pinch { index: ring.index, reason: :too_sharp }) { continue }
        frame = tube.frames[ring.index]
        for side, position in job.positions(tube, ring) {
          expected = job.profile.corners[side].length() * ring.scale
          expect (position - job.path[ring.index]).cross(direction).length().is_near(expected, 1e-9)

          (corner, offset) = (job.profile.corners[side] * ring.scale, position - frame.origin)
          unbent = frame.normal * corner.x + frame.binormal * corner.y
          seen = offset - direction * offset.dot(direction)
          expect is_close(seen, turn_with(unbent, frame.tangent, direction))
          expect height_above(frame, position).abs() < 1e-9
        }
      }
    }
  }
}

test "a tube with no pinches is a solid whose normals face outward" (seed: u32) {
  var rng = random.new(seed)
  ends: Ends = each(:capped, :looped)
  for _ in 0..tubes_per_seed {
    tube = random_job(edit rng, ends).run()
    mesh = tube.mesh
    expect unpaired_edges(mesh.triangles).is_empty()
    if not tube.pinches.is_empty() { continue }

    expect volume(mesh) > 0.0
    for at, triangle in mesh.triangles {
      if is_collapsed(mesh, triangle) { continue }
      expect mesh.triangle_normals[at].all(
        index => mesh.normals[index].dot(facing(mesh, triangle)) > 0.0
      )
    }
  }
}

test "a normal is only used at the position that it was worked out for" (seed: u32) {
  var rng = random.new(seed)
  ends: Ends = each(:open, :looped)  // A cap has one normal for all of its corners.
  for _ in 0..tubes_per_seed {
    mesh = random_job(edit rng, ends).run().mesh
    var position_of = Map<u32, u32>()
    for at, triangle in mesh.triangles {
      for corner, position in triangle {
        expect position_of.get_or_insert(mesh.triangle_normals[at][corner], position) == position
      }
    }
  }
}

test "a repeat that's off by float error gives the same tube as an exact one" (
  seed: u32,
  ends: Ends,
) {
  var rng = random.new(seed)
  for _ in 0..tubes_per_seed {
    exact = random_job(edit rng, ends)
    var inexact = copy exact
    for at, point in exact.path {
      if exact.path[..at].has(point) { inexact.path[at] = point * (1.0 + 1e-14) }
    }

    expect inexact.run() == exact.run()
  }
}

test "scales that are off by float error give the same pinches and rings as exact ones" (
  seed: u32,
  ends: Ends,
) {
  var rng = random.new(seed)
  for _ in 0..tubes_per_seed {
    exact = random_job(edit rng, ends)
    var inexact = copy exact
    error = (exact.options.scales.max() else 0.0) * 1e-13
    for edit scale in inexact.options.scales { scale += error * rng.float() }

    (tube, expected) = (inexact.run(), exact.run())
    expect tube.pinches == expected.pinches
    expect tube.mesh.positions.size == expected.mesh.positions.size
    for at, position in tube.mesh.positions {
      expect is_close(position, expected.mesh.positions[at])
    }
  }
}

// The tests above would say little if the tubes stopped having these.
test "the random tubes include each common pinch, and steps and tips with none" {
  var rng = random.new(1)
  jobs = List.filled_by(500, _ => random_job(edit rng, :capped))
  reasons = jobs.flat_map(job => job.run().pinches.map(pinch => pinch.reason))
  expect PinchReason.all.all(
    reason => reason is :faces_cross | :radius_cut | :upside_down | :rolled_over
      or reasons.has(reason)
  )

  sound = jobs.filter(job => job.run().pinches.is_empty())
  expect sound.size >= 100
  expect sound.any(job => job.rings().size > job.segments().size + 1)
  expect sound.any(job => job.options.scales.has(0.0))
}
