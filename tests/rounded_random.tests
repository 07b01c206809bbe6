// Checks random tubes with rounded corners.
import math { pi }
import random
import tubes { Ends, Options, Pinch, PinchReason, Profile, Vec3 }
import ../src/shapes {
  GridPoint, grid_path, is_close, lies_between, path_of, point, unpaired_edges,
}
import ./helpers/jobs { Job, between, rounded_job, tubes_per_seed }
import ./models/arcs { asked_at, turn_at }
import ./models/tube { check_against_model }

test "a rounded tube is the one that rounding by hand would give" (seed: u32, ends: Ends) {
  var rng = random.new(seed)
  for _ in 0..tubes_per_seed { _ = check_against_model(rounded_job(edit rng, ends)) }
}

// The test above would say little if the tubes stopped having these.
test "the random tubes include each common pinch at a rounded corner, and tubes with none" {
  var rng = random.new(1)
  results = List.filled_by(500, _ => rounded_job(edit rng, :looped).run())
  reasons = results.flat_map(tube => {
    tube.pinches.filter(pinch => tube.bend_radii[pinch.index] > 0.0).map(pinch => pinch.reason)
  })

  expect PinchReason.all.all(
    reason => reason is :faces_cross | :upside_down | :rolled_over or reasons.has(reason)
  )
  expect results.count(tube => tube.pinches.is_empty()) >= 5
}

// Faces seldom cross, except in a ribbon that twists hard through an arc that's nearly too tight.
test "faces that cross in either half of an arc have the index of the frame before" {
  var rng = random.new(1), counts = [0, 0]
  for _ in 0..500 {
    (half, first) = (rng.below(2), between(edit rng, 0.0, pi))
    last = first + between(edit rng, 1.5, 2.3)
    options = Options {
      scales: [1.0, 1.0, 1.0],
      twists: [first, if half == 0 { last } else { first }, last],
      bend_radii: [1.0],
      arc_step: 1.0,
    }

    path = [point(-1, 0, 0), point(0, 0, 0), point(0, 0, 1)].map(point => point * 1.01)
    profile = Profile.rectangle(between(edit rng, 1.5, 2.5), 0.05)
    pinches = check_against_model(Job { path, profile, options }).pinches
    counts[half] += Int(pinches.has(Pinch { index: half, reason: :faces_cross }))
  }

  expect counts.all(count => count >= 20)
}

// Sweeps a square with no steps, and returns the middle of each ring.
fn center_line(job: Job) -> List<Vec3> {
  options = Options { ..job.options, scales: [] }
  mesh = Job { path: job.path, profile: Profile.rectangle(0.1, 0.1), options }.run().mesh
  List.filled_by(
    mesh.positions.size / 4,
    at => mesh.positions[4 * at].mix(mesh.positions[4 * at + 2], 0.5),
  )
}

test "rounding keeps a tube's ends, and part of each segment on its line" (seed: u32, ends: Ends) {
  var rng = random.new(seed)
  for _ in 0..tubes_per_seed {
    job = rounded_job(edit rng, ends)
    var line = center_line(job)
    if ends is :looped {
      line.push(line[0])
    } else {
      expect is_close(line[0], job.path[0])
      expect is_close(line[line.size - 1], job.path[job.path.size - 1])
    }

    // The segments come in order, and each is run along forward.
    var at = 0
    for (near, far) in job.segments() {
      (start, end) = (job.path[near.index], job.path[far.index])
      while not (lies_between(line[at], start, end) and lies_between(line[at + 1], line[at], end)) {
        at += 1
        expect at + 1 < line.size
      }

      at += 1
    }
  }
}

test "a corner's mesh has the radius that's listed, which is reported if it's less than was asked" (
  seed: u32,
  ends: Ends,
) {
  var rng = random.new(seed)
  for _ in 0..tubes_per_seed {
    job = rounded_job(edit rng, ends)
    (tube, line) = (job.run(), center_line(job))
    for index, radius in tube.bend_radii {
      (asked, turn) = (asked_at(job, index), turn_at(job, index))
      if turn == 0.0 { continue }
      expect radius <= asked
      expect radius >= asked * 0.999999 or tube.pinches.has(Pinch { index, reason: :radius_cut })

      // The bends of an arc are on a slightly larger circle, whose center is on the miter's plane.
      frame = tube.frames[index]
      if frame.origin == job.path[index] { continue }
      middle = line.find_where(center => is_close(center, frame.origin)) else panic("it has a ring")
      piece = line[middle + 1] - line[middle]
      slope = piece.cross(frame.tangent).length() / piece.dot(frame.tangent)
      expect (piece.length() / 2.0 / slope).is_near(radius, radius * 1e-6)
    }
  }
}

test "an arc that's tighter than a cable's own radius is reported" (seed: u32, ends: Ends) {
  var rng = random.new(seed)
  for _ in 0..tubes_per_seed {
    var job = rounded_job(edit rng, ends)
    job.profile = Profile.circle(1.0)
    job.options = Options {
      ends,
      bend_radii: job.options.bend_radii,
      scales: job.path.map(_ => 1.0),
    }

    tube = job.run()
    for (ring, _) in job.segments() {
      index = ring.index
      if tube.frames[index].origin != job.path[index] and tube.bend_radii[index] < 0.98 {
        expect tube.pinches.has(Pinch { index, reason: :too_tight })
      }
    }
  }
}

test "a horizontal path stays upright and whole, through arcs, repeats and reversals" (
  points: [GridPoint],
) {
  path =
    path_of([(0, 0, 0), (3, 0, 1), (1, 0, 3)]) + grid_path(points.map(((x, _, z)) => (x, 0, z)))
  options = Options { ends: each(:capped, :looped), bend_radii: [each(0.3, 1e100)], arc_step: 0.5 }
  tube = Job { path, profile: Profile.rectangle(0.2, 0.2), options }.run()
  expect tube.frames.all(frame => is_close(frame.binormal, point(0, 1, 0)))
  expect unpaired_edges(tube.mesh.triangles).is_empty()
}
