// Checks random tubes with rounded corners.
import math { pi }
import random
import tubes { Ends, Options, Pinch, PinchReason, Profile, Tube }
import ../src/shapes { is_close, point }
import ./by_hand { round_by_hand, rounded_job }
import ./jobs { Job, between, tubes_per_seed }

fn check_against_model(job: Job) -> Tube {
  (tube, expected) = (job.run(), round_by_hand(job))
  expect tube.pinches == expected.pinches
  expect tube.mesh.positions.size == expected.mesh.positions.size
  for at, position in expected.mesh.positions { expect is_close(tube.mesh.positions[at], position) }
  for at, frame in expected.frames {
    expect is_close(tube.frames[at].origin, frame.origin)
    expect is_close(tube.frames[at].tangent, frame.tangent)
    expect is_close(tube.frames[at].normal, frame.normal)
    expect tube.bend_radii[at].is_near(expected.bend_radii[at], 1e-9 * tube.bend_radii[at])
  }

  tube
}

test "a rounded tube is the one that rounding by hand would give" (seed: u32, ends: Ends) {
  var rng = random.new(seed)
  for _ in 0..tubes_per_seed { _ = check_against_model(rounded_job(edit rng, ends)) }
}

// The test above would say little if the tubes stopped having these.
test "the random tubes include each common pinch at a rounded corner, and tubes with none" {
  var rng = random.new(1)
  results = List.filled_by(500, _ => rounded_job(edit rng, :looped).run())
  reasons = results.flat_map(tube => {
    tube.pinches.filter(pinch => tube.bend_radii[pinch.index] > 0.0).map(pinch => pinch.reason)
  })

  expect PinchReason.all.all(reason => reason is :faces_cross or reasons.has(reason))
  expect results.count(tube => tube.pinches.is_empty()) >= 5
}

// Faces seldom cross, except in a ribbon that twists hard through an arc that's nearly too tight.
test "faces that cross in either half of an arc have the index of the frame before" {
  var rng = random.new(1), counts = [0, 0]
  for _ in 0..500 {
    (half, first) = (rng.below(2), between(edit rng, 0.0, pi))
    last = first + between(edit rng, 1.5, 2.3)
    options = Options {
      scales: [1.0, 1.0, 1.0],
      twists: [first, if half == 0 { last } else { first }, last],
      bend_radii: [1.0],
      arc_step: 1.0,
    }

    path = [point(-1, 0, 0), point(0, 0, 0), point(0, 0, 1)].map(point => point * 1.01)
    profile = Profile.rectangle(between(edit rng, 1.5, 2.5), 0.05)
    pinches = check_against_model(Job { path, profile, options }).pinches
    counts[half] += Int(pinches.has(Pinch { index: half, reason: :faces_cross }))
  }

  expect counts.all(count => count >= 20)
}
