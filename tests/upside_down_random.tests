// Checks that no level rail is left upside down in silence, by measuring what `sweep` returns.
import random
import tubes { Ends, Options, Pinch, Vec3 }
import ../src/shapes { point }
import ./jobs { tubes_per_seed }
import ./level { leveled }

// It has posts, returns, switchbacks and reversals, but no repeats.
fn random_rail(edit rng: random.Rng) -> List<Vec3> {
  (count, depth) = (rng.between(3, 9), rng.between(0, 2))
  var path: List<Vec3> = [Vec3.zero()]
  while path.size < count {
    step = point(rng.between(-2, 2), rng.between(-2, 2), rng.between(-depth, depth))
    path.push_unique(path[path.size - 1] + step)
  }

  path
}

// Returns the indexes at the ends of each flight and landing.
fn flights_of(path: [Vec3], ends: Ends) -> List<(Int, Int)> {
  count = if ends is :looped { path.size } else { path.size - 1 }
  segments = List.filled_by(count, at => (at, (at + 1) % path.size))
  segments.filter(((near, far)) => {
    step = path[far] - path[near]
    step.y.abs().atan2(step.x.hypot(step.z)) < 70.0.to_radians()
  })
}

test "the ends of flights and landings that are upside down are reported, and nothing else is" (
  seed: u32,
  ends: Ends,
) {
  var rng = random.new(seed)
  for _ in 0..tubes_per_seed {
    path = random_rail(edit rng)
    tube = leveled(path, Options { ends, bend_radii: [if rng.chance(0.5) { 0.0 } else { 0.3 }] })
    flight_ends = flights_of(path, ends).flat_map(((near, far)) => [near, far])
    for index, frame in tube.frames {
      expect tube.pinches.has(Pinch { index, reason: :upside_down })
        == (flight_ends.has(index) and frame.binormal.y < -1e-6)
    }
  }
}
