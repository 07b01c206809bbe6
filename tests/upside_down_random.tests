// Checks that no level rail is left upside down in silence, by measuring what `sweep` returns.
import random
import tubes { Ends, Options, Pinch, Tube, Vec3 }
import ../src/shapes { lies_between, point }
import ./helpers/examples { leveled }
import ./helpers/jobs { tubes_per_seed }

// It has posts, returns, switchbacks and reversals, but no repeats.
fn random_rail(edit rng: random.Rng) -> List<Vec3> {
  (count, depth) = (rng.between(3, 9), rng.between(0, 2))
  var path: List<Vec3> = [Vec3.zero()]
  while path.size < count {
    step = point(rng.between(-2, 2), rng.between(-2, 2), rng.between(-depth, depth))
    path.push_unique(path[path.size - 1] + step)
  }

  path
}

// Returns the indexes at the ends of each flight and landing.
fn flights_of(path: [Vec3], ends: Ends) -> List<(Int, Int)> {
  count = if ends is :looped { path.size } else { path.size - 1 }
  segments = List.filled_by(count, at => (at, (at + 1) % path.size))
  segments.filter(((near, far)) => {
    step = path[far] - path[near]
    step.y.abs().atan2(step.x.hypot(step.z)) < 70.0.to_radians()
  })
}

test "the ends of flights and landings that are upside down are reported, and nothing else is" (
  seed: u32,
  ends: Ends,
) {
  var rng = random.new(seed)
  for _ in 0..tubes_per_seed {
    path = random_rail(edit rng)
    tube = leveled(path, Options { ends, bend_radii: [if rng.chance(0.5) { 0.0 } else { 0.3 }] })
    flight_ends = flights_of(path, ends).flat_map(((near, far)) => [near, far])
    for index, frame in tube.frames {
      expect tube.pinches.has(Pinch { index, reason: :upside_down })
        == (flight_ends.has(index) and frame.binormal.y < -1e-6)
    }
  }
}

// Returns the direction from each segment of the path to the rail's top face, halfway along it.
fn tops_of(tube: Tube, path: [Vec3], ends: Ends) -> List<Vec3> {
  corners = tube.mesh.positions
  firsts = List.filled_by(corners.size / 4 + 1, ring => ring % (corners.size / 4) * 4)
  centers = firsts.map(at => corners[at].mix(corners[at + 2], 0.5))
  heights = firsts.map(at => corners[at] - corners[at + 3])
  var tops = List<Vec3>(), ring = 0
  for at in 0..path.size - Int(ends is not :looped) {
    (start, end) = (path[at], path[(at + 1) % path.size])
    while not (lies_between(centers[ring], start, end)
        and lies_between(centers[ring + 1], centers[ring], end)) {
      ring += 1
    }

    (height, along) = (heights[ring] + heights[ring + 1], (end - start).normalize_or_zero())
    tops.push((height - along * height.dot(along)).normalize_or_zero())
    ring += 1
  }

  tops
}

test "no flight or landing of the mesh has its top underneath without a report" (
  seed: u32,
  ends: Ends,
) {
  var rng = random.new(seed)
  for _ in 0..tubes_per_seed {
    (path, radius) = (random_rail(edit rng), if rng.chance(0.7) { 0.0 } else { 0.3 })
    tube = leveled(path, Options { ends, bend_radii: [radius], miter_limit: 1000.0 })
    tops = tops_of(tube, path, ends)
    for (near, far) in flights_of(path, ends) {
      // A ring has no top where the path goes straight back, which is what's too sharp here.
      has_other_report = tube.pinches.any(pinch => match pinch.reason {
        :upside_down | :too_sharp => pinch.index == near or pinch.index == far
        :over_twisted => pinch.index == near
        else => false
      })

      if has_other_report { continue }
      expect tube.pinches.has(Pinch { index: near, reason: :rolled_over }) == (tops[near].y < -1e-6)
    }
  }
}
