// A plain model of leveling, which works out the twist that a caller would have to give each ring.
import math { pi }
import tubes { Options, Vec3 }
import ../../src/shapes { rotate, spin_between, turn_with }
import ../helpers/jobs { Job }
import ./arcs { Place }

// How far a direction points above horizontal.
pub fn pitch_of(job: Job, direction: Vec3) -> F64 {
  direction.dot(job.options.up).atan2(direction.cross(job.options.up).length())
}

pub fn is_steep_after(job: Job, index: Int) -> Bool {
  job.segments().any(((near, far)) => {
    near.index == index and pitch_of(job, job.direction(near, far)).abs() > 70.0.to_radians() + 1e-6
  })
}

// A ring of the rounded path, with its x axis if it's right way up, and the direction and steepness
// of the segment that leaves it.
data LevelRing { tangent: Vec3, upright: Vec3, direction: Vec3, is_steep: Bool, is_vertical: Bool }

// Measures the spin between two x axes, one at the first of these rings and one at the last.
fn spin_over(rings: [LevelRing], from: Vec3, to: Vec3) -> F64 {
  tangents = rings.flat_map(ring => [ring.tangent, ring.direction])
  spin_between(from, to, tangents[..tangents.size - 1])
}

fn flips_over(rings: [LevelRing], from: Vec3, to: Vec3) -> Bool {
  spin_over(rings, from, to).abs() > 160.0.to_radians() + 1e-6
}

// Each ring that isn't vertical is right way up, unless the tube has gone over the top. A loop ends
// with its first ring.
fn level_x_axes(rings: [LevelRing], is_loop: Bool) -> List<Vec3> {
  start = rings.find_where(ring => not ring.is_steep)
    else rings.find_where(ring => not ring.is_vertical)
    else 0
  if is_loop and start > 0 {
    from_start = level_x_axes(rings[start..] + rings[1..start + 1], true)
    return from_start[rings.size - 1 - start..] + from_start[1..rings.size - start]
  }

  sloped =
    List.filled_by(rings.size, at => at).filter(at => at == start or not rings[at].is_vertical)
  spans = List.filled_by(sloped.size - 1, at => (sloped[at], sloped[at + 1]))
  var axes = rings.map(ring => ring.upright)
  for (at, next) in spans.filter(((at, _)) => at < start).reversed() {
    if flips_over(rings[at..next + 1], axes[at], axes[next]) { axes[at] = -axes[at] }
  }

  for (last, at) in spans.filter(((_, at)) => at > start) {
    var foot = last
    if rings[at - 1].is_steep and not rings[at].is_steep {
      while foot > start
          and rings[foot].is_steep
          and (rings[foot - 1].is_steep or rings[foot].is_vertical) {
        foot -= 1
      }
    }

    if (rings[at - 1].is_steep or axes[last] != rings[last].upright)
        and [last, foot].all(from => flips_over(rings[from..at + 1], axes[from], axes[at])) {
      axes[at] = -axes[at]
    }
  }

  for at in sloped.reversed() {
    if not is_loop or axes[at] == rings[at].upright { break }
    axes[at] = rings[at].upright
  }

  // Vertical rings share the turn between the others, and don't turn at an end.
  for (from, to) in spans {
    share = spin_over(rings[from..to + 1], axes[from], axes[to]) / F64(to - from)
    for at in from + 1..to {
      axes[at] = rotate(carried(rings, axes, at - 1, at), rings[at].tangent, share)
    }
  }

  for at in reverse 0..sloped[0] { axes[at] = carried(rings, axes, at + 1, at) }
  for at in sloped[sloped.size - 1] + 1..rings.size { axes[at] = carried(rings, axes, at - 1, at) }
  axes
}

// Takes a ring's x axis to its neighbor, with no spin.
fn carried(rings: [LevelRing], axes: [Vec3], from: Int, to: Int) -> Vec3 {
  direction = rings[min(from, to)].direction
  turn_with(turn_with(axes[from], rings[from].tangent, direction), direction, rings[to].tangent)
}

// Adds the twist that takes each ring's level x axis to the next one's.
pub fn level_by_hand(job: Job, edit places: List<Place>) {
  var distinct = copy places
  distinct.dedup_by(place => place.point)
  (path, is_loop) = (distinct.map(place => place.point), job.options.ends is :looped)
  frames =
    Job { path, profile: job.profile, options: Options { ends: job.options.ends } }.run().frames
  rings = List.filled_by(path.size, at => {
    leaving = if at < path.size - 1 { at } else if is_loop { 0 } else { at - 1 }
    is_steep = is_steep_after(job, distinct[leaving].frame_before)
    LevelRing {
      tangent: frames[at].tangent,
      upright: job.options.up.cross(frames[at].tangent),
      direction: (path[leaving + 1] - path[leaving]).normalize_or_zero(),
      is_steep,
      is_vertical: is_steep and pi / 2.0 - pitch_of(job, frames[at].tangent).abs() <= 0.020001,
    }
  })

  axes = level_x_axes(rings, is_loop)
  var added = spin_over(rings[..1], rings[0].upright, axes[0]), at = 0
  for edit place in places {
    if place.point != path[at] {
      added += spin_over(rings[at..at + 2], axes[at], axes[at + 1])
      at += 1
    }

    place.twist += added
    place.level_y = rings[at].tangent.cross(axes[at]).normalize_or_zero()
  }
}
