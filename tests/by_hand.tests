// A plain model of rounded corners, which does what a caller would have to do without them: work
// out the arcs, spread the scales and twists over them, and trace each pinch back. It also works
// out the twist that keeps each ring level, and where that leaves the tube upside down.
import math { pi }
import tubes { Frame, Options, Pinch, PinchReason, Tube, Vec3 }
import ../src/shapes { is_close, rotate, spin_between, turn_with }
import ./helpers/jobs { Job }

// Returns the path indexes of the points on either side of one, unless it's an end or a repeat.
fn neighbors(job: Job, index: Int) -> (Int, Int)? {
  (before, _) = try job.segments().first_where(((_, far)) => far.index == index)
  (_, after) = try job.segments().first_where(((near, _)) => near.index == index)
  (before.index, after.index)
}

// This is 0 where there's no corner. The random paths never go straight back.
pub fn turn_at(job: Job, index: Int) -> F64 {
  (before, after) = neighbors(job, index) else return 0.0
  (a, b) = (job.path[index] - job.path[before], job.path[after] - job.path[index])
  turn = a.cross(b).length().atan2(a.dot(b))
  if turn > 1e-6 { turn } else { 0.0 }
}

pub fn asked_at(job: Job, index: Int) -> F64 {
  job.options.bend_radii[index % job.options.bend_radii.size]
}

fn radius_at(job: Job, index: Int) -> F64 {
  (before, after) = neighbors(job, index) else return 0.0
  if turn_at(job, index) == 0.0 { return 0.0 }

  var radius = asked_at(job, index)
  for other in [before, after] {
    length = (job.path[other] - job.path[index]).length()
    unasked = length - asked_at(job, other) * (turn_at(job, other) / 2.0).tan()
    radius = min(radius, max(length / 2.0, unasked) / (turn_at(job, index) / 2.0).tan())
  }

  radius
}

// Swings a spoke about the arc's center.
fn bends_at(job: Job, index: Int) -> List<Vec3> {
  (point, radius, turn) = (job.path[index], radius_at(job, index), turn_at(job, index))
  if radius == 0.0 { return [point] }

  var count = 1
  while turn / F64(count) > job.options.arc_step * 1.000001 { count += 2 }
  (before, after) = neighbors(job, index) else panic("a corner has neighbors")
  incoming = (point - job.path[before]).normalize_or_zero()
  axis = incoming.cross(job.path[after] - point).normalize_or_zero()
  spoke = incoming.cross(axis) * radius
  center = point - incoming * (radius * (turn / 2.0).tan()) - spoke
  half = turn / F64(count) / 2.0
  List.filled_by(count, at => center + rotate(spoke, axis, half * F64(2 * at + 1)) / half.cos())
}

// A point of the rounded path. `corner` and `frame_before` are indexes in the caller's.
data Place {
  point: Vec3,
  scale: F64,
  twist: F64,
  corner: Int,
  frame_before: Int,
  // A level tube's y axis, before the caller's twist.
  level_y: Vec3 = Vec3.zero(),
}

// Returns the points from one frame to the next, with both of those.
fn stretch_between(job: Job, from: Int, to: Int) -> List<Vec3> {
  (first, second) = (bends_at(job, from), bends_at(job, to))
  first[first.size / 2..] + second[..second.size / 2 + 1]
}

fn length_of(points: [Vec3]) -> F64 {
  var length = 0.0
  for at in 1..points.size { length += (points[at] - points[at - 1]).length() }
  length
}

// Returns the twist at the end of a loop that doesn't repeat its first point.
fn closing_angle(job: Job) -> F64 {
  (twists, segments) = (job.options.twists, job.segments())
  lengths = segments.map(((near, far)) => length_of(stretch_between(job, near.index, far.index)))
  last = segments.size - 1
  sizes = segments[..last].map(((near, far)) => (twists[far.index] - twists[near.index]).abs())
  var by_rate = 0.0, by_size = lengths[last] * sizes.sum() / lengths[..last].sum()
  for at, size in sizes {
    by_rate = max(by_rate, size / lengths[at] * lengths[last])
    by_size = max(by_size, size)
  }

  angle = twists[segments[last].0.index]
  gap = twists[0] - angle
  angle + gap.sin().atan2(gap.cos()).clamp(-by_rate, by_rate).clamp(-by_size, by_size)
}

fn places_of(take job: Job) -> List<Place> {
  if job.options.ends is :looped and job.path.last() != job.path[0] {
    job.options.twists.push(closing_angle(job))
    job.options.scales.push(job.options.scales[0])
    job.path.push(job.path[0])
  }

  (scales, twists) = (job.options.scales, job.options.twists)
  var places = List<Place>()
  for at, point in job.path {
    index = job.path.find(point) else panic("the point is in the path")
    if places.last() is some(last) and last.corner != index {
      from = last.corner
      (points, own) = (stretch_between(job, from, index), bends_at(job, from).size / 2)
      for bend in 1..points.size - 1 {
        share = length_of(points[..bend + 1]) / length_of(points)
        places.push(Place {
          point: points[bend],
          scale: scales[at - 1] * (1.0 - share) + scales[at] * share,
          twist: twists[from] * (1.0 - share) + twists[at] * share,
          corner: if bend <= own { from } else { index },
          frame_before: from,
        })
      }
    }

    bends = bends_at(job, index)
    places.push(Place {
      point: bends[bends.size / 2],
      scale: scales[at],
      twist: twists[at],
      corner: index,
      frame_before: index,
    })
  }

  places
}

// How far a direction points above horizontal.
fn pitch_of(job: Job, direction: Vec3) -> F64 {
  direction.dot(job.options.up).atan2(direction.cross(job.options.up).length())
}

fn is_steep_after(job: Job, index: Int) -> Bool {
  job.segments().any(((near, far)) => {
    near.index == index and pitch_of(job, job.direction(near, far)).abs() > 70.0.to_radians() + 1e-6
  })
}

// A ring of the rounded path, with its x axis if it's right way up, and the direction and steepness
// of the segment that leaves it.
data LevelRing { tangent: Vec3, upright: Vec3, direction: Vec3, is_steep: Bool, is_vertical: Bool }

// Measures the spin between two x axes, one at the first of these rings and one at the last.
fn spin_over(rings: [LevelRing], from: Vec3, to: Vec3) -> F64 {
  tangents = rings.flat_map(ring => [ring.tangent, ring.direction])
  spin_between(from, to, tangents[..tangents.size - 1])
}

fn flips_over(rings: [LevelRing], from: Vec3, to: Vec3) -> Bool {
  spin_over(rings, from, to).abs() > 160.0.to_radians() + 1e-6
}

// Each ring that isn't vertical is right way up, unless the tube has gone over the top. A loop ends
// with its first ring.
fn level_x_axes(rings: [LevelRing], is_loop: Bool) -> List<Vec3> {
  start = rings.find_where(ring => not ring.is_steep)
    else rings.find_where(ring => not ring.is_vertical)
    else 0
  if is_loop and start > 0 {
    from_start = level_x_axes(rings[start..] + rings[1..start + 1], true)
    return from_start[rings.size - 1 - start..] + from_start[1..rings.size - start]
  }

  sloped =
    List.filled_by(rings.size, at => at).filter(at => at == start or not rings[at].is_vertical)
  spans = List.filled_by(sloped.size - 1, at => (sloped[at], sloped[at + 1]))
  var axes = rings.map(ring => ring.upright)
  for (at, next) in spans.filter(((at, _)) => at < start).reversed() {
    if flips_over(rings[at..next + 1], axes[at], axes[next]) { axes[at] = -axes[at] }
  }

  for (last, at) in spans.filter(((_, at)) => at > start) {
    var foot = last
    if rings[at - 1].is_steep and not rings[at].is_steep {
      while foot > start
          and rings[foot].is_steep
          and (rings[foot - 1].is_steep or rings[foot].is_vertical) {
        foot -= 1
      }
    }

    if (rings[at - 1].is_steep or axes[last] != rings[last].upright)
        and [last, foot].all(from => flips_over(rings[from..at + 1], axes[from], axes[at])) {
      axes[at] = -axes[at]
    }
  }

  for at in sloped.reversed() {
    if not is_loop or axes[at] == rings[at].upright { break }
    axes[at] = rings[at].upright
  }

  // Vertical rings share the turn between the others, and don't turn at an end.
  for (from, to) in spans {
    share = spin_over(rings[from..to + 1], axes[from], axes[to]) / F64(to - from)
    for at in from + 1..to {
      axes[at] = rotate(carried(rings, axes, at - 1, at), rings[at].tangent, share)
    }
  }

  for at in reverse 0..sloped[0] { axes[at] = carried(rings, axes, at + 1, at) }
  for at in sloped[sloped.size - 1] + 1..rings.size { axes[at] = carried(rings, axes, at - 1, at) }
  axes
}

// Takes a ring's x axis to its neighbor, with no spin.
fn carried(rings: [LevelRing], axes: [Vec3], from: Int, to: Int) -> Vec3 {
  direction = rings[min(from, to)].direction
  turn_with(turn_with(axes[from], rings[from].tangent, direction), direction, rings[to].tangent)
}

// Adds the twist that takes each ring's level x axis to the next one's.
fn level_by_hand(job: Job, edit places: List<Place>) {
  var distinct = copy places
  distinct.dedup_by(place => place.point)
  (path, is_loop) = (distinct.map(place => place.point), job.options.ends is :looped)
  frames =
    Job { path, profile: job.profile, options: Options { ends: job.options.ends } }.run().frames
  rings = List.filled_by(path.size, at => {
    leaving = if at < path.size - 1 { at } else if is_loop { 0 } else { at - 1 }
    is_steep = is_steep_after(job, distinct[leaving].frame_before)
    LevelRing {
      tangent: frames[at].tangent,
      upright: job.options.up.cross(frames[at].tangent),
      direction: (path[leaving + 1] - path[leaving]).normalize_or_zero(),
      is_steep,
      is_vertical: is_steep and pi / 2.0 - pitch_of(job, frames[at].tangent).abs() <= 0.020001,
    }
  })

  axes = level_x_axes(rings, is_loop)
  var added = spin_over(rings[..1], rings[0].upright, axes[0]), at = 0
  for edit place in places {
    if place.point != path[at] {
      added += spin_over(rings[at..at + 2], axes[at], axes[at + 1])
      at += 1
    }

    place.twist += added
    place.level_y = rings[at].tangent.cross(axes[at]).normalize_or_zero()
  }
}

fn frame_place(places: [Place], index: Int) -> Int {
  at = places.find_where(place => place.corner == index and place.frame_before == index)
  at else panic("each point has a frame")
}

// Takes the finished frame at each place, and the other pinches.
fn add_upside_down(edit found: List<Pinch>, job: Job, places: [Place], frames: [Frame]) {
  before_and_after = [places.map(place => place.level_y), frames.map(frame => frame.binormal)]
  for (near, far) in job.segments().filter(((near, _)) => not is_steep_after(job, near.index)) {
    ends = [near.index, far.index].filter(index => {
      before_and_after.all(y_axes => pitch_of(job, y_axes[frame_place(places, index)]) < -1e-6)
    })

    found += ends.map(index => Pinch { index, reason: :upside_down })
    if not ends.is_empty() or found.has(Pinch { index: near.index, reason: :over_twisted }) {
      continue
    }

    // What's left of the segment runs from one corner's last place to the next one's first.
    var at = frame_place(places, near.index)
    while places[at + 1].corner == near.index { at += 1 }
    is_rolled_over = before_and_after.all(y_axes => {
      seen = [at, at + 1].map(
        end => turn_with(y_axes[end], frames[end].tangent, job.direction(near, far))
      )
      pitch_of(job, seen[0] + seen[1]) < -1e-6
    })

    if is_rolled_over {
      found.push(Pinch { index: near.index, reason: :rolled_over })
    }
  }
}

pub fn round_by_hand(job: Job) -> Tube {
  var places = places_of(job)
  if job.options.keep_level { level_by_hand(job, edit places) }
  options = Options {
    ..job.options,
    scales: places.map(place => place.scale),
    twists: places.map(place => place.twist),
    bend_radii: [],
    keep_level: false,
  }

  tube = Job { path: places.map(place => place.point), profile: job.profile, options }.run()
  var found = tube.pinches.map(pinch => {
    place = places[pinch.index]
    is_of_segment = pinch.reason is :over_twisted | :faces_cross
    Pinch { ..pinch, index: if is_of_segment { place.frame_before } else { place.corner } }
  })

  if job.options.keep_level { add_upside_down(edit found, job, places, tube.frames) }

  var pinches = List<Pinch>()
  for index in 0..job.path.size {
    if turn_at(job, index) > 0.0 and radius_at(job, index) < asked_at(job, index) * 0.999999 {
      found.push(Pinch { index, reason: :radius_cut })
    }

    pinches += PinchReason.all.map(reason => Pinch { index, reason }).filter(one => found.has(one))
  }

  firsts = job.path.map(point => job.path.find(point) else panic("the point is in the path"))
  frames = firsts.map(index => tube.frames[frame_place(places, index)])
  Tube { mesh: tube.mesh, frames, pinches, bend_radii: firsts.map(index => radius_at(job, index)) }
}

pub fn check_against_model(job: Job) -> Tube {
  (tube, expected) = (job.run(), round_by_hand(job))
  expect tube.pinches == expected.pinches
  expect tube.mesh.positions.size == expected.mesh.positions.size
  for at, position in expected.mesh.positions { expect is_close(tube.mesh.positions[at], position) }
  for at, frame in expected.frames {
    expect is_close(tube.frames[at].origin, frame.origin)
    expect is_close(tube.frames[at].tangent, frame.tangent)
    expect is_close(tube.frames[at].normal, frame.normal)
    expect tube.bend_radii[at].is_near(expected.bend_radii[at], 1e-9 * tube.bend_radii[at])
  }

  tube
}
