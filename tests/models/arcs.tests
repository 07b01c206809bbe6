// A plain model of rounded corners, which does what a caller would have to do without them: work
// out the arcs, spread the scales and twists over them, and trace each pinch back.
import tubes { Pinch, Vec3 }
import ../../src/shapes { rotate }
import ../helpers/jobs { Job }

// Returns the path indexes of the points on either side of one, unless it's an end or a repeat.
fn neighbors(job: Job, index: Int) -> (Int, Int)? {
  (before, _) = try job.segments().first_where(((_, far)) => far.index == index)
  (_, after) = try job.segments().first_where(((near, _)) => near.index == index)
  (before.index, after.index)
}

// This is 0 where there's no corner. The random paths never go straight back.
pub fn turn_at(job: Job, index: Int) -> F64 {
  (before, after) = neighbors(job, index) else return 0.0
  (a, b) = (job.path[index] - job.path[before], job.path[after] - job.path[index])
  turn = a.cross(b).length().atan2(a.dot(b))
  if turn > 1e-6 { turn } else { 0.0 }
}

pub fn asked_at(job: Job, index: Int) -> F64 {
  job.options.bend_radii[index % job.options.bend_radii.size]
}

pub fn radius_at(job: Job, index: Int) -> F64 {
  (before, after) = neighbors(job, index) else return 0.0
  if turn_at(job, index) == 0.0 { return 0.0 }

  var radius = asked_at(job, index)
  for other in [before, after] {
    length = (job.path[other] - job.path[index]).length()
    unasked = length - asked_at(job, other) * (turn_at(job, other) / 2.0).tan()
    radius = min(radius, max(length / 2.0, unasked) / (turn_at(job, index) / 2.0).tan())
  }

  radius
}

// Swings a spoke about the arc's center.
fn bends_at(job: Job, index: Int) -> List<Vec3> {
  (point, radius, turn) = (job.path[index], radius_at(job, index), turn_at(job, index))
  if radius == 0.0 { return [point] }

  var count = 1
  while turn / F64(count) > job.options.arc_step * 1.000001 { count += 2 }
  (before, after) = neighbors(job, index) else panic("a corner has neighbors")
  incoming = (point - job.path[before]).normalize_or_zero()
  axis = incoming.cross(job.path[after] - point).normalize_or_zero()
  spoke = incoming.cross(axis) * radius
  center = point - incoming * (radius * (turn / 2.0).tan()) - spoke
  half = turn / F64(count) / 2.0
  List.filled_by(count, at => center + rotate(spoke, axis, half * F64(2 * at + 1)) / half.cos())
}

// A point of the rounded path. `corner` and `frame_before` are indexes in the caller's.
pub data Place {
  point: Vec3,
  scale: F64,
  twist: F64,
  corner: Int,
  frame_before: Int,
  // A level tube's y axis, before the caller's twist.
  level_y: Vec3 = Vec3.zero(),
}

// Returns the points from one frame to the next, with both of those.
fn stretch_between(job: Job, from: Int, to: Int) -> List<Vec3> {
  (first, second) = (bends_at(job, from), bends_at(job, to))
  first[first.size / 2..] + second[..second.size / 2 + 1]
}

fn length_of(points: [Vec3]) -> F64 {
  var length = 0.0
  for at in 1..points.size { length += (points[at] - points[at - 1]).length() }
  length
}

// Returns the twist at the end of a loop that doesn't repeat its first point.
fn closing_angle(job: Job) -> F64 {
  (twists, segments) = (job.options.twists, job.segments())
  lengths = segments.map(((near, far)) => length_of(stretch_between(job, near.index, far.index)))
  last = segments.size - 1
  sizes = segments[..last].map(((near, far)) => (twists[far.index] - twists[near.index]).abs())
  var by_rate = 0.0, by_size = lengths[last] * sizes.sum() / lengths[..last].sum()
  for at, size in sizes {
    by_rate = max(by_rate, size / lengths[at] * lengths[last])
    by_size = max(by_size, size)
  }

  angle = twists[segments[last].0.index]
  gap = twists[0] - angle
  angle + gap.sin().atan2(gap.cos()).clamp(-by_rate, by_rate).clamp(-by_size, by_size)
}

pub fn round_by_hand(take job: Job) -> List<Place> {
  if job.options.ends is :looped and job.path.last() != job.path[0] {
    job.options.twists.push(closing_angle(job))
    job.options.scales.push(job.options.scales[0])
    job.path.push(job.path[0])
  }

  (scales, twists) = (job.options.scales, job.options.twists)
  var places = List<Place>()
  for at, point in job.path {
    index = job.path.find(point) else panic("the point is in the path")
    if places.last() is some(last) and last.corner != index {
      from = last.corner
      (points, own) = (stretch_between(job, from, index), bends_at(job, from).size / 2)
      for bend in 1..points.size - 1 {
        share = length_of(points[..bend + 1]) / length_of(points)
        places.push(Place {
          point: points[bend],
          scale: scales[at - 1] * (1.0 - share) + scales[at] * share,
          twist: twists[from] * (1.0 - share) + twists[at] * share,
          corner: if bend <= own { from } else { index },
          frame_before: from,
        })
      }
    }

    bends = bends_at(job, index)
    places.push(Place {
      point: bends[bends.size / 2],
      scale: scales[at],
      twist: twists[at],
      corner: index,
      frame_before: index,
    })
  }

  places
}

pub fn frame_place(places: [Place], index: Int) -> Int {
  at = places.find_where(place => place.corner == index and place.frame_before == index)
  at else panic("each point has a frame")
}

// Takes a pinch at one of the places, and gives it an index in the caller's path.
pub fn trace_back(pinch: Pinch, places: [Place]) -> Pinch {
  place = places[pinch.index]
  is_of_segment = pinch.reason is :over_twisted | :faces_cross
  Pinch { ..pinch, index: if is_of_segment { place.frame_before } else { place.corner } }
}

pub fn cut_radii(job: Job) -> List<Pinch> {
  var pinches = List<Pinch>()
  for index in 0..job.path.size {
    if turn_at(job, index) > 0.0 and radius_at(job, index) < asked_at(job, index) * 0.999999 {
      pinches.push(Pinch { index, reason: :radius_cut })
    }
  }

  pinches
}
