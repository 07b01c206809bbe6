// Finds the points in a path or an outline that only repeat their neighbor.
import ./geometry { Vec3, distance, float_error_share }

// A run is a point and the repeats that follow it.
pub data Runs {
  // The index of each run's first point.
  starts: List<Int>,
  // The run that each point belongs to.
  run_of: List<Int>,
  // If a closed list ends by repeating its first point, this is where those repeats begin. They
  // belong to run 0.
  closing: Int?,
}

// Whether there's a point at `index`, which isn't an exact repeat of the one before it.
pub spec fn starts_run(points: [Vec3], index: Int) -> Bool {
  0 <= index < points.size and (index == 0 or points[index] != points[index - 1])
}

// Whether `to` is the same run as `from`, or starts more than `gap` away from it.
spec fn is_same_or_far(points: [Vec3], starts: [Int], from: Int, to: Int, gap: F64) -> Bool {
  from == to or not (distance(points[starts[from]], points[starts[to]]) <= gap)
}

// A repeat differs only by float error, or is within `repeat_distance`. Neighboring runs start
// farther apart than that, and so do the last and the first of a closed list.
pub fn find_runs(points: [Vec3], is_closed: Bool, repeat_distance: F64 = 0.0) -> Runs {
  claim result.run_of.size == points.size
  claim every at in 1..points.size {
    if points[at] == points[at - 1] { result.run_of[at] == result.run_of[at - 1] }
  }

  claim every run, start in result.starts {
    starts_run(points, start)
      and result.run_of[start] == run
      and (run == 0 or result.starts[run - 1] < start)
  }

  claim every run in result.run_of { 0 <= run < result.starts.size }
  claim if points.size > 0 { result.run_of[0] == 0 and result.starts[0] == 0 }
  claim if points.size > 0 and not is_closed {
    result.run_of[points.size - 1] == result.starts.size - 1
  }

  claim every at in 1..points.size {
    is_same_or_far(points, result.starts, result.run_of[at - 1], result.run_of[at], repeat_distance)
  }

  var largest = 0.0
  for point in points { largest = max(largest, point.max_abs_component()) }
  tolerance = largest * float_error_share

  var starts = List<Int>(), run_of = List<Int>()
  for index, point in points {
    invariant run_of.size == index and (index == 0 or run_of[index - 1] == starts.size - 1)
    invariant every at in 1..index {
      if points[at] == points[at - 1] { run_of[at] == run_of[at - 1] }
    }

    invariant every run in run_of { 0 <= run < starts.size }
    invariant every run, start in starts {
      every at in 0..index { (run_of[at] < run) == (at < start) }
    }

    // Comparing with the run's first point keeps many tiny steps from adding up unnoticed. An exact
    // repeat has a test of its own, so that the claim doesn't rest on float arithmetic.
    is_same_run = starts.last() is some(start)
      and (point == points[index - 1]
        or is_repeat(points[start], point, tolerance, repeat_distance))
    if not is_same_run { starts.push(index) }
    run_of.push(starts.size - 1)
  }

  // The points from here on repeat the first.
  var end = points.size
  while is_closed
      and starts.size > 1
      and is_repeat(points[starts[starts.size - 1]], points[0], tolerance, repeat_distance) {
    invariant end == points.size or (is_closed and starts_run(points, end))
    invariant every run, start in starts {
      starts_run(points, start)
        and start < end
        and run_of[start] == run
        and (run == 0 or starts[run - 1] < start)
    }

    invariant every at in 0..end { 0 <= run_of[at] < starts.size }
    invariant every run, start in starts {
      every at in 0..points.size { (run_of[at] < run) == (at < start) }
    }

    invariant every at in 1..end {
      is_same_or_far(points, starts, run_of[at - 1], run_of[at], repeat_distance)
    }

    end = starts.pop() else panic("there are runs")
  }

  // The last run that's left can still end in points that are near the first. As above, exact
  // repeats are kept together by a test of their own.
  if is_closed and starts.size > 1 {
    spec popped = end
    for index in reverse starts[starts.size - 1] + 1..end {
      invariant starts[starts.size - 1] < end <= popped
      invariant end == points.size or starts_run(points, end)

      if distance(points[index], points[0]) > repeat_distance { break }
      if points[index] != points[index - 1] { end = index }
    }
  }

  prove if end < points.size { starts[0] == 0 and run_of[end - 1] == starts.size - 1 }
  Runs {
    starts,
    run_of: List.filled_by(points.size, at => if at < end { run_of[at] } else { 0 }),
    closing: if end < points.size { end } else { none },
  }
}

fn is_repeat(a: Vec3, b: Vec3, tolerance: F64, repeat_distance: F64) -> Bool {
  (a - b).max_abs_component() <= tolerance or distance(a, b) <= repeat_distance
}
