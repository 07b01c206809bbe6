// Finds the points in a path or an outline that only repeat their neighbor.
import ./geometry { Vec3, rounding_share }

// A run is a point and the repeats that follow it.
pub data Runs {
  // The index of each run's first point.
  starts: List<Int>,
  // The run that each point belongs to.
  run_of: List<Int>,
  // If a closed list ends by repeating its first point, this is where those repeats begin. They
  // belong to run 0.
  closing: Int?,
}

// Whether there's a point at `index`, which isn't an exact repeat of the one before it.
pub spec fn starts_run(points: [Vec3], index: Int) -> Bool {
  0 <= index < points.size and (index == 0 or points[index] != points[index - 1])
}

// Neighboring runs start at different places, and so do the last and the first of a closed list.
pub fn find_runs(points: [Vec3], is_closed: Bool) -> Runs {
  claim result.run_of.size == points.size
  claim every at in 1..points.size {
    if points[at] == points[at - 1] { result.run_of[at] == result.run_of[at - 1] }
  }

  claim every run, start in result.starts {
    starts_run(points, start)
      and result.run_of[start] == run
      and (run == 0 or result.starts[run - 1] < start)
  }

  var largest = 0.0
  for point in points { largest = max(largest, point.max_abs_component()) }
  tolerance = largest * rounding_share

  var starts = List<Int>(), run_of = List<Int>()
  for index, point in points {
    invariant run_of.size == index and (index == 0 or run_of[index - 1] == starts.size - 1)
    invariant starts.is_empty() == (index == 0)
    invariant every at in 1..index {
      if points[at] == points[at - 1] { run_of[at] == run_of[at - 1] }
    }

    invariant every run, start in starts {
      starts_run(points, start)
        and start < index
        and run_of[start] == run
        and (run == 0 or starts[run - 1] < start)
    }

    // Comparing with the run's first point keeps many tiny steps from adding up unnoticed. An exact
    // repeat has a test of its own, so that the claim doesn't rest on float arithmetic.
    is_same_run = starts.last() is some(start)
      and (point == points[index - 1] or is_repeat(point, points[start], tolerance))
    if not is_same_run { starts.push(index) }
    run_of.push(starts.size - 1)
  }

  var closing: Int? = none
  while is_closed
      and starts.size > 1
      and is_repeat(points[starts[starts.size - 1]], points[0], tolerance) {
    invariant every run, start in starts {
      starts_run(points, start) and run_of[start] == run and (run == 0 or starts[run - 1] < start)
    }

    closing = starts.pop()
  }

  Runs { run_of: run_of.map(run => if run < starts.size { run } else { 0 }), starts, closing }
}

fn is_repeat(a: Vec3, b: Vec3, tolerance: F64) -> Bool { (a - b).max_abs_component() <= tolerance }
