import vectors { vec3 }

fn runs_along_x(xs: [F64], is_closed: Bool) -> Runs {
  find_runs(xs.map(x => vec3(x, 0.0, 0.0)), is_closed)
}

test "repeats join the run of the point before them" {
  runs = runs_along_x([0.0, 0.0, 1.0, 1.0 + 1e-15, 2.0, 0.0], false)
  expect runs == Runs { starts: [0, 2, 4, 5], run_of: [0, 0, 1, 1, 2, 3], closing: none }
}

test "repeats of a closed list's first point join its first run" {
  runs = runs_along_x([0.0, 1.0, 2.0, 1e-16, 0.0], true)
  expect runs == Runs { starts: [0, 1, 2], run_of: [0, 1, 2, 0, 0], closing: 3 }
}

test "a list that never moves has one run at most" {
  is_closed = each(false, true)
  expect runs_along_x([], is_closed).starts.is_empty()
  expect runs_along_x([0.0, 0.0, 0.0], is_closed).starts == [0]
}

test "tiny steps start a new run once they add up" {
  expect runs_along_x([0.0, 0.6e-12, 1.2e-12, 1.0], false).starts == [0, 2, 3]
}

test "a tiny path isn't taken for one point" {
  expect runs_along_x([0.0, 1e-300, 2e-300], false).starts == [0, 1, 2]
}
