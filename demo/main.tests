test "only the kink pinches" {
  expect [knot(), handrail(), spiral(), horn()].all(tube => tube.pinches.is_empty())
  expect kink().pinches.map(pinch => pinch.index) == [1, 2]
}

test "each of the handrail's corners is rounded" {
  expect handrail().bend_radii == [0.0, 0.25, 0.25, 0.25, 0.25, 0.25, 0.0]
}
