test "only the kink pinches" {
  expect [knot(), handrail(), horn()].all(tube => tube.pinches.is_empty())
  expect kink().pinches.map(pinch => pinch.index) == [1, 2]
}
