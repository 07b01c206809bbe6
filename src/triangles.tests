import ./shapes { unpaired_edges }

type Sides = Int where 3 <= it <= 9

test "a capped or looped tube has no unpaired edge" (more: [Diagonal], sides: Sides) {
  three: List<Diagonal> = [:forward, :backward, :backward]
  expect unpaired_edges(join_rings(three + more, sides, :looped)).is_empty()
  expect unpaired_edges(join_rings(three[..1] + more, sides, :capped)).is_empty()
}

test "an open tube's unpaired edges are its two rims" {
  edges = unpaired_edges(join_rings([:forward, :backward], 3, :open))
  expect edges.sorted() == [(0, 1), (1, 2), (2, 0), (6, 8), (7, 6), (8, 7)]
}

test "each ring of a closed tube accounts for two triangles a side" {
  diagonals = List.filled(5, Diagonal.forward)
  expect join_rings(diagonals, 4, :looped).size == 40
  expect join_rings(diagonals, 4, :capped).size == 48
}
