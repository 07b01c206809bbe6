import ./shapes { unpaired_edges }

type Sides = Int where 3 <= it <= 9

// The pattern of diagonals is repeated as often as it's needed.
fn join(rings: Int, sides: Int, ends: Ends, pattern: [Diagonal] = [:forward]) -> List<Triangle> {
  diagonals = List.filled_by(band_count(rings, ends) * sides, quad => pattern[quad % pattern.size])
  join_rings(rings, sides, ends, diagonals)
}

test "a capped or looped tube has no unpaired edge" (more: [Diagonal], extra: u8, sides: Sides) {
  pattern = more + [Diagonal.backward]
  expect unpaired_edges(join(3 + Int(extra), sides, :looped, pattern)).is_empty()
  expect unpaired_edges(join(2 + Int(extra), sides, :capped, pattern)).is_empty()
}

test "an open tube's unpaired edges are its two rims" {
  edges = unpaired_edges(join(3, 3, :open, [:forward, :backward]))
  expect edges.sorted() == [(0, 1), (1, 2), (2, 0), (6, 8), (7, 6), (8, 7)]
}

test "each ring of a closed tube accounts for two triangles a side" {
  expect join(5, 4, :looped).size == 40
  expect join(6, 4, :capped).size == 48
}
