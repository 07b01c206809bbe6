// Joins rings of vertices into triangles. This depends only on how many there are, and not on where
// they are.
//
// Vertices are numbered ring by ring, followed by the centers of the two caps. A band is the strip
// of quads between one ring and the next.

pub type Ends = capped | looped | open

// Three indexes, counterclockwise when seen from outside.
pub type Triangle = [u32; 3]

// A quad is split from its first corner on this ring to its second corner on the next (forward), or
// from its second on this ring to its first on the next (backward).
pub type Diagonal = forward | backward

// With two rings, a loop's bands would lie along the same edges.
pub fn fewest_rings(ends: Ends) -> Int {
  if ends is :looped { 3 } else { 2 }
}

pub fn band_count(rings: Int, ends: Ends) -> Int {
  if ends is :looped { rings } else { rings - 1 }
}

// Returns the two triangles of each quad, band by band, and then the first cap and the last.
// `diagonals` has an item for each quad, in the same order.
pub fn join_rings(rings: Int, sides: Int, ends: Ends, diagonals: [Diagonal]) -> List<Triangle> {
  require sides >= 3, rings >= fewest_rings(ends), diagonals.size == band_count(rings, ends) * sides

  var triangles = List<Triangle>()
  triangles.reserve(2 * sides * rings)
  for band in 0..band_count(rings, ends) {
    (near, far) = (band * sides, after(band, rings) * sides)
    for side in 0..sides {
      (next, diagonal) = (after(side, sides), diagonals[near + side])
      triangles.extend(split_quad(near + side, near + next, far + next, far + side, diagonal))
    }
  }

  if ends is :capped {
    (center, last) = (rings * sides, (rings - 1) * sides)
    for side in 0..sides { triangles.push(triangle(center, after(side, sides), side)) }
    for side in 0..sides {
      triangles.push(triangle(center + 1, last + side, last + after(side, sides)))
    }
  }

  triangles
}

// The corners go counterclockwise, and the first two are on the nearer ring.
pub fn split_quad(a: Int, b: Int, c: Int, d: Int, diagonal: Diagonal) -> [Triangle; 2] {
  match diagonal {
    :forward => [triangle(a, b, c), triangle(a, c, d)]
    :backward => [triangle(a, b, d), triangle(b, c, d)]
  }
}

pub fn triangle(a: Int, b: Int, c: Int) -> Triangle { [u32(a), u32(b), u32(c)] }

// These step around a cycle of `count` items.
pub fn after(at: Int, count: Int) -> Int {
  if at + 1 == count { 0 } else { at + 1 }
}

pub fn before(at: Int, count: Int) -> Int {
  if at == 0 { count - 1 } else { at - 1 }
}
