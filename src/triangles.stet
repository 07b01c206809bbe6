// Joins rings of vertices into triangles. This depends only on how many there are, and not on where
// they are.
//
// Vertices are numbered ring by ring, followed by the centers of the two caps. A band is the strip
// of quads between one ring and the next.
import ./cycles { after }
import ./edges {
  band_runs, cap_runs, indexes_below, is_sleeve, is_watertight, times_run, triangle_count,
}

pub type Ends = capped | looped | open

// Three indexes, counterclockwise when seen from outside.
pub type Triangle = [u32; 3]

// A quad is split from its first corner on this ring to its second corner on the next (forward), or
// from its second on this ring to its first on the next (backward).
pub type Diagonal = forward | backward

// With two rings, a loop's bands would lie along the same edges.
pub fn fewest_rings(ends: Ends) -> Int {
  if ends is :looped { 3 } else { 2 }
}

pub fn band_count(rings: Int, ends: Ends) -> Int {
  if ends is :looped { rings } else { rings - 1 }
}

// Returns the two triangles of each quad, band by band, and then the first cap and the last.
// `diagonals` has an item for each quad, in the same order.
pub fn join_rings(rings: Int, sides: Int, ends: Ends, diagonals: [Diagonal]) -> List<Triangle> {
  require sides >= 3, rings >= fewest_rings(ends), diagonals.size == band_count(rings, ends) * sides

  claim if ends is not :open { is_watertight(result) }
  claim result.size == triangle_count(rings, sides, ends)
  claim indexes_below(result, rings * sides + if ends is :capped { 2 } else { 0 })

  var triangles = List<Triangle>()
  triangles.reserve(2 * rings * sides)

  // This is the first vertex of the last ring that's been joined.
  var last = 0
  for band in 0..rings - 1 {
    invariant last == band * sides and triangles.size == 2 * last
    invariant is_sleeve(triangles, sides, last) and indexes_below(triangles, last + sides)

    add_band(edit triangles, last, last + sides, diagonals[last..last + sides])
    last += sides
  }

  match ends {
    :looped => {
      // The last ring isn't the second, so no band has joined it to the first yet.
      prove last >= 2 * sides and diagonals[last..last + sides].size == sides
      add_band(edit triangles, last, 0, diagonals[last..last + sides])
    }
    :capped => {
      add_cap(edit triangles, 0, sides, center: last + sides, faces_forward: false)
      add_cap(edit triangles, last, sides, center: last + sides + 1, faces_forward: true)
    }
    :open => {}
  }

  triangles
}

// Joins the ring whose first vertex is `near` to the one whose first is `far`.
fn add_band(edit triangles: List<Triangle>, near: Int, far: Int, diagonals: [Diagonal]) {
  proved require diagonals.size >= 3 and (far - near).abs() >= diagonals.size

  spec limit = max(near, far) + diagonals.size

  claim triangles.size == old triangles.size + 2 * diagonals.size
  claim if indexes_below(old triangles, limit) { indexes_below(triangles, limit) }
  claim every a: Int, b: Int {
    times_run(triangles, a, b)
      == times_run(old triangles, a, b) + Int(band_runs(near, far, diagonals, diagonals.size, a, b))
  }

  for side, diagonal in diagonals {
    invariant every a: Int, b: Int {
      times_run(triangles, a, b)
        == times_run(old triangles, a, b) + Int(band_runs(near, far, diagonals, side, a, b))
    }

    next = after(side, diagonals.size)
    [first, second] = split_quad(near + side, near + next, far + next, far + side, diagonal)
    triangles.push(first)
    triangles.push(second)
  }
}

// Fans out from `center` to the ring whose first vertex is `ring`.
fn add_cap(
  edit triangles: List<Triangle>,
  ring: Int,
  sides: Int,
  center: Int,
  faces_forward: Bool,
) {
  proved require sides >= 3 and center >= ring + sides

  claim triangles.size == old triangles.size + sides
  claim if indexes_below(old triangles, center + 1) { indexes_below(triangles, center + 1) }
  claim every a: Int, b: Int {
    times_run(triangles, a, b)
      == times_run(old triangles, a, b)
        + Int(cap_runs(ring, sides, center, faces_forward, sides, a, b))
  }

  for side in 0..sides {
    invariant every a: Int, b: Int {
      times_run(triangles, a, b)
        == times_run(old triangles, a, b)
          + Int(cap_runs(ring, sides, center, faces_forward, side, a, b))
    }

    (start, end) = (ring + side, ring + after(side, sides))
    triangles.push(
      if faces_forward { triangle(center, start, end) } else { triangle(center, end, start) }
    )
  }
}

// The corners go counterclockwise, and the first two are on the nearer ring.
pub fn split_quad(a: Int, b: Int, c: Int, d: Int, diagonal: Diagonal) -> [Triangle; 2] {
  match diagonal {
    :forward => [triangle(a, b, c), triangle(a, c, d)]
    :backward => [triangle(a, b, d), triangle(b, c, d)]
  }
}

pub fn triangle(a: Int, b: Int, c: Int) -> Triangle { [u32(a), u32(b), u32(c)] }
