// The terms that the claims about a mesh's edges are written in. None of this is ever run.
import ./triangles { Diagonal, Ends, Triangle }

// Whether going around the triangle leads straight from vertex `a` to vertex `b`.
pub spec fn runs_from(triangle: Triangle, a: Int, b: Int) -> Bool {
  (triangle[0] == a and triangle[1] == b)
    or (triangle[1] == a and triangle[2] == b)
    or (triangle[2] == a and triangle[0] == b)
}

pub spec fn times_run(triangles: [Triangle], a: Int, b: Int) -> Int {
  triangles.count(triangle => runs_from(triangle, a, b))
}

// Every edge joins two different vertices, and is run along by one triangle in each direction. So
// it belongs to exactly two triangles, and they agree on which side is the outside.
pub spec fn is_watertight(triangles: [Triangle]) -> Bool {
  every a: Int, b: Int {
    times_run(triangles, a, b) == times_run(triangles, b, a)
      and times_run(triangles, a, b) <= if a == b { 0 } else { 1 }
  }
}

// The specification's own words follow from that.
pub proof fn every_edge_has_two_triangles(triangles: [Triangle], a: Int, b: Int) {
  require is_watertight(triangles)

  claim triangles.count(triangle => runs_from(triangle, a, b) or runs_from(triangle, b, a)) is 0 | 2

  prove every triangle in triangles {
    not runs_from(triangle, a, a) and not runs_from(triangle, b, b)
  } by {
    prove times_run(triangles, a, a) == 0 and times_run(triangles, b, b) == 0
  }

  prove triangles.count(triangle => runs_from(triangle, a, b) or runs_from(triangle, b, a))
    == times_run(triangles, a, b) + times_run(triangles, b, a)
}

// A band has two triangles for each side, and so do the two caps together.
pub spec fn triangle_count(rings: Int, sides: Int, ends: Ends) -> Int {
  2 * sides * if ends is :open { rings - 1 } else { rings }
}

pub spec fn indexes_below(triangles: [Triangle], limit: Int) -> Bool {
  every triangle in triangles {
    triangle[0] < limit and triangle[1] < limit and triangle[2] < limit
  }
}

// Whether one of a ring's first `done` sides goes from its corner `i` to its corner `j`.
spec fn is_side(sides: Int, done: Int, i: Int, j: Int) -> Bool {
  0 <= i < done and j == if i + 1 == sides { 0 } else { i + 1 }
}

// Whether one of a ring's first `done` sides ends at corner `i`.
spec fn ends_side(sides: Int, done: Int, i: Int) -> Bool {
  0 <= i < sides and if i == 0 { done == sides } else { i <= done }
}

// Whether one of a band's first `done` quads is split from near corner `i` to far corner `j`.
spec fn is_diagonal(diagonals: [Diagonal], done: Int, i: Int, j: Int) -> Bool {
  (is_side(diagonals.size, done, i, j) and diagonals.get(i) == :forward)
    or (is_side(diagonals.size, done, j, i) and diagonals.get(j) == :backward)
}

// Whether a band's first `done` quads run from vertex `a` to vertex `b`.
pub spec fn band_runs(
  near: Int,
  far: Int,
  diagonals: [Diagonal],
  done: Int,
  a: Int,
  b: Int,
) -> Bool {
  is_side(diagonals.size, done, a - near, b - near)
    or is_side(diagonals.size, done, b - far, a - far)
    or (a - near == b - far and ends_side(diagonals.size, done, a - near))
    or (a - far == b - near and 0 <= a - far < done)
    or is_diagonal(diagonals, done, a - near, b - far)
    or is_diagonal(diagonals, done, b - near, a - far)
}

// The same for a cap's first `done` triangles.
pub spec fn cap_runs(
  ring: Int,
  sides: Int,
  center: Int,
  faces_forward: Bool,
  done: Int,
  a: Int,
  b: Int,
) -> Bool {
  (from, to) = if faces_forward { (a, b) } else { (b, a) }
  is_side(sides, done, from - ring, to - ring)
    or (from == center and 0 <= to - ring < done)
    or (to == center and ends_side(sides, done, from - ring))
}

// The bands from ring 0 to the ring at `last` are watertight but for those two rims, and use no
// edge that another band or a cap will need.
pub spec fn is_sleeve(triangles: [Triangle], sides: Int, last: Int) -> Bool {
  every a: Int, b: Int {
    times_run(triangles, a, b)
          + Int(is_side(sides, sides, b, a))
          + Int(is_side(sides, sides, a - last, b - last))
        == times_run(triangles, b, a)
          + Int(is_side(sides, sides, a, b))
          + Int(is_side(sides, sides, b - last, a - last))
      and times_run(triangles, a, b) <= Int(
        a != b
          and a < last + sides
          and b < last + sides
          and not is_side(sides, sides, b, a)
          and not is_side(sides, sides, a - last, b - last)
          and not (min(a, b) < sides and max(a, b) >= 2 * sides)
      )
  }
}
