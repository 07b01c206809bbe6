import random
import vectors { vec3 }
import ../triangles { Diagonal, join_rings }

const sides = 6

// Real bands seldom put a shortcut of the search to the test, so these have their corners scattered
// at random over two planes.
test "strips that are taken to be apart have no faces that cross" (seed: u32) {
  var rng = random.new(seed), apart = 0
  for _ in 0..100 {
    positions = List.filled_by(2 * sides, at => vec3(rng.normal(), rng.normal(), F64(at / sides)))
    diagonals = List.filled_by(sides, _ => Diagonal.all[rng.below(2)])
    triangles = join_rings(2, sides, :open, diagonals)
    band = Band { positions, triangles, near: positions[..sides], far: positions[sides..] }
    for (a, b) in pairs_of_strips() {
      if not band.are_apart(a, b) { continue }
      apart += 1
      for first in a.start..a.end {
        for second in b.start..b.end { expect not band.quads_cross(first, second) }
      }
    }
  }

  expect apart > 0
}

// Returns each two strips that share no quad, in both orders.
fn pairs_of_strips() -> List<(Strip, Strip)> {
  var strips = List<Strip>()
  for end in 1..=sides {
    for start in 0..end { strips.push(Strip { start, end }) }
  }

  strips.flat_map(a => strips.filter(b => a.end <= b.start or b.end <= a.start).map(b => (a, b)))
}
