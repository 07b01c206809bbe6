// Finds faces that pass through each other between two rings.
import ./geometry { Vec3, rescaled, rounding_share }
import ./triangles { Triangle, after }

// `band` has two triangles for each quad, in order around the tube. Only neighboring quads are
// compared, which keeps this linear. In every crossing that's been seen, two of those crossed too.
pub fn faces_cross(positions: [Vec3], band: [Triangle]) -> Bool {
  sides = band.size / 2
  for side in 0..sides {
    next = after(side, sides)
    for a in band[2 * side..2 * side + 2] {
      for b in band[2 * next..2 * next + 2] {
        if pierces(positions, a, b) or pierces(positions, b, a) { return true }
      }
    }
  }

  false
}

// Whether an edge of one triangle passes through the inside of another.
fn pierces(positions: [Vec3], triangle: Triangle, target: Triangle) -> Bool {
  for at, start in triangle {
    end = triangle[after(at, 3)]
    if target.has(start) or target.has(end) { continue }
    (a, b, c) = (positions[target[0]], positions[target[1]], positions[target[2]])
    if edge_pierces(positions[start], positions[end], a, b, c) { return true }
  }

  false
}

// Corners that coincide, as at a tip, make NaNs here, and so the answer is false.
fn edge_pierces(start: Vec3, end: Vec3, a: Vec3, b: Vec3, c: Vec3) -> Bool {
  facing = rescaled(b - a).cross(rescaled(c - a))
  (from, to) = (facing.dot(start - a), facing.dot(end - a))
  if not (from < 0.0 < to or to < 0.0 < from) { return false }

  // The edge has to pass each side of the triangle in the same way.
  along = rescaled(if from < 0.0 { end - start } else { start - end })
  (to_a, to_b, to_c) = (rescaled(a - start), rescaled(b - start), rescaled(c - start))
  along.dot(to_a.cross(to_b)) > rounding_share
    and along.dot(to_b.cross(to_c)) > rounding_share
    and along.dot(to_c.cross(to_a)) > rounding_share
}
