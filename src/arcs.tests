import math { pi }
import vectors { vec3 }
import ./repeats { find_runs }
import ./shapes { path_of, point }

fn arcs_of(path: [Vec3], radii: [F64], step: F64 = 0.1, is_loop: Bool = false) -> List<Arc> {
  fit_arcs(path, find_runs(path, is_loop).starts, is_loop, radii, step)
}

// Two legs of 1, with a turn between them.
fn bent(turn: F64) -> List<Vec3> {
  [point(-1, 0, 0), point(0, 0, 0), vec3(turn.cos(), turn.sin(), 0.0)]
}

test "a corner turns by more than 1e-6, and doesn't go straight back" {
  (turn, is_corner) =
    each((0.0, false), (9e-7, false), (1.1e-6, true), (pi - 1.1e-6, true), (pi - 9e-7, false))
  arcs = arcs_of(bent(turn), [1e-7])
  expect arcs.map(arc => arc.radius) == [0.0, if is_corner { 1e-7 } else { 0.0 }, 0.0]
  expect not arcs.any(arc => arc.is_cut)
}

test "a loop's first and last points can be corners" {
  triangle = path_of([(0, 0, 0), (9, 0, 0), (0, 9, 0)])
  expect arcs_of(triangle, [0.1, 0.2, 0.3], is_loop: true).map(arc => arc.radius) == [0.1, 0.2, 0.3]
}

test "an arc has the least odd number of bends that keep to the step, within a millionth" {
  (steps, bends) =
    each((0.01, 1), (1.0000009, 1), (1.0000011, 3), (2.0, 3), (3.0000029, 3), (3.0000031, 5))
  expect 2 * arcs_of(bent(0.5 * steps), [0.1], 0.5)[1].side_bends + 1 == bends
}

test "an arc may use half of a segment, or all that the other end doesn't ask for" {
  (first, second, expected) = each(
    (3.0, 3.0, [1.0, 1.0]),
    (3.0, 0.5, [1.5, 0.5]),
    (0.5, 3.0, [0.5, 1.5]),
    (1.2, 1.7, [1.0, 1.0]),
    (3.0, 0.0, [2.0, 0.0]),
  )

  arcs = arcs_of(path_of([(0, 0, 0), (5, 0, 0), (5, 0, 2), (0, 0, 2)]), [9.0, first, second, 9.0])
  expect arcs[1..3].map(arc => arc.radius) == expected
}

test "a radius is cut if it loses over a millionth" {
  (asked, is_cut) = each((0.0, false), (1.0000009, false), (1.0000011, true), (1e100, true))
  arc = arcs_of(bent(pi / 2.0), [asked])[1]
  expect arc.is_cut == is_cut and arc.radius.is_near(min(asked, 1.0), 1e-12)
}

test "an arc whose pieces would be too short is left sharp" {
  // This radius gives three bends pieces of 1e-10.
  least = 1e-10 / (2.0 * (pi / 12.0).tan())
  expect arcs_of(bent(pi / 2.0), [least * 1.01], 1.0)[1]
    == Arc { radius: least * 1.01, side_bends: 1 }
  expect arcs_of(bent(pi / 2.0), [least * 0.99], 1.0)[1] == Arc { is_cut: true }
  expect arcs_of(bent(pi / 2.0).map(point => point * 1e-320), [1.0])[1] == Arc { is_cut: true }
}

test "a single bend keeps any radius, since it has no pieces" {
  expect arcs_of(bent(0.05), [1e-20])[1] == Arc { radius: 1e-20 }
}
