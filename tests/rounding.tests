// Examples of corners that are rounded to a bend radius.
import math { pi }
import tubes { Mesh, Options, Pinch, Profile, SweepError, Tube, Vec3, sweep }
import vectors { vec3 }
import ../src/shapes { flat_ring, is_about, path_of, point }
import ./helpers/examples { bar, pinches_at }

fn elbow() -> List<Vec3> { path_of([(0, 0, 0), (2, 0, 0), (2, 0, 2)]) }

fn rounded(path: [Vec3], bend_radii: [F64], options: Options = Options {}) -> Tube {
  sweep(path, bar(), Options { ..options, bend_radii })
}

fn indexes_below(count: Int) -> List<Int> { List.filled_by(count, at => at) }

fn are_about(numbers: [F64], expected: [F64]) -> Bool {
  numbers.size == expected.size
    and indexes_below(numbers.size).all(at => numbers[at].is_near(expected[at], 1e-4))
}

fn is_same_mesh(a: Mesh, b: Mesh) -> Bool {
  a.triangles == b.triangles
    and a.triangle_normals == b.triangle_normals
    and indexes_below(a.positions.size).all(at => is_about(a.positions[at], b.positions[at]))
    and indexes_below(a.normals.size).all(at => is_about(a.normals[at], b.normals[at]))
}

test "an elbow is rounded by nine bends, and has its frame at the middle one" {
  tube = rounded(elbow(), [1.0])
  expect tube.mesh.positions.size == 46 and tube.mesh.triangles.size == 88
  expect tube.pinches.is_empty() and tube.bend_radii == [0.0, 1.0, 0.0] and tube.frames.size == 3

  frame = tube.frames[1]
  expect is_about(frame.origin, vec3(1.70981, 0.0, 0.29019))
  expect is_about(frame.tangent, vec3(0.70711, 0.0, 0.70711))
  expect is_about(frame.binormal, point(0, 1, 0))
}

test "a rounded corner has the mesh of its bends" {
  bends = [vec3(1.26795, 0.0, 0.0), vec3(1.73205, 0.0, 0.26795), vec3(2.0, 0.0, 0.73205)]
  tube = rounded(elbow(), [1.0], Options { arc_step: each(30.0, 45.0).to_radians() })
  expect is_same_mesh(tube.mesh, sweep([point(0, 0, 0)] + bends + [point(2, 0, 2)], bar()).mesh)
}

test "repeats are found before arcs are made, and share the first one's radius" {
  path = [point(0, 0, 0), vec3(1e-7, 0.0, 0.0)] + path_of([(2, 0, 0), (2, 0, 0), (2, 0, 2)])
  (radius, got, positions, pinches) = each(
    (0.1, 0.1, 46, pinches_at([2], :too_tight)),
    (0.11, 0.11, 46, List<Pinch>()),
    (1e-12, 0.0, 14, pinches_at([2], :radius_cut)),
  )

  tube = rounded(path, [0.0, 0.0, radius, 5.0, 0.0], Options { repeat_distance: 0.5 })
  expect tube.mesh.positions.size == positions and tube.pinches == pinches
  expect tube.bend_radii == [0.0, 0.0, got, got, 0.0]
}

test "two corners share the segment between them" {
  hook = path_of([(0, 0, 0), (5, 0, 0), (5, 0, 2), (0, 0, 2)])
  (fitting, cut) = (rounded(hook, [1.0]), rounded(hook, [3.0]))
  expect fitting.mesh.positions.size == 82 and fitting.pinches.is_empty()
  expect is_same_mesh(cut.mesh, fitting.mesh) and cut.pinches == pinches_at([1, 2], :radius_cut)
  expect "{cut.pinches[0]}" == "the corner at point 1 has less than its bend radius"

  uneven = rounded(hook, [0.0, 3.0, 0.5, 0.0])
  expect are_about(uneven.bend_radii, [0.0, 1.5, 0.5, 0.0])
  expect uneven.pinches == pinches_at([1], :radius_cut)

  alone = rounded(hook, [0.0, 2.0, 0.0, 0.0])
  expect alone.mesh.positions.size == 50 and alone.pinches.is_empty()
}

test "a square loop is rounded to a ring, which begins at its first frame" {
  square = path_of([(0, 0, 0), (4, 0, 0), (4, 0, 4), (0, 0, 4)])
  tube = rounded(square, [2.0], Options { ends: :looped })
  expect tube.mesh.positions.size == 144 and tube.mesh.triangles.size == 288
  expect tube.pinches.is_empty()

  centers = tube.mesh.positions.chunks(4).map(ring => ring[0].mix(ring[2], 0.5))
  expect centers.all(center => (center - point(2, 0, 2)).length().is_near(2.00764, 1e-4))
  expect is_about(centers[0], vec3(0.58038, 0.0, 0.58038))
  expect is_about(centers[0], tube.frames[0].origin)
}

test "slight corners stay where they are, and can still have their radius cut" {
  (ring, options) = (flat_ring(1.0, 64), Options { ends: :looped })
  (fitting, cut) = (rounded(ring, [0.9], options), rounded(ring, [1.1], options))
  expect fitting.mesh == sweep(ring, bar(), options).mesh and fitting.pinches.is_empty()
  expect cut.mesh == fitting.mesh and cut.pinches == pinches_at(indexes_below(64), :radius_cut)
  expect are_about(cut.bend_radii, List.filled(64, 0.99880))
}

test "scale and twist change evenly between frames, and a step is at the middle bend" {
  path = path_of([(0, 0, 0), (2, 0, 0), (2, 0, 0), (2, 0, 2)])
  options = Options {
    scales: [1.0, 2.0, 3.0, 3.0],
    twists: [0.0, 1.0, 1.0, 1.0],
    arc_step: pi / 6.0,
  }

  tube = rounded(path, [1.0], options)
  expect tube.pinches.is_empty() and tube.mesh.positions.size == 6 * 4 + 2

  // The path is horizontal, so a miter leaves the heights of the profile's axes as they were.
  heights = tube.mesh.positions[..24].chunks(4).map(ring => {
    ((ring[0].y - ring[1].y) / 0.2, (ring[0].y - ring[3].y) / 0.05)
  })

  expect are_about(heights.map(((x, y)) => x.hypot(y)), [1.0, 1.70291, 2.0, 3.0, 3.0, 3.0])
  expect are_about(heights.map(((x, y)) => x.atan2(y)), [0.0, 0.70291, 1.0, 1.0, 1.0, 1.0])
}

test "over-twisting is judged from ring to ring, and has the index of the frame before" {
  options = Options { twists: [0.0, 2.0, 2.0], arc_step: pi / 6.0 }
  expect rounded(elbow(), [1.0], options).pinches.is_empty()
  expect rounded(elbow(), [2.0], Options { ..options, twists: [0.0, 3.0, 3.0] }).pinches
    == pinches_at([0], :over_twisted)
}

test "a corner that's too sharp can be rounded, unless it goes straight back" {
  hairpin = path_of([(0, 0, 0), (10, 0, 0), (0, 0, 2)])
  expect sweep(hairpin, bar()).pinches == pinches_at([1], :too_sharp)
  tube = rounded(hairpin, [0.5])
  expect tube.mesh.positions.size == 78 and tube.pinches.is_empty()

  there_and_back = path_of([(0, 0, 0), (10, 0, 0), (5, 0, 0)])
  reversed = rounded(there_and_back, [0.5])
  expect reversed == sweep(there_and_back, bar())
  expect reversed.pinches == pinches_at([1], :too_sharp) and reversed.bend_radii == [0.0, 0.0, 0.0]
}

test "a rounded corner has each of its reasons once, however many of its bends have it" {
  (miter_limit, too_sharp) = each((1.03, pinches_at([1], :too_sharp)), (1.04, List<Pinch>()))
  options = Options { arc_step: 30.0.to_radians(), scales: [1.0, 0.0, 1.0], miter_limit }
  tube = sweep(elbow(), Profile.rectangle(0.06, 0.04), Options { ..options, bend_radii: [3.0] })
  expect tube.mesh.positions.size == 22 and are_about(tube.bend_radii, [0.0, 2.0, 0.0])
  expect tube.pinches == too_sharp + pinches_at([1], :no_width) + pinches_at([1], :radius_cut)
}

test "a bad radius, a wrong count and a bad step are each refused" {
  bad = each(-1.0, F64.nan(), 1.1e100)
  expect rounded(elbow(), [bad]) fails :bad_bend_radius(0)
  expect rounded(elbow(), [0.0, 1.0, bad]) fails :bad_bend_radius(2)
  expect rounded(elbow(), [1.0, 1.0]) fails :wrong_bend_radius_count
  expect "{SweepError.bad_bend_radius(2)}" == "bend radius 2 isn't between 0 and 1e100"
}

test "the arc step is from 0.001 to pi, with radii or without" {
  radii = List.filled(each(0, 1), 1.0)
  for arc_step in [0.0, 0.00099, 4.0, F64.nan()] {
    expect rounded(elbow(), radii, Options { arc_step }) fails :bad_arc_step
  }

  for arc_step in [0.001, pi] {
    expect rounded(elbow(), radii, Options { arc_step }).pinches.is_empty()
  }
}

fn staircase(count: Int) -> List<Vec3> {
  List.filled_by(count, at => point((at + 1) / 2, 0, at / 2))
}

test "a tube whose arcs make it too large is refused before they're made" {
  options = Options { bend_radii: [0.25], arc_step: 0.001 }
  expect sweep(staircase(10_000), Profile.circle(0.1, 32), options) fails :too_large

  // The bends of these arcs would take about 100 GB.
  expect sweep(staircase(300_000), Profile.circle(0.1, 3), options) fails :too_large
}

test "the limit on size counts every ring of an arc, along with steps" {
  // 427 bends, two ends and a step are one ring more than this profile allows.
  options = Options { bend_radii: [1.0], arc_step: pi / 2.0 / 427.0, scales: [1.0, 1.0, 1.0, 0.5] }
  path = elbow() + [point(2, 0, 2)]
  expect rounded(path, [1.0], options).mesh.positions.size == 430 * 4 + 2
  expect sweep(path, Profile.circle(0.1, 999_000), options) fails :too_large
}
