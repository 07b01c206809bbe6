// Examples of level rails that run upside down, and of what's reported for them.
import math { pi }
import tubes { Options, Pinch, Vec3, sweep }
import vectors { vec3 }
import ../src/shapes { is_about, is_close, path_of, point }
import ./helpers/examples { hook, leveled, pinches_at, rail }

fn half_turn_stair(newel: Vec3, well: F64) -> List<Vec3> {
  [
    point(0, 0, 0),
    point(3, 2, 0),
    newel,
    vec3(0.0, newel.y + 2.0, well),
    vec3(-1.0, newel.y + 2.0, well),
  ]
}

fn switchback() -> List<Vec3> {
  [point(0, 0, 0), point(3, 2, 0), vec3(3.0, 2.5, 0.0), vec3(0.0, 4.5, 0.0)]
}

fn rail_with_return() -> List<Vec3> {
  path_of([(3, -2, 0), (0, -2, 0), (0, 0, 0), (3, 0, 0), (33, 20, 0), (36, 20, 0)])
    .map(point => point / 10.0)
}

test "the upper flight and the landing of a tight half-turn stair are reported" {
  (newel, well) = each((vec3(3.0, 2.4, 0.0), 0.2), (vec3(3.0, 2.7, 0.08), 0.08))
  tube = leveled(half_turn_stair(newel, well))
  expect is_close(tube.frames[4].binormal, point(0, -1, 0))
  expect tube.pinches == pinches_at([2, 3, 4], :upside_down)
  expect "{tube.pinches[0]}" == "the tube is upside down at point 2"
}

test "a slightly wider winder is only over-twisted" {
  expect leveled(half_turn_stair(vec3(3.0, 2.7, 0.09), 0.09)).pinches
    == pinches_at([1], :over_twisted)
}

test "a switchback with a post is reported, but only if it's kept level" {
  options = Options { bend_radii: [each(0.0, 0.1)] }
  expect leveled(switchback(), options).pinches == pinches_at([2, 3], :upside_down)
  expect sweep(switchback(), rail(), options).pinches.is_empty()
}

test "a repeat of a point that's upside down isn't reported" {
  path = [0, 0, 1, 2, 2, 3, 3].map(at => switchback()[at])
  expect leveled(path).pinches == pinches_at([3, 5], :upside_down)
}

test "the flight after a return is reported, and so is the return after a flight" {
  options = Options { twists: List.filled(6, each(0.0, 0.1)) }
  expect leveled(rail_with_return(), options).pinches == pinches_at([2, 3, 4, 5], :upside_down)
  expect leveled(rail_with_return().reversed()).pinches == pinches_at([4, 5], :upside_down)
}

test "a point isn't reported if my own twist rights it, or is what turns it over" {
  tube = leveled(rail_with_return(), Options { twists: List.filled(6, pi) })
  expect tube.pinches.is_empty() and is_close(tube.frames[5].binormal, point(0, 1, 0))
  expect is_close(tube.frames[0].binormal, point(0, -1, 0))
}

test "a rail on its side is only upside down once it's over 1e-6 radians below horizontal" {
  (below, is_reported) = each((0.0, false), (9e-7, false), (1.1e-6, true))
  options = Options { twists: List.filled(6, each(1.0, -1.0) * (pi / 2.0 - below)) }
  pinches = leveled(rail_with_return(), options).pinches
  expect pinches.has(Pinch { index: 5, reason: :upside_down }) == is_reported
}

test "a hook is righted at the next winder, so a half turn has to come off where the reports end" {
  path = hook() + path_of([(-3, 4, 0), (-3, 5, 1), (0, 7, 1)])
  plain = leveled(path)
  expect plain.frames[4].binormal.y < 0.0 and plain.frames[5..].all(frame => frame.binormal.y > 0.0)
  expect plain.pinches
    == pinches_at([2, 3], :upside_down)
      + pinches_at([4], :over_twisted)
      + pinches_at([4], :upside_down)

  twists = [0.0, 0.5, 1.0, 1.0, 1.0, 2.0, 2.0, 2.0].map(half_turns => half_turns * pi)
  tube = leveled(path, Options { twists })
  expect tube.pinches.is_empty() and is_about(tube.frames[7].binormal, vec3(-0.55470, 0.83205, 0.0))
}

// Three flights with no landings. The middle one rises by 2, and the others by `rise`.
fn zigzag(rise: Int) -> List<Vec3> {
  path_of([(0, 0, 0), (3, rise, 0), (0, rise + 2, 0), (3, 2 * rise + 2, 0)])
}

test "a zigzag's middle flight is reported, though no frame is upside down" {
  tube = leveled(zigzag(each(1, 2)))
  expect tube.frames.all(
    frame => is_close(frame.normal, point(0, 0, -1)) and frame.binormal.y >= 0.0
  )
  expect tube.pinches == pinches_at([1], :rolled_over)
  expect "{tube.pinches[0]}" == "the tube is upside down between point 1 and the next"
}

test "a zigzag isn't reported if it's rounded, righted by my own twist, or not kept level" {
  path = zigzag(each(1, 2))
  expect leveled(path, Options { bend_radii: [0.2] }).pinches
    .all(pinch => pinch.reason is :over_twisted)
  expect leveled(path, Options { twists: List.filled(4, pi) }).pinches.is_empty()
  expect sweep(path, rail()).pinches.is_empty()
}

test "a flight that's rolled over has its path index, after near repeats and with any up" {
  start = [point(0, 0, 0), vec3(1e-7, 0.0, 0.0), point(3, 0, 1), vec3(3.0, 1e-7, 1.0)]
  options = Options { up: point(0, 0, 2), repeat_distance: 1e-6 }
  tube = leveled(start[..] + path_of([(0, 0, 3), (3, 0, 4)]), options)
  expect tube.pinches == pinches_at([2], :rolled_over) and tube.mesh.positions.size == 18
  expect tube.frames.all(frame => is_about(frame.normal, point(0, 1, 0)))
}

test "a loop's flight is reported as rolled over, even if it's the closing segment" {
  path = path_of([(0, 3, 0), (3, 4, 0), (3, 4, 5), (-3, -1, 5), (-3, -1, 0), (0, 0, 0), (3, 1, 0)])
  (start, index) = each((0, 6), (5, 1))
  expect leveled(path[start..] + path[..start], Options { ends: :looped }).pinches
    == pinches_at([index], :rolled_over)
}

test "a loop on its edge is upside down or flips, depending on its first point" {
  corners = path_of([(0, 0, 0), (3, 0, 0), (3, 2, 0)])
  (start, pinches, top_z) = each(
    (0, pinches_at([2], :upside_down), -1),
    (1, pinches_at([0, 1], :over_twisted), 1),
    (2, pinches_at([0, 2], :over_twisted), 1),
  )

  tube = leveled(corners[start..] + corners[..start], Options { ends: :looped })
  expect tube.pinches == pinches
  for frame in tube.frames {
    expect is_about(frame.normal, point(0, 0, if frame.origin == corners[2] { top_z } else { -1 }))
  }
}
