import math { pi }
import tubes { Ends, Options, Pinch, PinchReason, Profile, Tube, sweep }
import vectors { vec2, vec3 }
import ../src/shapes { circle, path_of, point }
import ./helpers/examples { square }

fn indexes(tube: Tube, reason: PinchReason) -> List<Int> {
  tube.pinches.filter(pinch => pinch.reason == reason).map(pinch => pinch.index)
}

test "a right angle needs a leg that's longer than half of the profile's width" {
  (leg, is_tight) = each((1.01, false), (1.0, true), (0.5, true))
  path = [vec3(0.0, 0.0, -9.0), vec3(0.0, 0.0, 0.0), vec3(leg, 0.0, 0.0), vec3(9.0, 0.0, 0.0)]
  expected: List<Pinch> = if is_tight { [Pinch { index: 1, reason: :too_tight }] } else { [] }
  expect sweep(path, square(2.0)).pinches == expected
}

test "two bends that would each fit are too tight together, unless they turn opposite ways" {
  start = [vec3(0.0, 0.0, -9.0), vec3(0.0, 0.0, 0.0), vec3(1.5, 0.0, 0.0)]
  expect indexes(sweep(start + [vec3(1.5, 0.0, -9.0)], square(2.0)), :too_tight) == [1, 2]
  expect sweep(start + [vec3(1.5, 0.0, 9.0)], square(2.0)).pinches.is_empty()
}

test "a bend that's too tight is reported, even beside one that's a million times worse" {
  path = [vec3(20.0, 0.0, 1e7), vec3(0.0, 0.0, 0.0), vec3(0.0, 0.0, 0.5), vec3(9.0, 0.0, 0.5)]
  expect indexes(sweep(path, square(2.0), Options { miter_limit: 1e8 }), :too_tight) == [1, 2]
}

test "a bend is reported if it's too tight alone, however far its neighbor turns the same way" {
  turns = [1e-7, 1e-3, 1.0, 3.0, pi - 1e-5]
  (first, second) = (turns[each(0..5)], turns[each(0..5)])

  // The square reaches 1 from the path, so this is half of the leg that the second bend needs.
  corner = vec3(0.0, 0.0, (second / 2.0).tan() / 2.0)
  start = vec3(first.sin(), 0.0, -first.cos()) * 1e3
  path = [start, vec3(0.0, 0.0, 0.0), corner, corner + vec3(second.sin(), 0.0, second.cos()) * 1e3]
  options = Options { miter_limit: 1e8 }
  expect indexes(sweep(path, square(2.0), options), :too_tight).has(2)
  expect indexes(sweep(path.reversed(), square(2.0), options), :too_tight).has(1)
}

test "a ring pinches all around once the profile reaches its center" {
  options = Options { ends: :looped }
  expect sweep(circle(1.0, 100), Profile.circle(0.99), options).pinches.is_empty()
  expect indexes(sweep(circle(1.0, 100), Profile.circle(1.01), options), :too_tight).size == 100
}

test "a loop's closing segment is checked too" {
  path = path_of([(0, 0, 0), (0, 0, 20), (9, 0, 20), (1, 0, 0)])
  expect indexes(sweep(path, square(2.0), Options { ends: :looped }), :too_tight) == [0, 3]
}

test "an index counts the repeats before it, and names the first of its own" {
  path = path_of([(0, 0, -9), (0, 0, -9), (0, 0, -9), (0, 0, 0), (0, 0, 0), (1, 0, 0)])
  tube = sweep(path, square(2.0))
  expect tube.pinches.map(pinch => "{pinch}")
    == ["the bend at point 3 is too tight for the profile"]
}

test "every reason has the path's index, however many repeats come before it" {
  repeats = each(0, 3)
  path = List.filled(repeats, point(0, 0, -100)) + path_of([(0, 0, -100), (0, 0, 0), (1, 0, -100)])
  options = Options {
    scales: List.filled(repeats + 1, 1.0) + [0.0, 1.0],
    twists: List.filled(repeats + 2, 0.0) + [2.0],
  }

  expect sweep(path, square(2.0), options).pinches.map(pinch => "{pinch}") == [
    "the bend at point {repeats + 1} is past the miter limit",
    "the twist after point {repeats + 1} is more than a quarter turn",
    "the tube has no width at point {repeats + 1}",
  ]
}

test "only the part of the profile on the inside of the bend counts" {
  path = path_of([(0, 0, -9), (0, 0, 0), (1, 0, 0)])
  strip = Profile.rectangle(0.2, 8.0)
  expect sweep(path, strip).pinches.is_empty()
  expect indexes(sweep(path, strip, Options { twists: [1.5, 1.5, 1.5] }), :too_tight) == [1]

  fin = [vec2(0.0, -1.0), vec2(0.0, 1.0), vec2(-5.0, 0.0)]
  expect sweep(path, Profile.polygon(fin)).pinches.is_empty()
  expect indexes(sweep(path, Profile.polygon(fin.map(corner => -corner))), :too_tight) == [1]
}

test "the scale counts toward the profile's size" {
  path = path_of([(0, 0, -9), (0, 0, 0), (2, 0, 0)])
  expect sweep(path, square(2.0)).pinches.is_empty()
  expect indexes(sweep(path, square(2.0), Options { scales: [1.0, 3.0, 1.0] }), :too_tight) == [1]
}

test "each segment beside a step is judged by the ring that it's joined to" {
  short_after = path_of([(0, 0, -9), (0, 0, 0), (0, 0, 0), (2, 0, 0)])
  (grows, shrinks) =
    (Options { scales: [1.0, 1.0, 3.0, 3.0] }, Options { scales: [3.0, 3.0, 1.0, 1.0] })
  expected = [Pinch { index: 1, reason: :too_tight }]
  expect sweep(short_after, square(2.0), grows).pinches == expected
  expect sweep(short_after, square(2.0), shrinks).pinches.is_empty()
  expect sweep(short_after.reversed(), square(2.0), grows).pinches.is_empty()
  expect sweep(short_after.reversed(), square(2.0), shrinks).pinches == expected
}

test "an S bend is too tight if a twist puts one corner on the inside of both turns" {
  path = [vec3(0.0, 0.0, -9.0), vec3(0.0, 0.0, 0.0), vec3(1.5, 0.0, 0.0), vec3(1.5, 0.0, 9.0)]
  expect sweep(path, square(2.0)).pinches.is_empty()
  twisted = sweep(path, square(2.0), Options { twists: [0.0, 0.0, pi / 2.0, pi / 2.0] })
  expect indexes(twisted, :too_tight) == [1, 2]
}

test "a tight bend is reported beside any amount of twist" {
  path = path_of([(0, 0, -9), (0, 0, 0), (1, 0, 0)])
  options = Options { twists: [0.0, 0.0, each(1e10, 1e100)] }
  expect indexes(sweep(path, Profile.circle(2.0), options), :too_tight) == [1]
}

test "a bend past the miter limit is reported, and its miter is cut short" {
  path = path_of([(0, 0, -100), (0, 0, 0), (each(0, 10), 0, -100)])
  tube = sweep(path, square(2.0))
  expect tube.pinches == [Pinch { index: 1, reason: :too_sharp }]
  expect tube.mesh.positions.all(position => position.z <= 4.0)
}

test "the miter limit can be raised, and a limit of 1 allows a straight line" {
  hairpin = path_of([(0, 0, -100), (0, 0, 0), (10, 0, -100)])
  expect sweep(hairpin, square(2.0), Options { miter_limit: 30.0 }).pinches.is_empty()
  line = List.filled_by(50, at => vec3(0.1, 0.7, -0.3) * F64(at))
  expect sweep(line, square(2.0), Options { miter_limit: 1.0 }).pinches.is_empty()
}

test "a bend that goes straight back is reported, however high the miter limit is" {
  path = path_of([(0, 0, -1_000_000_000), (0, 0, 0), (each(0, 500), 0, -1_000_000_000)])
  expect indexes(sweep(path, square(2.0), Options { miter_limit: 1e8 }), :too_sharp) == [1]
}

test "a bend just short of that keeps its full miter" {
  path = path_of([(0, 0, -1_000_000_000), (0, 0, 0), (2000, 0, -1_000_000_000)])
  tube = sweep(path, square(2.0), Options { miter_limit: 1e8 })
  expect tube.pinches.is_empty() and tube.mesh.positions[4].x.is_near(1.0, 1e-3)
}

test "a twist of more than a quarter turn in one segment is reported, even a whole turn" {
  path = path_of([(0, 0, 0), (0, 0, 9), (0, 0, 18)])
  twists: List<F64> = [0.0, pi / 2.0, pi / 2.0 + each(1.6, -pi, 2.0 * pi)]
  expect sweep(path, square(2.0), Options { twists }).pinches
    == [Pinch { index: 1, reason: :over_twisted }]
}

test "a quarter turn may be over by a millionth, and no more" {
  (excess, count) = each((1.4e-7, 0), (2e-6, 1))
  options = Options { twists: [0.0, pi / 2.0 * (1.0 + excess)] }
  expect sweep(path_of([(0, 0, 0), (0, 0, 9)]), square(2.0), options).pinches.size == count
}

test "a twist of more than a quarter turn is reported in the segment that closes a loop" {
  ring = circle(9.0, 4)
  options = Options { ends: :looped, twists: [0.0, 1.0, 2.0, 3.0, 2.0 * pi] }
  expect sweep(ring + [ring[0]], square(2.0), options).pinches
    == [Pinch { index: 3, reason: :over_twisted }]
}

test "a scale of 0 is a pinch anywhere but at an end" {
  path = path_of([(0, 0, 0), (0, 0, 9), (9, 0, 9), (9, 0, 0), (5, 0, -5)])
  scales: List<F64> = [0.0, 1.0, 0.0, 1.0, 0.0]
  expect indexes(sweep(path, square(2.0), Options { scales }), :no_width) == [2]
  expect indexes(sweep(path, square(2.0), Options { scales, ends: :looped }), :no_width)
    == [0, 2, 4]
}

test "a scale that misses 0 only by float error is a pinch too" {
  path = List.filled_by(21, at => point(1, 1, at))
  sausages = List.filled_by(21, at => (pi * F64(at) / 10.0).sin().abs())
  expect sweep(path, square(2.0), Options { scales: sausages }).pinches
    == [Pinch { index: 10, reason: :no_width }]
}

test "a scale of 0 isn't hidden by one at the same point that's nearly 0" {
  path = path_of([(0, 0, 0), (0, 0, 1), (0, 0, 1), (0, 0, 2)])
  expect sweep(path, square(2.0), Options { scales: [1.0, 1e-13, 0.0, 1.0] }).pinches
    == [Pinch { index: 1, reason: :no_width }]
}

test "one segment with a tip at both ends has no width" {
  path = path_of([(0, 0, 0), (0, 0, 0), (0, 0, 9)])
  ends: Ends = each(:capped, :open)
  expect sweep(path, square(2.0), Options { ends, scales: [0.0, 0.0, 0.0] }).pinches
    == [Pinch { index: 0, reason: :no_width }]
  scales: List<F64> = each([0.0, 0.0, 1.0], [1.0, 1.0, 0.0], [0.0, 1.0, 0.0])
  expect sweep(path, square(2.0), Options { ends, scales }).pinches.is_empty()
}
