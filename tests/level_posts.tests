// Level tubes with rings that are vertical, where every angle is level.
import math { pi, tau }
import random
import tubes { Ends, Options, Pinch, Profile, Tube, Vec3, sweep }
import vectors { vec3 }
import ../src/shapes { GridPoint, grid_path, is_close, path_of, point, spin_between }
import ./jobs { between, tubes_per_seed }
import ./level { is_upright, leveled, rail }

test "a post by itself is left as it is" {
  sign = each(1, -1)
  post = path_of([(0, 0, 0), (0, sign, 0), (0, 3 * sign, 0)])
  options = Options { twists: [0.1, 0.2, 0.3] }
  expect leveled(post, options) == sweep(post, rail(), options)
}

test "the posts at a rail's ends don't twist, whichever way it heads" {
  heading = tau * F64(each(0..12)) / 12.0
  (run, side) = (vec3(heading.cos(), 0.0, heading.sin()), vec3(heading.sin(), 0.0, -heading.cos()))
  path = path_of([(0, -2, 0), (0, -1, 0), (0, 0, 0)]) + [run, run - point(0, 1, 0)]
  tube = leveled(path, Options { bend_radii: [each(0.0, 0.2)] })
  expect tube.pinches.is_empty() and tube.frames.all(frame => is_close(frame.normal, side))
}

test "the turn between two flights is shared by the segments of the post that joins them" {
  tube = leveled(path_of([(0, 0, 0), (3, 2, 0), (3, 3, 0), (3, 7, 0), (3, 8, 0), (3, 10, 3)]))
  expect tube.pinches.is_empty() and tube.frames[5].binormal.y > 0.0
  for at, degrees in [0.0, 0.0, 30.0, 60.0, 90.0, 90.0] {
    angle = degrees.to_radians()
    expect is_close(tube.frames[at].normal, vec3(angle.sin(), 0.0, -angle.cos()))
  }
}

test "a post that has to turn too far is reported, until it's given another point" {
  (start, end) = (path_of([(0, 0, 0), (3, 0, 0)]), path_of([(3, 9, 0), (0, 9, 3)]))
  expect leveled(start + end).pinches == [Pinch { index: 1, reason: :over_twisted }]
  expect is_upright(leveled(start + end))
  expect leveled(start + [point(3, 1, 0)] + end).pinches.is_empty()
}

test "noise in a post doesn't spin it" (seed: u32) {
  var rng = random.new(seed)
  post = List.filled_by(20, at => point(0, at, 0) + vec3(rng.normal(), 0.0, rng.normal()) * 1e-6)
  tube = leveled([point(-1, 0, 0)][..] + post + [point(1, 19, 0)])
  expect tube.frames.all(frame => (frame.normal - point(0, 0, -1)).length() < 1e-4)
}

test "a post that leans by more than noise is leveled" {
  tube = leveled([point(-1, 0, 0), point(0, 0, 0), vec3(0.0, 1.0, 2e-4)])
  expect is_close(tube.frames[2].normal, point(1, 0, 0))
}

test "a loop has the same frames wherever it starts, even on a post" {
  path = path_of([(0, 0, 0), (4, 0, 0), (4, 1, 0), (4, 2, 0), (4, 3, 0), (4, 3, 4), (-1, 1, 3)])
  (start, options) = (each(1..7), Options { ends: :looped })
  (expected, tube) = (leveled(path, options), leveled(path[start..] + path[..start], options))
  expect tube.pinches.is_empty()
  for at, frame in tube.frames {
    expect is_close(frame.normal, expected.frames[(start + at) % 7].normal)
  }
}

test "a ramp that doubles back is right way up, by a half turn in the positive direction" {
  side = each(point(3, 0, 0), point(-3, 0, 0), point(1, 0, 2))
  path = [point(0, 0, 0), side + point(0, 2, 0), point(0, 4, 0)]
  tube = leveled(path)
  expect tube.pinches.is_empty() and [0, 2].all(at => tube.frames[at].binormal.y > 0.0)
  expect is_close(tube.frames[1].normal, -side.normalize_or_zero())

  uneven = leveled(path[..2] + [point(0, 3, 0)])
  expect is_upright(uneven) and uneven.pinches == [Pinch { index: 0, reason: :over_twisted }]
}

test "a ramp that very nearly doubles back is level at its bend too" {
  path = [point(0, 0, 0), point(3, 2, 0), vec3(0.0, 4.0, each(1e-7, 1e-4))]
  expect is_upright(leveled(path, Options { bend_radii: [each(0.0, 0.2)] }))
}

// These have posts, repeats, reversals and straight stretches, in any order.
test "any path is level, and its frame never flips on a straight stretch" (
  points: [GridPoint],
  ends: Ends,
) {
  path = grid_path(points)
  tube = leveled(path, Options { ends, bend_radii: [each(0.0, 0.3)] }) catch :too_few_points(_) {
    return
  }

  expect tube.frames.all(frame => frame.normal.y.abs() < 1e-9)
  for at in 1..path.size {
    (from, to) = (tube.frames[at - 1], tube.frames[at])
    direction = (path[at] - path[at - 1]).normalize() else from.tangent
    if is_close(from.tangent, direction) and is_close(to.tangent, direction) {
      expect from.normal.dot(to.normal) > 0.49
    }
  }
}
