// Level tubes with rings that are vertical, where every angle is level, or that go over the top.
import math { pi, tau }
import random
import tubes { Ends, Options, Pinch, Vec3, sweep }
import vectors { vec3 }
import ../src/shapes {
  GridPoint, circle, grid_path, heading, is_about, is_close, path_of, point, sample,
}
import ./helpers/examples { hook, leveled, rail }
import ./helpers/jobs { between, tubes_per_seed }
import ./helpers/measure { is_upright }

test "a post by itself is left as it is" {
  sign = each(1, -1)
  post = path_of([(0, 0, 0), (0, sign, 0), (0, 3 * sign, 0)])
  options = Options { twists: [0.1, 0.2, 0.3] }
  expect leveled(post, options) == sweep(post, rail(), options)
}

test "the posts at a rail's ends don't twist, whichever way it heads" {
  bearing = tau * F64(each(0..12)) / 12.0
  (run, side) = (heading(bearing, 0.0), vec3(bearing.sin(), 0.0, -bearing.cos()))
  path = path_of([(0, -2, 0), (0, -1, 0), (0, 0, 0)]) + [run, run - point(0, 1, 0)]
  tube = leveled(path, Options { bend_radii: [each(0.0, 0.2)] })
  expect tube.pinches.is_empty() and tube.frames.all(frame => is_close(frame.normal, side))
}

test "the turn between two flights is shared by the segments of the post that joins them" {
  tube = leveled(path_of([(0, 0, 0), (3, 2, 0), (3, 3, 0), (3, 7, 0), (3, 8, 0), (3, 10, 3)]))
  expect tube.pinches.is_empty() and tube.frames[5].binormal.y > 0.0
  for at, degrees in [0.0, 0.0, 30.0, 60.0, 90.0, 90.0] {
    angle = degrees.to_radians()
    expect is_close(tube.frames[at].normal, vec3(angle.sin(), 0.0, -angle.cos()))
  }
}

test "a post that has to turn too far is reported, until it's given another point" {
  (start, end) = (path_of([(0, 0, 0), (3, 0, 0)]), path_of([(3, 9, 0), (0, 9, 3)]))
  expect leveled(start + end).pinches == [Pinch { index: 1, reason: :over_twisted }]
  expect is_upright(leveled(start + end))
  expect leveled(start + [point(3, 1, 0)] + end).pinches.is_empty()
}

test "noise in a post doesn't spin it" (seed: u32) {
  var rng = random.new(seed)
  post = List.filled_by(20, at => point(0, at, 0) + vec3(rng.normal(), 0.0, rng.normal()) * 1e-6)
  tube = leveled([point(-1, 0, 0)][..] + post + [point(1, 19, 0)])
  expect tube.frames.all(frame => (frame.normal - point(0, 0, -1)).length() < 1e-4)
}

// Its middle is `bow` out of plumb.
fn bowed_post(bow: F64) -> List<Vec3> {
  post = List.filled_by(5, at => vec3(0.0, F64(at) / 4.0, if at == 2 { bow } else { 0.0 }))
  [point(-1, 0, 0)][..] + post + [point(1, 1, 0)]
}

test "a post that's a few millimeters out of plumb doesn't spin" {
  path = bowed_post(each(0.001, 0.009))
  tube = leveled(path)
  expect tube.pinches.is_empty() and is_about(tube.frames[3].normal, point(0, 0, -1))
  for at, frame in sweep(path, rail()).frames {
    expect is_close(tube.frames[at].normal, frame.normal)
  }
}

test "a post that wanders within 0.02 radians of plumb turns as a plumb one does" (seed: u32) {
  var rng = random.new(seed)
  for _ in 0..tubes_per_seed {
    var path = path_of([(-1, 0, 0), (0, 0, 0)])
    for _ in 0..rng.between(2, 8) {
      lean = if rng.chance(0.3) { 0.02 } else { between(edit rng, 0.0, 0.02) }
      path.push(path[path.size - 1] + heading(tau * rng.float(), pi / 2.0 - lean))
    }

    var plumb = path[..1] + path[1..].map(point => vec3(0.0, point.y, 0.0))
    if rng.chance(0.7) {
      flight = heading(between(edit rng, -2.5, 2.5), rng.float() / 2.0)
      path.push(path[path.size - 1] + flight)
      plumb.push(plumb[plumb.size - 1] + flight)
    }

    frames = leveled(path).frames
    for at, frame in leveled(plumb).frames {
      expect (frames[at].normal - frame.normal).length() < 0.05
    }
  }
}

test "a post that's bowed past the limit is leveled, and so spins" {
  tube = leveled(bowed_post(0.02))
  expect tube.pinches.is_empty() and is_about(tube.frames[3].binormal, point(0, 0, -1))
  expect tube.frames.all(frame => frame.normal.y.abs() < 1e-9)
}

test "a post that leans by more than 0.02 radians is leveled" {
  tube = leveled([point(-1, 0, 0), point(0, 0, 0), vec3(0.0, 1.0, 0.020002.tan())])
  expect is_close(tube.frames[2].normal, point(1, 0, 0))
}

test "a loop has the same frames wherever it starts, even on a post" {
  path = path_of([(0, 0, 0), (4, 0, 0), (4, 1, 0), (4, 2, 0), (4, 3, 0), (4, 3, 4), (-1, 1, 3)])
  (start, options) = (each(1..7), Options { ends: :looped })
  (expected, tube) = (leveled(path, options), leveled(path[start..] + path[..start], options))
  expect tube.pinches.is_empty()
  for at, frame in tube.frames {
    expect is_close(frame.normal, expected.frames[(start + at) % 7].normal)
  }
}

test "a ramp that doubles back is right way up, by a half turn in the positive direction" {
  side = each(point(3, 0, 0), point(-3, 0, 0), point(1, 0, 2))
  path = [point(0, 0, 0), side + point(0, 2, 0), point(0, 4, 0)]
  tube = leveled(path)
  expect tube.pinches.is_empty() and [0, 2].all(at => tube.frames[at].binormal.y > 0.0)
  expect is_close(tube.frames[1].normal, -side.normalize_or_zero())

  uneven = leveled(path[..2] + [point(0, 3, 0)])
  expect is_upright(uneven) and uneven.pinches == [Pinch { index: 0, reason: :over_twisted }]
}

test "a ramp that very nearly doubles back is level at its bend too" {
  path = [point(0, 0, 0), point(3, 2, 0), vec3(0.0, 4.0, each(1e-7, 1e-4, 0.05))]
  expect is_upright(leveled(path, Options { bend_radii: [each(0.0, 0.2)] }))
}

fn upside_down_over(first: Int, last: Int) -> List<Pinch> {
  List.filled_by(last - first + 1, at => Pinch { index: first + at, reason: :upside_down })
}

test "a rail that goes up a post and back over itself doesn't flip" {
  path = if each(false, true) { hook() } else { hook()[..2] + [point(3, 1, 0)] + hook()[2..] }
  tube = leveled(path, Options { bend_radii: [each(0.0, 0.2)] })
  expect tube.pinches == upside_down_over(path.size - 3, path.size - 1)
  expect tube.frames.all(frame => is_close(frame.normal, point(0, 0, -1)))
}

test "a half turn of my own rights a rail that has gone over the top" {
  tube = leveled(hook(), Options { twists: [0.0, 0.0, pi / 2.0, pi, pi] })
  expect tube.pinches.is_empty() and is_close(tube.frames[4].binormal, point(0, 1, 0))
}

test "a rail is right way up after a post that leans a little, in any direction" {
  angle = tau * F64(each(0..36)) / 36.0
  lean = vec3(0.001 * angle.cos(), 1.0, 0.001 * angle.sin())
  path = [point(-1, 0, 0), point(0, 0, 0), lean, lean * 2.0, lean * 2.0 + point(0, 0, 1)]

  // The rail may begin with the post.
  tube = leveled(path[each(0, 1)..])
  expect is_close(tube.frames[tube.frames.size - 1].binormal, point(0, 1, 0))
}

test "a rail that starts or ends on a post that leans back over it doesn't twist" {
  path = [vec3(0.01, -1.0, 0.0), point(0, 0, 0), point(3, 0, 0), vec3(2.99, -1.0, 0.0)]
  expect leveled(path).frames.all(frame => is_close(frame.normal, point(0, 0, -1)))
}

test "a loop that starts on a post that leans back is right way up on its stair" {
  post = [vec3(-0.01, 1.0, 0.0), vec3(-0.02, 2.0, 0.0)]
  stair = path_of([(9, 2, 0), (9, 1, 9), (-9, 0, 9), (-9, 0, 0), (0, 0, 0)])
  tube = leveled(post[..] + stair, Options { ends: :looped })
  expect tube.pinches.is_empty() and tube.frames[1..].all(frame => frame.binormal.y > 0.0)
}

test "a ring that stands on its edge doesn't twist, even in 32-bit floats" {
  (count, first, last) = each((10, 6, 9), (12, 7, 11), (33, 18, 31), (64, 36, 60))
  ring = circle(2.0, count).map(point => {
    vec3(0.6 * point.x, point.y, 0.8 * point.x).to_f32().to_f64()
  })

  tube = leveled(ring, Options { ends: each(:capped, :looped) })
  expect tube.pinches == upside_down_over(first, last)
  expect tube.frames.all(frame => (frame.normal - tube.frames[0].normal).length() < 1e-4)
}

test "a ring on its edge that leans a little doesn't flip at its sides" {
  ring = sample(64, a => vec3(a.cos(), a.sin(), 0.001 * a.sin()))
  tube = leveled(ring, Options { ends: :looped })
  expect tube.frames.all(frame => frame.normal.z > 1.0.to_radians().cos())
  expect is_about(tube.frames[16].binormal, point(0, 1, 0))
  expect is_about(tube.frames[48].binormal, point(0, -1, 0))
  expect tube.pinches == upside_down_over(36, 60)
}

test "such a ring doesn't spin, wherever its points fall and whichever way it faces" (seed: u32) {
  var rng = random.new(seed)
  for _ in 0..tubes_per_seed {
    (bearing, lean) = (tau * rng.float(), between(edit rng, -0.001, 0.001))
    (across, rising) = (heading(bearing, 0.0), heading(bearing + pi / 2.0, pi / 2.0 - lean))
    phase = if rng.chance(0.5) { 0.0 } else { tau * rng.float() }
    ring =
      sample(rng.between(12, 400), a => across * (a + phase).cos() + rising * (a + phase).sin())
    frames = leveled(ring, Options { ends: :looped }).frames
    expect frames.all(frame => (frame.normal - frames[0].normal).length() < 0.11)
  }
}

test "a loop that goes over the top only once is level, and takes its half turn on the post" {
  (path, options) = (hook()[..3] + path_of([(-20, 2, 0), (-20, 2, 20)]), Options { ends: :looped })
  tube = leveled(path, options)
  expect is_upright(tube) and tube.pinches == [Pinch { index: 1, reason: :over_twisted }]
  expect leveled(path[..2] + [point(3, 1, 0)] + path[2..], options).pinches.is_empty()
}

// These have posts, repeats, reversals and straight stretches, in any order.
test "any path is level, and its frame never flips on a straight stretch" (
  points: [GridPoint],
  ends: Ends,
) {
  path = grid_path(points)
  tube = leveled(path, Options { ends, bend_radii: [each(0.0, 0.3)] }) catch :too_few_points(_) {
    return
  }

  expect tube.frames.all(frame => frame.normal.y.abs() < 1e-9)
  for at in 1..path.size {
    (from, to) = (tube.frames[at - 1], tube.frames[at])
    direction = (path[at] - path[at - 1]).normalize() else from.tangent
    if is_close(from.tangent, direction) and is_close(to.tangent, direction) {
      expect from.normal.dot(to.normal) > 0.49
    }
  }
}
