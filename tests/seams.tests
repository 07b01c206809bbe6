// Checks the last segment of a twisted loop that doesn't repeat its first point.
import math { pi }
import tubes { Options, Vec3, sweep }
import vectors { vec3 }
import ../src/shapes { path_of, point, rotate }
import ./level { rail }
import ./rounding { is_about }

// It's flat, and its first segment has this length.
fn square_loop(first: F64) -> List<Vec3> {
  rest = path_of([(2, 0, 0), (2, 0, 1), (2, 0, 2), (1, 0, 2), (0, 0, 2), (0, 0, 1)])
  [point(0, 0, 0), vec3(first, 0.0, 0.0)][..] + rest
}

fn even_twists(count: Int, step: F64) -> List<F64> { List.filled_by(count, at => step * F64(at)) }

// `banks` has how far each frame should be turned from level.
fn check_banks(path: [Vec3], twists: [F64], banks: [F64]) {
  tube = sweep(path, rail(), Options { ends: :looped, twists })
  expect tube.pinches.is_empty()
  for at, frame in tube.frames {
    expect is_about(frame.binormal, rotate(point(0, 1, 0), frame.tangent, banks[at]))
  }
}

test "one short segment doesn't let the last one undo all of my twist" {
  check_banks(square_loop(0.1), even_twists(8, 0.2), [0.0, 0.185, 0.1, 0.15, 0.2, 0.25, 0.3, 0.35])
}

test "a twist that closes by itself is kept, whether it's even by point or by length" {
  path = each(square_loop(0.1), copy square_loop(1.0)[..7])
  twists = even_twists(path.size, pi / 4.0)
  check_banks(path, twists, twists)
}
