// Checks the last segment of a twisted loop that doesn't repeat its first point.
import math { pi, tau }
import random
import tubes { Options, Vec3, sweep }
import vectors { vec3 }
import ../src/shapes { heading, is_about, path_of, point, rotate }
import ./helpers/examples { rail }
import ./helpers/jobs { between, tubes_per_seed }

// It's flat, and its first segment has this length.
fn square_loop(first: F64) -> List<Vec3> {
  rest = path_of([(2, 0, 0), (2, 0, 1), (2, 0, 2), (1, 0, 2), (0, 0, 2), (0, 0, 1)])
  [point(0, 0, 0), vec3(first, 0.0, 0.0)][..] + rest
}

fn even_twists(count: Int, step: F64) -> List<F64> { List.filled_by(count, at => step * F64(at)) }

// `banks` has how far each frame should be turned from upright.
fn check_banks(path: [Vec3], twists: [F64], banks: [F64]) {
  tube = sweep(path, rail(), Options { ends: :looped, twists })
  expect tube.pinches.is_empty()
  for at, frame in tube.frames {
    expect is_about(frame.binormal, rotate(point(0, 1, 0), frame.tangent, banks[at]))
  }
}

test "one short segment doesn't let the last one undo all of my twist" {
  check_banks(square_loop(0.1), even_twists(8, 0.2), [0.0, 0.185, 0.1, 0.15, 0.2, 0.25, 0.3, 0.35])
}

test "a twist that closes by itself is kept, whether it's even by point or by length" {
  path = each(square_loop(0.1), copy square_loop(1.0)[..7])
  twists = even_twists(path.size, pi / 4.0)
  check_banks(path, twists, twists)
}

test "however a loop's points are spaced, a twist that doesn't close isn't undone at the seam" (
  seed: u32,
) {
  var rng = random.new(seed)
  for _ in 0..tubes_per_seed {
    // Some points are moved back, nearly to the one before.
    count = rng.between(20, 60)
    ring = List.filled_by(count, at => {
      shift = if 0 < at < count - 1 and rng.chance(0.2) {
        between(edit rng, 0.5, 0.999)
      } else {
        0.0
      }

      heading(tau * (F64(at) - shift) / F64(count), 0.0)
    })

    step = between(edit rng, -3.0, 3.0) / F64(count)
    options = Options {
      ends: :looped,
      twists: even_twists(count, step),
      keep_level: rng.chance(0.5),
    }

    last = sweep(ring, rail(), options).frames[count - 1]

    // The last segment may take one step, and its share of the leftover is less than another.
    expect last.normal.y.atan2(last.binormal.y).abs() <= 2.0 * step.abs()
  }
}
