// Checks angles that are exactly at a limit, where rounding mustn't decide the answer.
import tubes { Vec3 }
import vectors { vec3 }
import ../src/shapes { is_close, path_of, point }
import ./level { leveled }
import ./rounding { pinches_at }

// A ramp with a landing that runs back over it.
fn ramp(pitch: F64, length: F64) -> List<Vec3> {
  (run, rise) = (length * pitch.cos(), length * pitch.sin())
  [point(0, 0, 0), point(1, 0, 0), vec3(1.0 + run, rise, 0.0), vec3(run - 1.0, rise, 0.0)]
}

test "a ramp of 70 degrees isn't steep, whatever its length" {
  tube = leveled(ramp(70.0.to_radians() + each(0.0, 9e-7), F64(each(1..=5))))
  expect tube.pinches == pinches_at([1], :over_twisted)
  expect is_close(tube.frames[3].binormal, point(0, 1, 0))
}

test "a ramp that's over 1e-6 radians past that is" {
  expect leveled(ramp(70.0.to_radians() + 1.1e-6, 1.0)).pinches == pinches_at([2, 3], :upside_down)
}

test "a straight stretch of 70 degrees after a post doesn't flip" {
  pitch = each(70.0, 69.99).to_radians()
  flight =
    List.filled_by(4, at => vec3(0.25 - F64(at) * pitch.cos(), 2.0 + F64(at) * pitch.sin(), 0.0))
  tube = leveled(path_of([(0, 0, -3), (0, 0, 0), (0, 1, 0)]) + flight)
  expect tube.pinches == pinches_at([2], :over_twisted)
  expect tube.frames[3..].all(frame => is_close(frame.normal, point(0, 0, 1)))
}
