// A step lies in one plane, where its faces can fold back over each other or over a cap.
import tubes { Ends, Options, Pinch, Profile, Vec3, sweep }
import vectors { vec2 }
import ../src/shapes { circle, point }
import ./helpers/examples { square }
import ./helpers/measure { lies_back_to_back }

// Returns the indexes of the steps that are reported, once the mesh has borne them out.
fn folded_steps(path: [Vec3], profile: Profile, ends: Ends, scales: [F64]) -> List<Int> {
  tube = sweep(path, profile, Options { ends, scales })
  reported = tube.pinches.filter(pinch => pinch.reason is :folded_step).map(pinch => pinch.index)
  for frame in tube.frames {
    expect lies_back_to_back(tube.mesh, frame) == reported.any(at => tube.frames[at] == frame)
  }

  reported
}

fn along_z(heights: [Int]) -> List<Vec3> { heights.map(z => point(0, 0, z)) }

test "a step out to a cap is reported" {
  tube = sweep(along_z([0, 1, 1]), square(2.0), Options { scales: [1.0, 1.0, 3.0] })
  expect tube.pinches == [Pinch { index: 1, reason: :folded_step }]
  expect "{tube.pinches[0]}" == "the step at point 1 folds back on itself"
  expect folded_steps(along_z([0, 0, 1]), square(2.0), :capped, [3.0, 1.0, 1.0]) == [0]
}

test "a step in to a cap, or out to an open end, is fine" {
  path = along_z([0, 0, 1, 1])
  expect folded_steps(path, square(2.0), :capped, [each(0.0, 1.0), 3.0, 3.0, each(0.0, 1.0)]) == []
  expect folded_steps(path, square(2.0), :open, [3.0, 1.0, 1.0, 3.0]) == []
}

test "steps at one point are reported if they turn back" {
  (path, ends) = (along_z([0, 0, 5, 5, 5, 9]), each(Ends.capped, Ends.open))
  expect folded_steps(path, square(2.0), ends, [1.0, 1.0, 1.0, 3.0, 2.0, 2.0]) == [2]
  expect folded_steps(path, square(2.0), ends, [3.0, 3.0, 3.0, 1.0, 2.0, 2.0]) == [2]
  expect folded_steps(path, square(2.0), ends, [1.0, 1.0, 1.0, 2.0, 3.0, 1.0]) == []
  expect folded_steps(path, square(2.0), ends, [1.0, 1.0, 3.0, 2.0, 1.0, 3.0]) == []
}

test "the steps on both sides of a loop's seam count together" {
  ring = circle(20.0, 3)
  path = [ring[0]] + ring + [ring[0]]
  expect folded_steps(path, square(2.0), :looped, [2.0, 1.0, 1.0, 1.0, 1.0]) == [0]
  expect folded_steps(path, square(2.0), :looped, [2.0, 1.0, 1.0, 1.0, 3.0]) == []
}

test "a step is reported if the profile leaves out (0, 0), and not if that's on its outline" {
  (left, is_folded) = each((1.0, true), (5e-7, true), (1e-16, false), (0.0, false), (-0.5, false))
  profile = Profile.polygon([vec2(left, 0.0), vec2(2.0, 0.0), vec2(2.0, 1.0), vec2(left, 1.0)])
  (path, scales) = (along_z([0, 1, 1, 2]), each([1.0, 1.0, 3.0, 3.0], [3.0, 3.0, 1.0, 1.0]))
  expected: List<Int> = if is_folded { [1] } else { [] }
  expect folded_steps(path, profile, :capped, scales) == expected
  expect folded_steps(path, profile, :capped, [1.0, 3.0, 3.0, 1.0]) == []
}
