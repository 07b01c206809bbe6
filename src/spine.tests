import math { tau }
import vectors { vec3 }
import ./repeats { find_runs }
import ./shapes {
  GridPoint, grid_path, is_close, is_orthonormal, path_of, point, sample, spin_after,
}

fn joints_of(path: [Vec3], is_loop: Bool = false) -> List<Joint> {
  trace_joints(find_runs(path, is_loop).starts.map(index => path[index]), is_loop, point(0, 1, 0))
}

test "a path along z keeps the profile's own axes" {
  for joint in joints_of(path_of([(0, 0, 0), (0, 0, 1), (0, 0, 1), (0, 0, 5)])) {
    expect joint.frame.normal == point(1, 0, 0) and joint.frame.binormal == point(0, 1, 0)
  }
}

test "a path that starts straight up or down still has a frame" {
  joints = joints_of(path_of([(0, 0, 0), (0, each(1, -1), 0)]))
  expect joints.all(joint => is_orthonormal(joint.frame))
}

test "a long slanted line keeps one frame" {
  joints = joints_of(List.filled_by(5000, at => vec3(0.1, 0.7, -0.3) * F64(at)))
  expect joints.all(joint => is_close(joint.frame.normal, joints[0].frame.normal))
}

test "a horizontal S bend stays upright, where a Frenet frame would flip" {
  joints = joints_of(sample(50, t => vec3(t, 0.0, t.sin())))
  expect joints.all(joint => is_close(joint.frame.binormal, point(0, 1, 0)))
}

test "a path that goes straight back stays upright" {
  joints = joints_of(path_of([(0, 0, 0), (3, 0, 1), (0, 0, 0), (6, 0, 2)]))
  expect joints.all(joint => is_close(joint.frame.binormal, point(0, 1, 0)))
}

test "on a helix, the frame lags the curve's own normal by its torsion" {
  (rise, count) = (0.5, 2000)
  joints = joints_of(sample(count, t => vec3(t.cos(), t.sin(), rise * t)))
  angles = [500, 1000].map(at => {
    frame = joints[at].frame
    inward = vec3(-frame.origin.x, -frame.origin.y, 0.0)
    inward.dot(frame.binormal).atan2(inward.dot(frame.normal))
  })

  expected = tau / 4.0 * rise / (1.0 + rise * rise).sqrt()
  expect (angles[1] - angles[0]).floor_mod(tau).is_near(expected, 1e-5)
}

test "no frame spins about the path" (points: [GridPoint]) {
  joints = joints_of(path_of([(3, 2, 1), (0, 0, 0)]) + grid_path(points))
  expect joints.all(joint => is_orthonormal(joint.frame))
  for at in 0..joints.size - 1 { expect spin_after(joints, at).abs() < 1e-9 }
}
