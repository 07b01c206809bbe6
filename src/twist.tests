import ./arcs { fit_arcs }
import ./geometry { Vec3 }
import ./repeats { find_runs }
import ./route { round_corners }
import ./shapes { GridPoint, circle, grid_path, is_close, path_of, point, spin_after, trefoil }
import ./spine { trace_joints }

fn twisted(
  path: [Vec3],
  is_loop: Bool,
  twist_at: fn(F64) -> F64,
  radius: F64 = 0.0,
) -> List<Joint> {
  runs = find_runs(path, is_loop)
  arcs = fit_arcs(path, runs.starts, is_loop, [radius], 0.1)
  route = round_corners(path, runs.starts, is_loop, arcs)
  var joints = trace_joints(route.points, is_loop, point(0, 1, 0))
  twists = List.filled_by(path.size, at => twist_at(F64(at)))
  apply_twist(edit joints, route.stretches, twists, is_loop, runs.closing)
  joints
}

// These are measured from the frames, and include the segment that closes the loop.
fn spins_of(joints: [Joint]) -> List<F64> {
  List.filled_by(joints.size, at => spin_after(joints, at))
}

fn spins_evenly(joints: [Joint]) -> Bool {
  spins = spins_of(joints)
  rate = spins.sum() / joints.sum(joint => joint.length)
  for at, joint in joints {
    if not spins[at].is_near(rate * joint.length, 1e-9) { return false }
  }

  true
}

test "a positive twist turns the profile's x axis toward its y axis" {
  joints = twisted(path_of([(0, 0, 0), (0, 0, 1)]), false, at => (at + 1.0) * pi / 2.0)
  expect is_close(joints[0].frame.normal, point(0, 1, 0))
  expect is_close(joints[1].frame.normal, point(-1, 0, 0))
}

test "a flat loop has no leftover twist" {
  expect spins_of(twisted(circle(2.0, 30), true, _ => 0.0)).all(spin => spin.abs() < 1e-9)
}

test "a knot's leftover twist is spread by length" {
  joints = twisted(trefoil(200), true, _ => 0.0)
  expect spins_evenly(joints)
  expect 2.0 < spins_of(joints).sum().abs() < pi
}

test "any loop closes evenly, with half a turn at most" (points: [GridPoint]) {
  joints = twisted(path_of([(3, 2, 1), (3, 3, 0), (0, 0, 0)]) + grid_path(points), true, _ => 0.0)
  expect spins_evenly(joints)
  expect spins_of(joints).sum().abs() <= pi + 1e-9
  for at, joint in joints { expect joint.twist.is_near(spin_after(joints, at), 1e-9) }
}

test "whole turns around a loop are kept, whether or not it repeats its first point" {
  ring = circle(2.0, 40)
  path = if each(false, true) { ring + [ring[0]] } else { ring }
  step = each(-1.0, 3.0) * tau / 40.0
  expect spins_of(twisted(path, true, at => at * step)).all(spin => spin.is_near(step, 1e-9))
}

test "a twist that swings back by itself is left as it is" {
  joints = twisted(circle(2.0, 40), true, at => (at * tau / 40.0).cos())
  for at, spin in spins_of(joints) {
    expect spin.is_near((F64(at + 1) * tau / 40.0).cos() - (F64(at) * tau / 40.0).cos(), 1e-9)
  }
}

test "a twist that doesn't close goes to the nearest whole turn, with no jump at the seam" {
  (total, turns) = each((1.0, 0.0), (3.0, 0.0), (4.0, 1.0), (-11.0, -2.0))
  spins = spins_of(twisted(circle(2.0, 100), true, at => at * total / 100.0))
  expect spins.sum().is_near(turns * tau, 1e-9)
  expect spins.all(spin => spin.abs() < 0.15)
}

test "a twist is spread by length through a loop's arcs, and on around its last stretch" {
  joints = twisted(circle(2.0, 5), true, at => at * tau / 5.0, 0.7)
  expect joints.size == 5 * 13
    and spins_evenly(joints)
    and spins_of(joints).sum().is_near(tau, 1e-9)
  for at, joint in joints { expect joint.twist.is_near(spin_after(joints, at), 1e-9) }
}
