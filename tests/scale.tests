import tubes { Options, Profile, sweep }
import vectors { vec2 }
import ../src/shapes { GridPoint, circle, grid_path, path_of, unpaired_edges }
import ./helpers/examples { square }
import ./helpers/measure { crosses_itself, volume }

test "a scale of 0 makes a tip" {
  mesh = sweep(path_of([(0, 0, 0), (0, 0, 3)]), square(1.0), Options { scales: [2.0, 0.0] }).mesh
  expect volume(mesh).is_near(4.0, 1e-9)
  expect unpaired_edges(mesh.triangles).is_empty()
}

test "a point that's repeated with a new scale makes a step" {
  path = path_of([(0, 0, 0), (0, 0, 5), (0, 0, 5), (0, 0, 6)])
  tube = sweep(path, square(1.0), Options { scales: [1.0, 1.0, 3.0, 3.0] })
  expect volume(tube.mesh).is_near(5.0 + 9.0, 1e-9)
  expect tube.frames[1] == tube.frames[2]
}

test "a loop's closing point makes a step only if its scale differs by more than float error" {
  (last_scale, ring_count) = each((1.0, 4), (1.0 + 1e-15, 4), (1.5, 5))
  ring = circle(9.0, 4)
  options = Options { ends: :looped, scales: [1.0, 1.1, 1.2, 1.3, last_scale] }
  expect sweep(ring + [ring[0]], square(1.0), options).mesh.positions.size == 4 * ring_count
}

test "scales are compared by the largest of them, even if there's a tip" {
  path = path_of([(0, 0, 0), (0, 0, 5), (0, 0, 5), (0, 0, 6)])
  (scale, ring_count) = each((1.0 + 1e-13, 3), (1.0 + 1e-11, 4))
  options = Options { ends: :open, scales: [0.0, 1.0, scale, 1.0] }
  expect sweep(path, square(1.0), options).mesh.positions.size == 4 * ring_count
}

test "steps and tips leave no holes" (points: [(GridPoint, u8)]) {
  path = path_of([(0, 0, 0), (3, 2, 1), (3, 3, 0)]) + grid_path(points.map(item => item.0))
  scales = List.filled(3, 1.0) + points.map(item => F64(item.1 % 3))
  mesh = sweep(path, square(1.0), Options { ends: each(:capped, :looped), scales }).mesh
  expect unpaired_edges(mesh.triangles).is_empty()
}

test "the faces of a ribbon that tapers into a bend don't cross" {
  lift = vec2(0.0, each(1.0, -1.0))
  ribbon = Profile.polygon(Profile.rectangle(2.0, 0.01).corners.map(corner => corner + lift))
  path = path_of([(0, 0, 0), (0, 0, 5), (5, 0, 5)])
  tube = sweep(path, ribbon, Options { scales: [0.5, 1.5, 0.5] })
  expect tube.pinches.is_empty() and not crosses_itself(tube.mesh, tube.mesh.triangles)
}

test "a bad scale is refused" {
  line = path_of([(0, 0, 0), (0, 0, 1)])
  expect sweep(line, square(1.0), Options { scales: [1.0, 1.0, 1.0] }) fails :wrong_scale_count
  scales: List<F64> = [1.0, each(-0.1, F64.nan(), 1e101)]
  expect sweep(line, square(1.0), Options { scales }) fails :bad_scale(1)
}
