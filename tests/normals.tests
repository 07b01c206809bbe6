import math { pi }
import tubes { Ends, Mesh, Options, Profile, Vec3, sweep }
import vectors { vec3 }
import ../src/shapes { GridPoint, circle, grid_path, is_close, path_of, point }
import ./helpers/measure { facing }

// Checks the normal at each corner of each triangle, given its position and the triangle's facing.
fn all_normals(mesh: Mesh, is_right: fn(Vec3, Vec3, Vec3) -> Bool) -> Bool {
  if mesh.triangle_normals.size != mesh.triangles.size { return false }
  for at, triangle in mesh.triangles {
    face = facing(mesh, triangle).normalize_or_zero()
    for corner, index in triangle {
      normal = mesh.normals[mesh.triangle_normals[at][corner]]
      if not is_right(normal, mesh.positions[index], face) { return false }
    }
  }

  true
}

fn is_flat_shaded(mesh: Mesh) -> Bool {
  all_normals(mesh, (normal, _, face) => is_close(normal, face))
}

test "a square tube with sharp bends and a step is flat all over" {
  path = path_of([(0, 0, 0), (0, 0, 9), (9, 0, 9), (9, 5, 9), (9, 5, 9), (9, 9, 9)])
  options = Options { scales: [1.0, 1.0, 1.0, 1.0, 2.0, 2.0] }
  expect is_flat_shaded(sweep(path, Profile.rectangle(1.0, 2.0), options).mesh)
}

test "a cylinder is smooth however few sides it has, and its caps are flat" {
  mesh = sweep(path_of([(0, 0, 0), (0, 0, 1), (0, 0, 4)]), Profile.circle(1.0, each(3, 24))).mesh
  expect all_normals(mesh, (normal, position, face) => {
    is_close(normal, if face.z.abs() > 0.5 { face } else { vec3(position.x, position.y, 0.0) })
  })
}

test "a cone's normals lean with its slope, even at the tip" {
  options = Options { ends: :open, scales: [1.0, 0.0] }
  mesh = sweep(path_of([(0, 0, 0), (0, 0, 1)]), Profile.circle(1.0), options).mesh
  expect all_normals(mesh, (normal, _, _) => normal.z.is_near(0.5.sqrt(), 1e-9))
}

test "a torus has one normal for each vertex, pointing away from its core" {
  mesh = sweep(circle(3.0, 64), Profile.circle(1.0), Options { ends: :looped }).mesh
  expect mesh.normals.size == mesh.positions.size
  expect all_normals(mesh, (normal, position, _) => {
    core = vec3(position.x, position.y, 0.0).normalize_or_zero() * 3.0
    (normal - (position - core)).length() < 0.003
  })
}

test "the crease angle decides which corners and bends are sharp" {
  path = path_of([(0, 0, 0), (0, 0, 9), (1, 0, 18)])
  polygon = Profile.polygon(Profile.circle(1.0, 12).corners)
  expect sweep(path, polygon, Options { ends: :open }).mesh.normals.size == 3 * 12
  expect is_flat_shaded(sweep(path, polygon, Options { crease_angle: 0.05 }).mesh)
  crease_angle = each(-0.1, pi + 0.1, F64.nan())
  expect sweep(path, polygon, Options { crease_angle }) fails :bad_crease_angle
}

test "no normal is behind its triangle, even in a short, hard twist" {
  path = [vec3(0.0, 0.0, 0.0), vec3(0.0, 0.0, 0.1), vec3(0.0, 0.0, 0.2)]
  mesh = sweep(path, Profile.rectangle(2.0, 0.5), Options { twists: [0.0, 1.4, 0.0] }).mesh
  expect all_normals(mesh, (normal, _, face) => normal.dot(face) > 0.0)
}

test "a tube with no width has its profile's normals" {
  options = Options { ends: :open, scales: [0.0, 0.0] }
  mesh = sweep(path_of([(0, 0, 0), (0, 0, 1)]), Profile.circle(1.0, 4), options).mesh
  expect is_close(mesh.normals[0], point(1, 0, 0)) and is_close(mesh.normals[1], point(0, 1, 0))
}

test "normals have a length of 1, even where the tube folds" (points: [GridPoint], ends: Ends) {
  path = path_of([(3, 2, 1), (3, 3, 0), (0, 0, 0)]) + grid_path(points)
  mesh = sweep(path, Profile.rectangle(2.0, 2.0), Options { ends }).mesh
  expect all_normals(mesh, (normal, _, _) => normal.length().is_near(1.0, 1e-9))
}
