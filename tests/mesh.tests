import tubes { Ends, Mesh, Options, Profile, sweep }
import vectors { vec3 }
import ../src/shapes { GridPoint, circle, grid_path, path_of, point }

test "vertex buffers draw the same corners as the mesh" (points: [GridPoint], ends: Ends) {
  path = path_of([(3, 2, 1), (3, 3, 0), (0, 0, 0)]) + grid_path(points)
  mesh = sweep(path, Profile.rectangle(0.5, 0.2), Options { ends }).mesh
  buffers = mesh.to_vertex_buffers()
  expect buffers.triangles.size == mesh.triangles.size
  for at, triangle in buffers.triangles {
    for corner, vertex in triangle {
      expect buffers.positions[vertex] == mesh.positions[mesh.triangles[at][corner]]
      expect buffers.normals[vertex] == mesh.normals[mesh.triangle_normals[at][corner]]
    }
  }
}

test "vertex buffers double a position only at a crease" {
  torus = sweep(circle(3.0, 20), Profile.circle(1.0, 8), Options { ends: :looped }).mesh
  expect torus.to_vertex_buffers().positions.size == 20 * 8
  box = sweep(path_of([(0, 0, 0), (0, 0, 1)]), Profile.rectangle(1.0, 1.0)).mesh
  expect box.to_vertex_buffers().positions.size == 8 * 3 + 2
}

test "an OBJ file counts from 1, and pairs each position with its normal" {
  mesh = Mesh {
    positions: [point(0, 0, 0), point(1, 0, 0), vec3(0.0, 0.25, 0.0)],
    triangles: [[0, 1, 2]],
    normals: [point(0, 0, -1), point(0, 0, 1)],
    triangle_normals: [[1, 1, 0]],
  }

  expect mesh.to_obj() == "v 0 0 0\nv 1 0 0\nv 0 0.25 0\nvn 0 0 -1\nvn 0 0 1\nf 1//2 2//2 3//1\n"
}
