// Measurements of a finished tube, which use only what a caller sees.
import arrays
import tubes { Mesh, Triangle, Vec3 }

// Returns the direction that a triangle faces, with a length of twice its area.
pub fn facing(mesh: Mesh, triangle: Triangle) -> Vec3 {
  [a, b, c] = arrays.map(triangle, index => mesh.positions[index])
  (b - a).cross(c - a)
}

// This is negative for a mesh that's inside out.
pub fn volume(mesh: Mesh) -> F64 {
  mesh.triangles.sum(triangle => mesh.positions[triangle[0]].dot(facing(mesh, triangle))) / 6.0
}
