// The triangle mesh that a sweep returns.
import ./geometry { Vec3 }
import ./triangles { Triangle }

// Normals have their own indexes, as in an OBJ file, so that a crease doesn't split the surface.
pub data Mesh {
  positions: List<Vec3>,
  // Indexes into `positions`, counterclockwise when seen from outside.
  triangles: List<Triangle>,
  // These have a length of 1.
  normals: List<Vec3>,
  // For each triangle, the indexes into `normals` of its three corners.
  triangle_normals: List<Triangle>,
}
