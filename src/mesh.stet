// The triangle mesh that a sweep returns.
import ./geometry { Vec3 }
import ./triangles { Triangle }

pub data Mesh {
  positions: List<Vec3>,
  // Indexes into `positions`, counterclockwise when seen from outside.
  triangles: List<Triangle>,
}
