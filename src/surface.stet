// Builds the mesh, by placing the profile at each ring.
import ./geometry { Vec2, Vec3 }
import ./mesh { Mesh }
import ./miter { Axes, Miter, mitered_axes }
import ./profile { Profile }
import ./rings { Ring, twist_between }
import ./spine { Joint }
import ./triangles { Diagonal, Ends, after, join_rings }

pub fn build_mesh(
  rings: [Ring],
  joints: [Joint],
  miters: [Miter],
  profile: Profile,
  ends: Ends,
) -> Mesh {
  axes = List.filled_by(joints.size, at => mitered_axes(joints[at], miters[at]))
  positions = place_vertices(rings, joints, axes, profile, ends)
  band_count = if ends is :looped { rings.size } else { rings.size - 1 }
  diagonals = List.filled_by(band_count, band => {
    outer_diagonal(twist_between(rings[band], rings[after(band, rings.size)], joints))
  })

  Mesh { positions, triangles: join_rings(diagonals, profile.corners.size, ends) }
}

fn place_vertices(
  rings: [Ring],
  joints: [Joint],
  axes: [Axes],
  profile: Profile,
  ends: Ends,
) -> List<Vec3> {
  var positions = List<Vec3>()
  positions.reserve(rings.size * profile.corners.size + 2)
  for ring in rings {
    for corner in profile.corners { positions.push(place(corner, ring, joints, axes)) }
  }

  if ends is :capped {
    center = center_of(profile)
    positions.push(place(center, rings[0], joints, axes))
    positions.push(place(center, rings[rings.size - 1], joints, axes))
  }

  positions
}

fn place(point: Vec2, ring: Ring, joints: [Joint], axes: [Axes]) -> Vec3 {
  joints[ring.joint].frame.origin + axes[ring.joint].apply(point * ring.scale)
}

// A cap fans out from here, since a fan from a corner could have triangles with no area.
fn center_of(profile: Profile) -> Vec2 {
  var total = Vec2.zero()
  for corner in profile.corners { total += corner }
  total / F64(profile.corners.size)
}

// A twisted quad isn't flat, and this diagonal folds it outward. With the other, the two faces of a
// thin ribbon would pass through each other.
fn outer_diagonal(twist: F64) -> Diagonal {
  if twist > 0.0 { :backward } else { :forward }
}
