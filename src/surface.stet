// Builds the mesh, by placing a ring of vertices at each joint.
import ./geometry { Vec2, Vec3 }
import ./mesh { Mesh }
import ./miter { Miter, mitered_axes }
import ./profile { Profile }
import ./spine { Joint }
import ./triangles { Diagonal, Ends, join_rings }

pub fn build_mesh(joints: [Joint], miters: [Miter], profile: Profile, ends: Ends) -> Mesh {
  sides = profile.corners.size
  axes = List.filled_by(joints.size, at => mitered_axes(joints[at], miters[at]))
  var positions = List<Vec3>()
  positions.reserve(joints.size * sides + 2)
  for at, joint in joints {
    for corner in profile.corners { positions.push(joint.frame.origin + axes[at].apply(corner)) }
  }

  if ends is :capped {
    for at in [0, joints.size - 1] {
      positions.push(joints[at].frame.origin + axes[at].apply(center_of(profile)))
    }
  }

  band_count = if ends is :looped { joints.size } else { joints.size - 1 }
  diagonals = List.filled_by(band_count, band => outer_diagonal(joints[band].twist))
  Mesh { positions, triangles: join_rings(diagonals, sides, ends) }
}

// A cap fans out from here, since a fan from a corner could have triangles with no area.
fn center_of(profile: Profile) -> Vec2 {
  var total = Vec2.zero()
  for corner in profile.corners { total += corner }
  total / F64(profile.corners.size)
}

// A twisted quad isn't flat, and this diagonal folds it outward. With the other, the two faces of a
// thin ribbon would pass through each other.
fn outer_diagonal(twist: F64) -> Diagonal {
  if twist > 0.0 { :backward } else { :forward }
}
