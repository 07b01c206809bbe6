// Builds the mesh, by placing the profile at each ring.
import ./geometry { Vec2, Vec3 }
import ./mesh { Mesh }
import ./miter { Miter }
import ./normals { find_normals }
import ./options { Options }
import ./profile { Profile }
import ./rings { Ring, Section, section_of, twist_between }
import ./spine { Joint }
import ./triangles { Diagonal, Ends, after, join_rings }

// A vertex has up to four normals, and the caps add two. They all need 32-bit indexes.
pub const max_ring_vertices = (Int(u32.max_value()) - 2) / 4

pub fn build_mesh(
  rings: [Ring],
  joints: [Joint],
  miters: [Miter],
  profile: Profile,
  options: Options,
) -> Mesh {
  ends = options.ends
  sections = rings.map(ring => section_of(ring, joints, miters))
  band_count = if ends is :looped { rings.size } else { rings.size - 1 }
  diagonals = List.filled_by(band_count, band => {
    outer_diagonal(twist_between(rings[band], rings[after(band, rings.size)], joints))
  })

  positions = place_vertices(sections, profile, ends)
  normals = find_normals(positions, sections, profile, ends, options.crease_angle)
  triangle_normals = normals.for_triangles(diagonals, ends)
  Mesh {
    positions,
    triangles: join_rings(diagonals, profile.corners.size, ends),
    normals: take normals.directions,
    triangle_normals,
  }
}

fn place_vertices(sections: [Section], profile: Profile, ends: Ends) -> List<Vec3> {
  var positions = List<Vec3>()
  positions.reserve(sections.size * profile.corners.size + 2)
  for section in sections {
    for corner in profile.corners { positions.push(section.place(corner)) }
  }

  if ends is :capped {
    center = center_of(profile)
    positions.extend([sections[0].place(center), sections[sections.size - 1].place(center)])
  }

  positions
}

// A cap fans out from here, since a fan from a corner could have triangles with no area.
fn center_of(profile: Profile) -> Vec2 {
  var total = Vec2.zero()
  for corner in profile.corners { total += corner }
  total / F64(profile.corners.size)
}

// A twisted quad isn't flat, and this diagonal folds it outward. With the other, the two faces of a
// thin ribbon would pass through each other.
fn outer_diagonal(twist: F64) -> Diagonal {
  if twist > 0.0 { :backward } else { :forward }
}
