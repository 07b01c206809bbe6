// Builds the mesh, by placing the profile at each ring.
import ./cycles { after }
import ./edges { indexes_below, is_watertight, triangle_count }
import ./geometry { Vec2, Vec3, float_error_share, rescaled }
import ./mesh { Mesh }
import ./normals { find_normals, replace_backward_normals }
import ./profile { Profile }
import ./rings { Section, section_of }
import ./skeleton { Skeleton }
import ./triangles { Diagonal, Ends, band_count, join_rings }

// Every normal needs a 32-bit index. For each vertex, there are up to four shared normals and six
// replacements, and the caps add two.
pub const max_ring_vertices = (Int(u32.max_value()) - 2) / 10

pub fn build_mesh(skeleton: Skeleton, profile: Profile, crease_angle: F64) -> Mesh {
  claim if skeleton.ends is not :open {
    is_watertight(result.triangles) and result.triangles.size > 0
  }

  claim result.positions.size
    == skeleton.rings.size * profile.corners.size + if skeleton.ends is :capped { 2 } else { 0 }
  claim result.triangles.size
    == triangle_count(skeleton.rings.size, profile.corners.size, skeleton.ends)
  claim indexes_below(result.triangles, result.positions.size)
  claim result.triangle_normals.size == result.triangles.size
  claim indexes_below(result.triangle_normals, result.normals.size)

  Skeleton { joints, miters, rings, ends, .. } = skeleton
  sections = rings.map(ring => section_of(ring, joints, miters))
  sides = profile.corners.size
  positions = place_vertices(sections, profile, ends)
  diagonals = choose_diagonals(positions, rings.size, sides, ends)
  normals = find_normals(positions, sections, profile, ends, crease_angle)
  triangle_normals = normals.for_triangles(diagonals, ends)
  var mesh = Mesh {
    positions,
    triangles: join_rings(rings.size, sides, ends, diagonals),
    normals: take normals.directions,
    triangle_normals,
  }

  replace_backward_normals(edit mesh)
  mesh
}

fn place_vertices(sections: [Section], profile: Profile, ends: Ends) -> List<Vec3> {
  claim result.size == sections.size * profile.corners.size + if ends is :capped { 2 } else { 0 }

  var positions = List<Vec3>()
  positions.reserve(sections.size * profile.corners.size + 2)
  for section in sections {
    for corner in profile.corners { positions.push(section.place(corner)) }
  }

  if ends is :capped {
    center = center_of(profile)
    positions.extend([sections[0].place(center), sections[sections.size - 1].place(center)])
  }

  positions
}

// A cap fans out from here, since a fan from a corner could have triangles with no area.
fn center_of(profile: Profile) -> Vec2 {
  var total = Vec2.zero()
  for corner in profile.corners { total += corner }
  total / F64(profile.corners.size)
}

fn choose_diagonals(positions: [Vec3], rings: Int, sides: Int, ends: Ends) -> List<Diagonal> {
  var diagonals = List<Diagonal>()
  diagonals.reserve(rings * sides)
  for band in 0..band_count(rings, ends) {
    (near, far) = (positions[band * sides..], positions[after(band, rings) * sides..])
    for side in 0..sides {
      next = after(side, sides)
      diagonals.push(outer_diagonal(near[side], near[next], far[next], far[side]))
    }
  }

  diagonals
}

// A quad isn't flat if it twists, or tapers into a bend, and this diagonal folds it outward. With
// the other, the two faces of a thin ribbon could pass through each other.
fn outer_diagonal(a: Vec3, b: Vec3, c: Vec3, d: Vec3) -> Diagonal {
  // An edge with no length makes this a NaN, and then either diagonal will do.
  warp = rescaled(b - a).cross(rescaled(c - d)).dot(rescaled(d - a))
  if warp > float_error_share { :backward } else { :forward }
}
