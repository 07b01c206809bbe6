// Works out the normals, which are shared where the surface is smooth and doubled at a crease.
//
// They form a grid. Each ring has one row of them, or two if it's a crease, and each of the
// profile's corners has one column, or two if it's a crease.
import math { pi }
import ./cycles { after, before }
import ./edges { indexes_below, triangle_count }
import ./geometry { Vec2, Vec3, angle_slack, rescaled, unit, unit_2d }
import ./mesh { Mesh }
import ./miter { square_axes }
import ./profile { Profile, side_direction }
import ./rings { Section }
import ./triangles { Diagonal, Ends, Triangle, band_count, split_quad, triangle }

// What a corner or a ring gives to the quads that end at it, and to those that start from it. The
// two are the same where it's smooth.
data Split { ending: Int, starting: Int }

// Whether both of each split's numbers are at most `limit`.
spec fn splits_up_to(splits: [Split], limit: Int) -> Bool {
  every split in splits { split.ending <= limit and split.starting <= limit }
}

// `around` is the direction of the profile's outline at the corner.
data Column { corner: Int, around: Vec2 }

pub type Normals {
  pub directions: List<Vec3>,
  // Column numbers.
  corners: List<Split>,
  // The indexes in `directions` at which rows begin.
  rings: List<Split>,
}

// Whether there's a row for each ring and a column for each corner, and each pair has a normal.
pub spec fn Normals.fits(self, rings: Int, sides: Int) -> Bool {
  @rings.size == rings and @corners.size == sides and every corner in @corners {
    splits_up_to(@rings, @directions.size - 1 - max(corner.ending, corner.starting))
  }
}

// The caps' normals come after the rows.
pub fn find_normals(
  positions: [Vec3],
  sections: [Section],
  profile: Profile,
  ends: Ends,
  crease_angle: F64,
) -> Normals {
  claim result.fits(sections.size, profile.corners.size)

  // No turn is sharper than a half turn, though float error can take its cosine below -1.
  sharpest = crease_angle + angle_slack
  smooth_cos = if sharpest < pi { sharpest.cos() } else { -F64.infinity() }
  (columns, corners) = list_columns(profile, smooth_cos)
  (sides, last) = (profile.corners.size, sections.size - 1)
  is_loop = ends is :looped

  var directions = List<Vec3>(), rings = List<Split>()
  directions.reserve(sections.size * columns.size + 2)
  first_band = if is_loop { last } else { 0 }
  var incoming = lengthwise(positions, sides, first_band, after(first_band, sections.size))
  for ring, section in sections {
    is_end = ring == last and not is_loop
    outgoing = if is_end {
      incoming
    } else {
      lengthwise(positions, sides, ring, after(ring, sections.size))
    }

    ending = directions.size
    if is_crease(incoming, outgoing, smooth_cos) {
      add_row(edit directions, columns, section, corner => incoming[corner])
      add_row(edit directions, columns, section, corner => outgoing[corner])
    } else {
      add_row(edit directions, columns, section, corner => incoming[corner] + outgoing[corner])
    }

    rings.push(Split { ending, starting: directions.size - columns.size })
    incoming = outgoing
  }

  if ends is :capped {
    directions.extend([-sections[0].frame.tangent, sections[last].frame.tangent])
  }

  Normals { directions, corners, rings }
}

// Returns the normals' indexes for each triangle, in the order of `join_rings`.
pub fn Normals.for_triangles(self, diagonals: [Diagonal], ends: Ends) -> List<Triangle> {
  proved require @fits(@rings.size, @corners.size) and @rings.size >= 1

  claim result.size == triangle_count(@rings.size, @corners.size, ends)
  claim indexes_below(result, @directions.size)

  sides = @corners.size
  var triangles = List<Triangle>()
  triangles.reserve(2 * sides * @rings.size)
  for band in 0..band_count(@rings.size, ends) {
    invariant triangles.size == 2 * band * sides and indexes_below(triangles, @directions.size)

    (near, far) = (@rings[band].starting, @rings[after(band, @rings.size)].ending)
    for side in 0..sides {
      (start, end) = (@corners[side].starting, @corners[after(side, sides)].ending)
      diagonal = diagonals[band * sides + side]
      triangles.extend(split_quad(near + start, near + end, far + end, far + start, diagonal))
    }
  }

  if ends is :capped {
    for cap in @directions.size - 2..@directions.size {
      triangles.grow_by(sides, triangle(cap, cap, cap))
    }
  }

  triangles
}

// Where a quad is badly warped, a shared normal can end up behind one of its triangles, and would
// light it from inside. Such a corner gets the triangle's own normal.
pub fn replace_backward_normals(edit mesh: Mesh) {
  claim mesh.triangle_normals.size == old mesh.triangle_normals.size
  claim if indexes_below(old mesh.triangle_normals, old mesh.normals.size) {
    indexes_below(mesh.triangle_normals, mesh.normals.size)
  }

  for at, [a, b, c] in mesh.triangles {
    start = mesh.positions[a]
    facing = rescaled(mesh.positions[b] - start).cross(rescaled(mesh.positions[c] - start))
    for edit index in mesh.triangle_normals[at] {
      if mesh.normals[index].dot(facing) > 0.0 { continue }
      normal = unit(facing) else break  // A triangle with no area doesn't face any way.
      index = u32(mesh.normals.size)
      mesh.normals.push(normal)
    }
  }
}

fn list_columns(profile: Profile, smooth_cos: F64) -> (List<Column>, List<Split>) {
  claim result.1.size == profile.corners.size and splits_up_to(result.1, result.0.size - 1)

  sides = profile.corners.size
  var columns = List<Column>(), splits = List<Split>()
  for corner in 0..sides {
    incoming = side_direction(profile.corners, before(corner, sides))
    outgoing = side_direction(profile.corners, corner)
    ending = columns.size
    if profile.is_round or incoming.dot(outgoing) > smooth_cos {
      around = unit_2d(incoming + outgoing) else panic("a profile never turns straight back")
      columns.push(Column { corner, around })
    } else {
      columns.extend([Column { corner, around: incoming }, Column { corner, around: outgoing }])
    }

    splits.push(Split { ending, starting: columns.size - 1 })
  }

  (columns, splits)
}

// Returns the direction of each edge from one ring to another, or zero for an edge with no length.
fn lengthwise(positions: [Vec3], sides: Int, near: Int, far: Int) -> List<Vec3> {
  List.filled_by(sides, side => {
    unit(positions[far * sides + side] - positions[near * sides + side]) else Vec3.zero()
  })
}

// Judging by the surface's own edges finds a step or a sudden taper as well as a bend.
fn is_crease(incoming: [Vec3], outgoing: [Vec3], smooth_cos: F64) -> Bool {
  for side, direction in incoming {
    if direction.dot(outgoing[side]) < smooth_cos { return true }
  }

  false
}

fn add_row(
  edit directions: List<Vec3>,
  columns: [Column],
  section: Section,
  along: fn(Int) -> Vec3,
) {
  claim directions.size == old directions.size + columns.size

  for column in columns {
    across = section.axes.apply(column.around).cross(along(column.corner))

    // Where the surface has collapsed it faces no way at all, so the profile's own normal is used.
    normal = unit(across) else square_axes(section.frame).apply(-column.around.perpendicular())
    directions.push(normal)
  }
}
