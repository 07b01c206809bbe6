// Finds faces that pass through each other between two rings.
import ../cycles { after }
import ../geometry { Vec2, Vec3, float_error_share, rescaled, unit }
import ../mesh { Mesh }
import ../profile { reach_of }
import ../skeleton { Skeleton }
import ../triangles { Triangle, band_count }
import ./over_twists { is_over_twisted }

// Faces are only searched for a crossing where a segment's miters could use up this share of it.
// It takes about 0.71 to fold one, since that's as far as a quarter turn narrows the segment. This
// limit isn't proved, but a search for the least share that crosses ended at 0.708.
const least_crossing_share = 0.5

// Returns whether the faces of the segment after each joint cross. It leaves out a segment whose
// twist or bends are reported already, where that's to be expected.
pub fn find_crossings(
  skeleton: Skeleton,
  corners: [Vec2],
  mesh: Mesh,
  is_tight: [Bool],
) -> List<Bool> {
  Skeleton { joints, miters, rings, ends, .. } = skeleton
  (reach, sides) = (reach_of(corners), corners.size)
  var has_crossing = List.filled(joints.size, false)
  for band in 0..band_count(rings.size, ends) {
    (near, far) = (rings[band], rings[after(band, rings.size)])
    segment = joints[near.joint]
    slopes = miters[near.joint].slope + miters[far.joint].slope
    share = reach * max(near.scale, far.scale) * slopes / segment.length
    may_cross = share > least_crossing_share
    if near.joint == far.joint or not may_cross or is_over_twisted(segment) { continue }
    if [near.joint, far.joint].any(at => is_tight[at] or miters[at].is_cut_short) { continue }

    surface = Band {
      positions: mesh.positions,
      triangles: mesh.triangles[2 * band * sides..][..2 * sides],
      near: mesh.positions[band * sides..][..sides],
      far: mesh.positions[after(band, rings.size) * sides..][..sides],
    }

    has_crossing[near.joint] = surface.crosses_itself()
  }

  has_crossing
}

// The surface between two rings, neither of which reaches the other's plane.
data Band {
  // The whole mesh's.
  positions: [Vec3],
  // There are two for each quad, in order around the tube.
  triangles: [Triangle],
  near: [Vec3],
  far: [Vec3],
}

// The quads of a band from its corner `start` to its corner `end`.
data Strip { start: Size, end: Size } where start < end

fn Strip.size(self) -> Int { @end - @start }

fn Strip.halves(self) -> (Strip, Strip) {
  require @size() >= 2

  claim result.0.size() < @size() and result.1.size() < @size()

  middle = @start + @size() / 2
  (Strip { start: @start, end: middle }, Strip { start: middle, end: @end })
}

// Whether any two of the band's faces pass through each other.
fn Band.crosses_itself(self) -> Bool {
  @turns_back() and @crosses_within(Strip { start: 0, end: @near.size })
}

// Whether a face looks toward the center of either ring. If none does, the band goes once around
// the line between those without turning back, and can't meet itself. Most bands are like that.
fn Band.turns_back(self) -> Bool {
  centers = [center_of(@near), center_of(@far)]
  @triangles.any(([a, b, c]) => {
    corner = @positions[a]
    facing = rescaled(@positions[b] - corner).cross(rescaled(@positions[c] - corner))
    centers.any(center => facing.dot(rescaled(center - corner)) > float_error_share)
  })
}

// This is exact for a tip, whose corners coincide.
fn center_of(ring: [Vec3]) -> Vec3 {
  var offset = Vec3.zero()
  for corner in ring { offset += (corner - ring[0]) / F64(ring.size) }
  ring[0] + offset
}

fn Band.crosses_within(self, strip: Strip) -> Bool {
  decreases strip.size()

  if strip.size() == 1 { return false }
  (first, second) = strip.halves()
  @crosses_within(first) or @crosses_within(second) or @strips_cross(first, second)
}

// Halves the strips until they're plainly apart, so that few pairs of quads have to be compared.
// allow(deep-input): each call halves one of the strips, so the depth is under 64.
fn Band.strips_cross(self, a: Strip, b: Strip) -> Bool {
  decreases a.size() + b.size()

  if @are_apart(a, b) { return false }
  (larger, smaller) = if a.size() < b.size() { (b, a) } else { (a, b) }
  if larger.size() == 1 { return @quads_cross(a.start, b.start) }
  (first, second) = larger.halves()
  @strips_cross(first, smaller) or @strips_cross(second, smaller)
}

// Whether a plane is found that has one strip on each side. A poor guess at it only costs time.
fn Band.are_apart(self, a: Strip, b: Strip) -> Bool {
  (near_a, near_b) = (middle_of(@near, a), middle_of(@near, b))
  (far_a, far_b) = (middle_of(@far, a), middle_of(@far, b))
  along = unit((far_a - near_a) + (far_b - near_b)) else return false

  // Seen along the strips, this is halfway between the ways from one to the other on each ring.
  at_near = unit(across(near_b - near_a, along)) else return false
  at_far = unit(across(far_b - far_a, along)) else return false
  toward_b = at_near + at_far
  @reach(a, near_a, toward_b) < -@reach(b, near_a, -toward_b)
}

fn middle_of(ring: [Vec3], strip: Strip) -> Vec3 {
  ring[strip.start].mix(ring[after(strip.end - 1, ring.size)], 0.5)
}

fn across(vector: Vec3, direction: Vec3) -> Vec3 { vector - direction * vector.dot(direction) }

// Returns how far a strip reaches past `origin` in a direction.
fn Band.reach(self, strip: Strip, origin: Vec3, direction: Vec3) -> F64 {
  var most = -F64.infinity()
  for at in strip.start..=strip.end {
    corner = if at == @near.size { 0 } else { at }
    most = max(most, (@near[corner] - origin).dot(direction))
    most = max(most, (@far[corner] - origin).dot(direction))
  }

  most
}

fn Band.quads_cross(self, first: Int, second: Int) -> Bool {
  for a in @triangles[2 * first..][..2] {
    for b in @triangles[2 * second..][..2] {
      if pierces(@positions, a, b) or pierces(@positions, b, a) { return true }
    }
  }

  false
}

// Whether an edge of one triangle passes through the inside of another.
fn pierces(positions: [Vec3], triangle: Triangle, target: Triangle) -> Bool {
  for at, start in triangle {
    end = triangle[after(at, 3)]
    if target.has(start) or target.has(end) { continue }
    (a, b, c) = (positions[target[0]], positions[target[1]], positions[target[2]])
    if edge_pierces(positions[start], positions[end], a, b, c) { return true }
  }

  false
}

// Corners that coincide, as at a tip, make NaNs here, and so the answer is false.
fn edge_pierces(start: Vec3, end: Vec3, a: Vec3, b: Vec3, c: Vec3) -> Bool {
  facing = rescaled(b - a).cross(rescaled(c - a))
  (from, to) = (facing.dot(start - a), facing.dot(end - a))
  if not (from < 0.0 < to or to < 0.0 < from) { return false }

  // The edge has to pass each side of the triangle in the same way.
  along = rescaled(if from < 0.0 { end - start } else { start - end })
  (to_a, to_b, to_c) = (rescaled(a - start), rescaled(b - start), rescaled(c - start))
  along.dot(to_a.cross(to_b)) > float_error_share
    and along.dot(to_b.cross(to_c)) > float_error_share
    and along.dot(to_c.cross(to_a)) > float_error_share
}
