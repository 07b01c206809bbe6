// Measurements of a finished tube, which use only what a caller sees.
import math { pi }
import tubes { Frame, Mesh, Triangle, Tube, Vec3 }

fn corners_of(mesh: Mesh, triangle: Triangle) -> (Vec3, Vec3, Vec3) {
  (mesh.positions[triangle[0]], mesh.positions[triangle[1]], mesh.positions[triangle[2]])
}

// Returns the direction that a triangle faces, with a length of twice its area.
pub fn facing(mesh: Mesh, triangle: Triangle) -> Vec3 {
  (a, b, c) = corners_of(mesh, triangle)
  (b - a).cross(c - a)
}

// Whether two of a triangle's corners are in one place, as at a tip, so that it faces no way.
pub fn is_collapsed(mesh: Mesh, triangle: Triangle) -> Bool {
  (a, b, c) = corners_of(mesh, triangle)
  a == b or b == c or c == a
}

// This is negative for a mesh that's inside out.
pub fn volume(mesh: Mesh) -> F64 {
  mesh.triangles.sum(triangle => mesh.positions[triangle[0]].dot(facing(mesh, triangle))) / 6.0
}

// Whether an edge of one of these triangles passes through the inside of another.
pub fn crosses_itself(mesh: Mesh, triangles: [Triangle]) -> Bool {
  triangles.any(target => triangles.any(other => [0, 1, 2].any(at => {
    (from, to) = (other[at], other[(at + 1) % 3])
    not target.has(from)
      and not target.has(to)
      and pierces(mesh.positions[from], mesh.positions[to], mesh, target)
  })))
}

fn pierces(from: Vec3, to: Vec3, mesh: Mesh, triangle: Triangle) -> Bool {
  (a, b, c) = corners_of(mesh, triangle)
  if signed_volume(a, b, c, from) * signed_volume(a, b, c, to) >= 0.0 { return false }

  // These are of unit vectors, so what's put down to float error doesn't depend on the size.
  sides = [(a, b), (b, c), (c, a)].map(((start, end)) => {
    toward(from, start).cross(toward(from, end)).dot(toward(from, to))
  })

  sides.all(side => side > 1e-12) or sides.all(side => side < -1e-12)
}

fn signed_volume(a: Vec3, b: Vec3, c: Vec3, d: Vec3) -> F64 { (b - a).cross(c - a).dot(d - a) }

pub fn height_above(frame: Frame, position: Vec3) -> F64 {
  (position - frame.origin).dot(frame.tangent)
}

// Whether two triangles in the frame's plane face opposite ways, and cover some of the same area.
pub fn lies_back_to_back(mesh: Mesh, frame: Frame) -> Bool {
  flat = mesh.triangles.filter(triangle => {
    triangle.all(index => height_above(frame, mesh.positions[index]).abs() < 1e-9)
  })

  flat.any(a => flat.any(b => {
    facing(mesh, a).dot(facing(mesh, b)) < 0.0 and reaches(mesh, a, b) and reaches(mesh, b, a)
  }))
}

// Whether `other` reaches inside each of the target's edges. If that holds both ways, they overlap.
fn reaches(mesh: Mesh, other: Triangle, target: Triangle) -> Bool {
  [0, 1, 2].all(at => {
    (from, to) = (mesh.positions[target[at]], mesh.positions[target[(at + 1) % 3]])
    inward = facing(mesh, target).cross(to - from).normalize_or_zero()
    other.any(index => (mesh.positions[index] - from).dot(inward) > 1e-9)
  })
}

// Whether the solid that `surface` encloses is just behind the triangle's middle, and not in front.
pub fn faces_outward(mesh: Mesh, surface: [Triangle], triangle: Triangle) -> Bool {
  (a, b, c) = corners_of(mesh, triangle)
  (middle, nudge) = ((a + b + c) / 3.0, facing(mesh, triangle).normalize_or_zero() * 1e-10)
  winding_number(mesh, surface, middle + nudge) == 0.0
    and winding_number(mesh, surface, middle - nudge) == 1.0
}

// How many times a closed surface wraps around a point, from the solid angles of its triangles.
fn winding_number(mesh: Mesh, surface: [Triangle], point: Vec3) -> F64 {
  angle = surface.sum(triangle => {
    (first, second, third) = corners_of(mesh, triangle)
    (a, b, c) = (toward(point, first), toward(point, second), toward(point, third))
    2.0 * a.dot(b.cross(c)).atan2(1.0 + a.dot(b) + b.dot(c) + c.dot(a))
  })

  (angle / (4.0 * pi)).round()
}

fn toward(from: Vec3, to: Vec3) -> Vec3 { (to - from).normalize_or_zero() }

// How far a frame is turned from level and right way up.
pub fn bank_of(frame: Frame) -> F64 { frame.normal.y.atan2(frame.binormal.y) }

pub fn is_upright(tube: Tube) -> Bool { tube.frames.all(frame => bank_of(frame).abs() < 1e-9) }
