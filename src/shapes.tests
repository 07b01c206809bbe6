// Paths and comparisons that several files of tests share.
import math { tau }
import vectors { vec3 }
import ./geometry { Vec3 }
import ./spine { Frame, Joint }

// Generated paths use a small grid, so that they often repeat a point, run straight or turn back.
pub type Coordinate = Int where -1 <= it <= 1
pub type GridPoint = (Coordinate, Coordinate, Coordinate)

pub fn point(x: Int, y: Int, z: Int) -> Vec3 { vec3(F64(x), F64(y), F64(z)) }

pub fn path_of(points: [(Int, Int, Int)]) -> List<Vec3> {
  points.map(((x, y, z)) => point(x, y, z))
}

pub fn grid_path(points: [GridPoint]) -> List<Vec3> { points.map(((x, y, z)) => point(x, y, z)) }

// The direction that's `bearing` around from x toward z, and `pitch` above horizontal.
pub fn heading(bearing: F64, pitch: F64) -> Vec3 {
  vec3(bearing.cos() * pitch.cos(), pitch.sin(), bearing.sin() * pitch.cos())
}

// Samples a curve at `count` angles from 0 up to, but not including, a full turn.
pub fn sample(count: Int, curve: fn(F64) -> Vec3) -> List<Vec3> {
  List.filled_by(count, at => curve(tau * F64(at) / F64(count)))
}

// This stands on its edge, and `flat_ring` is horizontal.
pub fn circle(radius: F64, count: Int) -> List<Vec3> {
  sample(count, angle => vec3(angle.cos(), angle.sin(), 0.0) * radius)
}

pub fn flat_ring(radius: F64, count: Int) -> List<Vec3> {
  sample(count, angle => heading(angle, 0.0) * radius)
}

pub fn trefoil(count: Int) -> List<Vec3> {
  sample(count, t => {
    vec3(t.sin() + 2.0 * (2.0 * t).sin(), t.cos() - 2.0 * (2.0 * t).cos(), -(3.0 * t).sin())
  })
}

pub fn is_close(a: Vec3, b: Vec3) -> Bool { (a - b).length() <= 1e-9 }

// This is for figures that are written to four or five places.
pub fn is_about(a: Vec3, b: Vec3) -> Bool { (a - b).length() <= 1e-4 }

pub fn lies_between(point: Vec3, start: Vec3, end: Vec3) -> Bool {
  share = (point - start).dot(end - start) / (end - start).length_squared()
  is_close(point, start.mix(end, share.clamp(0.0, 1.0)))
}

pub fn is_orthonormal(frame: Frame) -> Bool {
  [frame.tangent, frame.normal, frame.binormal].all(axis => axis.length().is_near(1.0, 1e-12))
    and is_close(frame.normal.cross(frame.binormal), frame.tangent)
}

// Rodrigues' formula, which the package doesn't use.
pub fn rotate(vector: Vec3, axis: Vec3, angle: F64) -> Vec3 {
  along = axis * axis.dot(vector)
  along + (vector - along) * angle.cos() + axis.cross(vector) * angle.sin()
}

// Turns a vector by the least rotation from one direction to another.
pub fn turn_with(vector: Vec3, before: Vec3, after: Vec3) -> Vec3 {
  across = before.cross(after)
  axis = across.normalize() else return vector
  rotate(vector, axis, across.length().atan2(before.dot(after)))
}

// Returns how far `to` has spun about the path, compared with `from` turned by the least rotation
// from one tangent to the next.
pub fn spin_between(from: Vec3, to: Vec3, tangents: [Vec3]) -> F64 {
  var carried = from
  for at in 1..tangents.size { carried = turn_with(carried, tangents[at - 1], tangents[at]) }
  carried.cross(to).dot(tangents[tangents.size - 1]).atan2(carried.dot(to))
}

// Measures the spin over the segment that starts at a joint.
pub fn spin_after(joints: [Joint], at: Int) -> F64 {
  (from, to) = (joints[at].frame, joints[(at + 1) % joints.size].frame)
  spin_between(from.normal, to.normal, [from.tangent, joints[at].outgoing, to.tangent])
}

// Returns the edges that aren't run along exactly once in each direction.
pub fn unpaired_edges(triangles: [[u32; 3]]) -> List<(Int, Int)> {
  var counts = Map<(Int, Int), Int>()
  for triangle in triangles {
    for at in 0..3 {
      counts.increment((Int(triangle[at]), Int(triangle[(at + 1) % 3])))
    }
  }

  counts.keys().filter(((a, b)) => a == b or counts.get((a, b)) != 1 or counts.get((b, a)) != 1)
}
