// What the claims about rounded corners are written in. None of this is ever run.
import ./corners { corner_at }
import ./geometry { Vec3 }

// Whether the point that starts a run is a corner, and `got` misses its radius by over a millionth.
pub spec fn is_short_of_radius(
  path: [Vec3],
  starts: [Int],
  run: Int,
  is_loop: Bool,
  radii: [F64],
  got: F64,
) -> Bool {
  asked = (if radii.size == 1 { radii.get(0) } else { radii.get(starts[run]) }) else return false
  corner_at(path, starts, run, is_loop) is not none and not (got >= asked * (1.0 - 1e-6))
}
