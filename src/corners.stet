// Finds the points of a path that can be rounded.
import ./cycles { after, before }
import ./geometry { Vec3, unit }
import ./spine { is_reversal }

// A point that turns by at most this many radians is on a straight stretch.
pub const straight_tolerance = 1e-6

// The directions have a length of 1.
pub data Corner { point: Vec3, incoming: Vec3, outgoing: Vec3 }

// `starts` has the index in the path of each point that isn't a repeat, and `run` is one of those.
pub fn corner_at(path: [Vec3], starts: [Int], run: Int, is_loop: Bool) -> Corner? {
  if not is_loop and (run == 0 or run == starts.size - 1) { return none }

  point = path[starts[run]]
  (previous, next) = (path[starts[before(run, starts.size)]], path[starts[after(run, starts.size)]])
  corner = Corner {
    point,
    incoming: unit(point - previous) else panic("neighboring runs differ"),
    outgoing: unit(next - point) else panic("neighboring runs differ"),
  }

  if is_reversal(corner.incoming, corner.outgoing) { return none }
  if corner.turn() > straight_tolerance { corner } else { none }
}

// This is tan(turn / 2), which is how much of each segment an arc with a radius of 1 needs.
pub fn Corner.setback(self) -> F64 {
  (@outgoing - @incoming).length() / (@outgoing + @incoming).length()
}

pub fn Corner.turn(self) -> F64 { 2.0 * @setback().atan() }

// The same corner, taken the other way.
pub fn Corner.reversed(self) -> Corner {
  Corner { point: @point, incoming: -@outgoing, outgoing: -@incoming }
}
