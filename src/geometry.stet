// The vector types, and the arithmetic that the other modules share.
import vectors

pub type Vec2 = vectors.Vec2<F64>
pub type Vec3 = vectors.Vec3<F64>

// A vertex is a product of three inputs (a profile's corner, a scale and a miter's stretch), and
// below this limit such a product can't overflow.
pub const max_magnitude = 1e100

// A difference of at most this share of the largest value in a list is put down to float error.
// That's enough to see that a circle computed from 0 to 2π ends where it began.
pub const float_error_share = 1e-12

// An angle is only past a limit if it's past by more than this many radians, so that float error
// doesn't decide for one that's exactly at the limit.
pub const angle_slack = 1e-6

// Returns false for a NaN too.
pub fn is_in_range(number: F64) -> Bool { number.abs() <= max_magnitude }

// Scales a vector so that its largest component is 1 or -1, which makes products of it safe from
// overflow and underflow. A zero vector gives NaNs.
pub fn rescaled(vector: Vec3) -> Vec3 { vector / vector.max_abs_component() }

// Returns the vector scaled to a length of 1, or none if it's zero. Unlike std's `normalize`, this
// works for a vector whose squared length would overflow or underflow.
pub fn unit(vector: Vec3) -> Vec3? { rescaled(vector).normalize() }

pub fn unit_2d(vector: Vec2) -> Vec2? { (vector / vector.max_abs_component()).normalize() }

// Like `unit`, this works however near or far apart the points are.
pub fn distance(a: Vec3, b: Vec3) -> F64 { (b.x - a.x).hypot(b.y - a.y).hypot(b.z - a.z) }
