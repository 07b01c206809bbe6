// The profiles, paths and shorthands that the examples are written in.
import tubes { Options, Pinch, PinchReason, Profile, Tube, Vec3, sweep }
import ../../src/shapes { path_of }

pub fn square(side: F64) -> Profile { Profile.rectangle(side, side) }

pub fn bar() -> Profile { Profile.rectangle(0.2, 0.05) }

pub fn rail() -> Profile { Profile.rectangle(0.06, 0.04) }

// A rail that goes up a post and back over itself.
pub fn hook() -> List<Vec3> {
  path_of([(0, 0, 0), (3, 0, 0), (3, 2, 0), (1, 2, 0), (0, 2, 0)])
}

pub fn leveled(path: [Vec3], options: Options = Options {}) -> Tube {
  sweep(path, rail(), Options { ..options, keep_level: true })
}

pub fn pinches_at(indexes: [Int], reason: PinchReason) -> List<Pinch> {
  indexes.map(index => Pinch { index, reason })
}
