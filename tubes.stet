// Sweeps a flat, convex profile along a path in three dimensions, to make a triangle mesh.

pub module

import ./src/geometry
import ./src/profile

// These are std's vectors of F64s, so `vectors.vec2` and `vectors.vec3` make them.
pub type Vec2 = geometry.Vec2
pub type Vec3 = geometry.Vec3

pub type Profile = profile.Profile
pub type ProfileError = profile.ProfileError
