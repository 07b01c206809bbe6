// What a caller can choose about a sweep, and the checks on what they pass.
import math { pi }
import vectors { vec3 }
import ./geometry { Vec3, is_in_range, max_magnitude, unit }
import ./triangles { Ends }

const min_arc_step = 0.001

pub data Options {
  // A looped path runs on from its last point to its first, which it may repeat at the end.
  ends: Ends = :capped,
  // What the profile's size is multiplied by at each point, or empty for 1 throughout. A scale of 0
  // makes a tip, and a point that's repeated with a new scale makes a step.
  scales: List<F64> = [],
  // The profile's angle about the path at each point, in radians from its x axis toward its y axis.
  // Leave it empty for no twist.
  twists: List<F64> = [],
  // At the first point, the profile's y axis is as near to this as it can be, before any twist.
  up: Vec3 = vec3(0.0, 1.0, 0.0),
  // The most that a bend may stretch the profile. A limit of 4 allows a turn of 151 degrees.
  miter_limit: F64 = 4.0,
  // Where the surface turns by more than this many radians, its normals show a sharp edge.
  crease_angle: F64 = 35.0 * pi / 180.0,
  // A point that's at most this far from the last one that wasn't a repeat counts as repeating it.
  // It's in the path's units. Set it above the path's noise, which would otherwise make real bends.
  repeat_distance: F64 = 0.0,
  // The radius that corners are rounded to, measured to the path. Give none, one for all of the
  // points, or one for each. A radius of 0 leaves a corner sharp.
  bend_radii: List<F64> = [],
  // The most that each bend of a rounded corner may turn, in radians.
  arc_step: F64 = 10.0 * pi / 180.0,
  // Adds the twist that keeps the profile's x axis at right angles to `up` at every ring, as a
  // handrail needs. `twists` are then measured from level.
  keep_level: Bool = false,
}

pub type SweepError =
  | too_few_points(needed: Int)
  | bad_point(index: Int)
  | wrong_scale_count
  | bad_scale(index: Int)
  | wrong_twist_count
  | bad_twist(index: Int)
  | bad_up
  | bad_miter_limit
  | bad_crease_angle
  | bad_repeat_distance
  | too_large
  | wrong_bend_radius_count
  | bad_bend_radius(index: Int)
  | bad_arc_step

SweepError is Shown {
  fn text(self) -> Text {
    match self {
      :too_few_points(needed) => "the path needs at least {needed} points, not counting repeats"
      :bad_point(index) => "point {index} of the path isn't between -1e100 and 1e100"
      :wrong_scale_count => "there has to be one scale for each point of the path, or none at all"
      :bad_scale(index) => "scale {index} isn't between 0 and 1e100"
      :wrong_twist_count => "there has to be one twist for each point of the path, or none at all"
      :bad_twist(index) => "twist {index} isn't between -1e100 and 1e100"
      :bad_up => "the up direction has to be finite and not zero"
      :bad_miter_limit => "the miter limit isn't between 1 and 1e100"
      :bad_crease_angle => "the crease angle isn't between 0 and pi radians"
      :bad_repeat_distance => "the repeat distance isn't between 0 and 1e100"
      :too_large => "the mesh would be too large for 32-bit indexes"
      :wrong_bend_radius_count =>
        "there has to be one bend radius, one for each point, or none at all"
      :bad_bend_radius(index) => "bend radius {index} isn't between 0 and 1e100"
      :bad_arc_step => "the arc step isn't between 0.001 and pi radians"
    }
  }
}

pub fn check_input(path: [Vec3], options: Options) fails SweepError {
  if path.find_where(point => not is_point_in_range(point)) is some(at) { fail :bad_point(at) }

  scales = options.scales
  if not scales.is_empty() and scales.size != path.size { fail :wrong_scale_count }
  if scales.find_where(scale => scale < 0.0 or not is_in_range(scale)) is some(at) {
    fail :bad_scale(at)
  }

  twists = options.twists
  if not twists.is_empty() and twists.size != path.size { fail :wrong_twist_count }
  if twists.find_where(twist => not is_in_range(twist)) is some(at) { fail :bad_twist(at) }

  if unit(options.up) is none { fail :bad_up }
  if not (options.miter_limit >= 1.0 and is_in_range(options.miter_limit)) { fail :bad_miter_limit }
  if not (0.0 <= options.crease_angle <= pi) { fail :bad_crease_angle }
  if not (0.0 <= options.repeat_distance <= max_magnitude) { fail :bad_repeat_distance }

  radii = options.bend_radii
  if radii.size > 1 and radii.size != path.size { fail :wrong_bend_radius_count }
  if radii.find_where(radius => radius < 0.0 or not is_in_range(radius)) is some(at) {
    fail :bad_bend_radius(at)
  }

  if not (min_arc_step <= options.arc_step <= pi) { fail :bad_arc_step }
}

// Returns `up` with a length of 1, which the other modules call `upward`.
pub fn upward_of(up: Vec3) -> Vec3 { unit(up) else panic("up was checked") }

fn is_point_in_range(point: Vec3) -> Bool {
  is_in_range(point.x) and is_in_range(point.y) and is_in_range(point.z)
}
