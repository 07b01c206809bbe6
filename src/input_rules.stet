// What the claims about input are written in. The limits are written out here, and not shared with
// the code that's judged by them. None of this is ever run.
import math { pi }
import ./arcs { count_added_bends, fit_arcs }
import ./geometry { Vec3, unit }
import ./options { Options, SweepError }
import ./profile { Profile }
import ./repeats { find_runs }

pub spec fn is_valid(path: [Vec3], options: Options) -> Bool {
  (every point in path { is_valid_point(point) })
    and (options.scales.size == 0 or options.scales.size == path.size)
    and (every scale in options.scales { 0.0 <= scale <= 1e100 })
    and (options.twists.size == 0 or options.twists.size == path.size)
    and (every twist in options.twists { -1e100 <= twist <= 1e100 })
    and unit(options.up) is not none
    and 1.0 <= options.miter_limit <= 1e100
    and 0.0 <= options.crease_angle <= pi
    and 0.0 <= options.repeat_distance <= 1e100
    and (options.bend_radii.size <= 1 or options.bend_radii.size == path.size)
    and (every radius in options.bend_radii { 0.0 <= radius <= 1e100 })
    and 0.001 <= options.arc_step <= pi
}

pub spec fn is_true_of(
  error: SweepError,
  path: [Vec3],
  profile: Profile,
  options: Options,
) -> Bool {
  (scales, twists, is_loop) = (options.scales, options.twists, options.ends is :looped)
  radii = options.bend_radii
  match error {
    :too_few_points(needed) => {
      needed == (if is_loop { 3 } else { 2 })
        and find_runs(path, is_loop, options.repeat_distance).starts.size < needed
    }
    :bad_point(at) => path.get(at) is some(point) and not is_valid_point(point)
    :wrong_scale_count => scales.size != 0 and scales.size != path.size
    :bad_scale(at) => scales.get(at) is some(scale) and not (0.0 <= scale <= 1e100)
    :wrong_twist_count => twists.size != 0 and twists.size != path.size
    :bad_twist(at) => twists.get(at) is some(twist) and not (-1e100 <= twist <= 1e100)
    :bad_up => unit(options.up) is none
    :bad_miter_limit => not (1.0 <= options.miter_limit <= 1e100)
    :bad_crease_angle => not (0.0 <= options.crease_angle <= pi)
    :bad_repeat_distance => not (0.0 <= options.repeat_distance <= 1e100)
    :too_large => (path.size + added_rings(path, options)) * profile.corners.size > 429_000_000
    :wrong_bend_radius_count => radii.size > 1 and radii.size != path.size
    :bad_bend_radius(at) => radii.get(at) is some(radius) and not (0.0 <= radius <= 1e100)
    :bad_arc_step => not (0.001 <= options.arc_step <= pi)
  }
}

spec fn added_rings(path: [Vec3], options: Options) -> Int {
  if options.bend_radii.size == 0 { return 0 }
  is_loop = options.ends is :looped
  starts = find_runs(path, is_loop, options.repeat_distance).starts
  count_added_bends(fit_arcs(path, starts, is_loop, options.bend_radii, options.arc_step))
}

spec fn is_valid_point(point: Vec3) -> Bool {
  -1e100 <= point.x <= 1e100 and -1e100 <= point.y <= 1e100 and -1e100 <= point.z <= 1e100
}
