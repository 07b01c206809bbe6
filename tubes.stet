// Sweeps a flat, convex profile along a path in three dimensions, to make a triangle mesh.

pub module

import ./src/arc_rules { is_short_of_radius }
import ./src/arcs { count_added_bends, fit_arcs }
import ./src/edges { is_watertight }
import ./src/geometry
import ./src/input_rules { is_true_of, is_valid }
import ./src/level { level_joints }
import ./src/mesh as meshes
import ./src/miter { miter_at }
import ./src/options as sweep_options { check_input, upward_of }
import ./src/pinches/reasons
import ./src/pinches/report { find_pinches }
import ./src/profile as profiles
import ./src/repeats { find_runs }
import ./src/rings { add_arc_rings, count_with_arcs, list_rings }
import ./src/route { Route, round_corners }
import ./src/skeleton { Skeleton }
import ./src/spine { is_in_place, trace_joints }
import ./src/surface { build_mesh, max_ring_vertices }
import ./src/triangles { fewest_rings }
import ./src/tube_rules {
  has_frame_for_each_point, has_no_tiny_segment, has_radius_for_each_point, has_size_for,
  has_valid_indexes, pinches_name_points_in_order, upside_down_frames_point_down,
}
import ./src/twist { apply_twist }

// These are std's vectors of F64s, so `vectors.vec2` and `vectors.vec3` make them.
pub type Vec2 = geometry.Vec2
pub type Vec3 = geometry.Vec3

pub type Profile = profiles.Profile
pub type ProfileError = profiles.ProfileError

pub type Options = sweep_options.Options
pub type Ends = triangles.Ends
pub type SweepError = sweep_options.SweepError

pub type Mesh = meshes.Mesh
pub type Triangle = triangles.Triangle
pub type VertexBuffers = meshes.VertexBuffers
pub type Frame = spine.Frame
pub type Pinch = reasons.Pinch
pub type PinchReason = reasons.PinchReason

pub data Tube {
  mesh: Mesh,
  // A frame for each point of the path, with its twist and any leveling included. A rounded
  // corner's is at the middle bend of its arc.
  frames: List<Frame>,
  // The places where the tube folds into itself, narrows, has a radius cut or is left upside down,
  // in the path's order. The mesh is built all the same.
  pinches: List<Pinch>,
  // The radius that each point of the path got, or 0 where there's no corner.
  bend_radii: List<F64>,
}

// Sweeps the profile along the path.
pub fn sweep(path: [Vec3], profile: Profile, options: Options = Options {}) -> Tube
    fails SweepError {
  // These are the steps of `build_tube` that depend on neither `keep_level` nor `twists`.
  spec is_loop = options.ends is :looped
  spec runs = find_runs(path, is_loop, options.repeat_distance)
  spec scales = if options.scales.is_empty() { List.filled(path.size, 1.0) } else { options.scales }
  spec frame_rings = list_rings(runs.run_of, scales, is_loop)
  spec arcs = fit_arcs(path, runs.starts, is_loop, options.bend_radii, options.arc_step)
  spec route = round_corners(path, runs.starts, is_loop, arcs)
  spec joints = trace_joints(route.points, is_loop, upward_of(options.up))

  // The input. What's bad is always refused, and a failure says something true of it. So input that
  // nothing is wrong with is never refused.
  claim if succeeds { is_valid(path, options) }
  claim if fails error { is_true_of(error, path, profile, options) }

  // The mesh. It has no holes, its indexes are valid, and leveling and twist don't change its size.
  claim if succeeds and options.ends is not :open {
    is_watertight(result.mesh.triangles) and result.mesh.triangles.size > 0
  }

  claim if succeeds { has_valid_indexes(result.mesh) }
  claim if succeeds {
    ring_count = count_with_arcs(frame_rings, route.stretches, route.points.size)
    has_size_for(result.mesh, ring_count, profile.corners.size, options.ends)
  }

  // The frames and radii. Leveling and twist only spin the frames about the path, and rounding
  // corners never moves the frames at the ends.
  claim if succeeds { has_frame_for_each_point(result, path) }
  claim if succeeds { has_radius_for_each_point(result, path, options.bend_radii) }
  claim if succeeds {
    every at, run in runs.run_of {
      is_in_place(result.frames[at], joints[route.stretches[run].start].frame)
        and identical(result.bend_radii[at], arcs[run].radius)
    }
  }

  claim if succeeds { has_no_tiny_segment(result, options.repeat_distance) }
  claim if succeeds and not is_loop {
    identical(result.frames[0].origin, path[0])
      and identical(result.frames[path.size - 1].origin, path[runs.starts[runs.starts.size - 1]])
  }

  // The pinches. A corner's radius is reported as cut just when it is.
  claim if succeeds { pinches_name_points_in_order(result, path) }
  claim if succeeds { upside_down_frames_point_down(result, options.up) }
  claim if succeeds and not options.keep_level {
    every pinch in result.pinches { pinch.reason is not :upside_down | :rolled_over }
  }

  claim if succeeds {
    every run, index in runs.starts {
      got = result.bend_radii[index]
      result.pinches.has(Pinch { index, reason: :radius_cut })
        == is_short_of_radius(path, runs.starts, run, is_loop, options.bend_radii, got)
    }
  }

  check_input(path, options)
  build_tube(path, profile, options)
}

// Takes input whose numbers are in range.
fn build_tube(path: [Vec3], profile: Profile, options: Options) -> Tube fails SweepError {
  is_loop = options.ends is :looped
  runs = find_runs(path, is_loop, options.repeat_distance)
  needed = fewest_rings(options.ends)
  if runs.starts.size < needed { fail :too_few_points(needed) }

  scales = if options.scales.is_empty() { List.filled(path.size, 1.0) } else { options.scales }
  frame_rings = list_rings(runs.run_of, scales, is_loop)
  arcs = fit_arcs(path, runs.starts, is_loop, options.bend_radii, options.arc_step)
  ring_count = frame_rings.size + count_added_bends(arcs)
  if ring_count > max_ring_vertices / profile.corners.size { fail :too_large }

  Route { points, stretches } = round_corners(path, runs.starts, is_loop, arcs)
  upward = upward_of(options.up)
  var joints = trace_joints(points, is_loop, upward)
  leveling = if options.keep_level {
    some(level_joints(edit joints, stretches, is_loop, upward))
  } else {
    none
  }

  twists = if options.twists.is_empty() { List.filled(path.size, 0.0) } else { options.twists }
  apply_twist(edit joints, stretches, twists, is_loop, runs.closing)
  miters = joints.map(joint => miter_at(joint, options.miter_limit))
  rings = add_arc_rings(frame_rings, stretches, joints, scales)
  skeleton = Skeleton { stretches, joints, miters, rings, ends: options.ends }
  mesh = build_mesh(skeleton, profile, options.crease_angle)
  pinches = find_pinches(skeleton, profile.corners, mesh, leveling)
  Tube {
    mesh,
    frames: runs.run_of.map(run => skeleton.joints[skeleton.stretches[run].start].frame),
    pinches,
    bend_radii: runs.run_of.map(run => arcs[run].radius),
  }
}
