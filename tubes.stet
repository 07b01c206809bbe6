// Sweeps a flat, convex profile along a path in three dimensions, to make a triangle mesh.

pub module

import ./src/arc_rules { is_short_of_radius }
import ./src/arcs { count_added_bends, fit_arcs }
import ./src/edges { indexes_below, is_watertight, triangle_count }
import ./src/geometry { distance }
import ./src/input_rules { is_true_of, is_valid }
import ./src/level { level_joints }
import ./src/mesh as meshes
import ./src/miter { miter_at }
import ./src/options as sweep_options { check_input, upward_of }
import ./src/pinches/overturns { points_down }
import ./src/pinches/reasons { comes_before }
import ./src/pinches/report { find_pinches }
import ./src/profile as profiles
import ./src/repeats { find_runs, starts_run }
import ./src/rings { add_arc_rings, count_with_arcs, list_rings }
import ./src/route { round_corners }
import ./src/skeleton { Skeleton }
import ./src/spine { is_in_place, trace_joints }
import ./src/surface { build_mesh, max_ring_vertices }
import ./src/triangles { fewest_rings }
import ./src/twist { apply_twist }

// These are std's vectors of F64s, so `vectors.vec2` and `vectors.vec3` make them.
pub type Vec2 = geometry.Vec2
pub type Vec3 = geometry.Vec3

pub type Profile = profiles.Profile
pub type ProfileError = profiles.ProfileError

pub type Options = sweep_options.Options
pub type Ends = triangles.Ends
pub type SweepError = sweep_options.SweepError

pub type Mesh = meshes.Mesh
pub type Triangle = triangles.Triangle
pub type VertexBuffers = meshes.VertexBuffers
pub type Frame = spine.Frame
pub type Pinch = reasons.Pinch
pub type PinchReason = reasons.PinchReason

pub data Tube {
  mesh: Mesh,
  // A frame for each point of the path, with its twist and any leveling included. A rounded
  // corner's is at the middle bend of its arc.
  frames: List<Frame>,
  // The places where the tube folds into itself, narrows, has a radius cut or is left upside down,
  // in the path's order. The mesh is built all the same.
  pinches: List<Pinch>,
  // The radius that each point of the path got, or 0 where there's no corner.
  bend_radii: List<F64>,
}

// Sweeps the profile along the path.
pub fn sweep(path: [Vec3], profile: Profile, options: Options = Options {}) -> Tube
    fails SweepError {
  // Bad input is always refused, and a failure says something true of the input. So input that
  // nothing is wrong with is never refused.
  claim if succeeds { is_valid(path, options) }
  claim if fails error { is_true_of(error, path, profile, options) }

  claim if succeeds and options.ends is not :open {
    is_watertight(result.mesh.triangles) and result.mesh.triangles.size > 0
  }

  claim if succeeds {
    indexes_below(result.mesh.triangles, result.mesh.positions.size)
  }

  claim if succeeds {
    result.mesh.triangle_normals.size == result.mesh.triangles.size
      and indexes_below(result.mesh.triangle_normals, result.mesh.normals.size)
  }

  claim if succeeds {
    result.frames.size == path.size and every at in 1..path.size {
      if path[at] == path[at - 1] { identical(result.frames[at], result.frames[at - 1]) }
    }
  }

  // Nothing is rounded without radii, so the next two claims then cover every point.
  claim if succeeds {
    result.bend_radii.size == path.size
      and (options.bend_radii.size > 0 or every radius in result.bend_radii { radius == 0.0 })
  }

  // Noise never makes a segment: neighboring frames are one, or are beyond the repeat distance,
  // unless an arc has moved them.
  claim if succeeds {
    every at in 1..path.size {
      (last, next) = (result.frames[at - 1], result.frames[at])
      if result.bend_radii[at - 1] == 0.0 and result.bend_radii[at] == 0.0 {
        identical(last, next) or not (distance(last.origin, next.origin) <= options.repeat_distance)
      }
    }
  }

  // A pinch names a point of the caller's path that's the first of its repeats, and so where a
  // frame is, unless it's rounded. They come in the path's order, and none comes twice.
  claim if succeeds {
    every at, pinch in result.pinches {
      starts_run(path, pinch.index)
        and (result.bend_radii[pinch.index] != 0.0
          or identical(result.frames[pinch.index].origin, path[pinch.index]))
        and (at == 0 or comes_before(result.pinches[at - 1], pinch))
    }
  }

  spec is_closed = options.ends is :looped
  spec starts = find_runs(path, is_closed, options.repeat_distance).starts

  // A corner is reported just when it doesn't get its radius.
  claim if succeeds {
    every run, index in starts {
      result.pinches.has(Pinch { index, reason: :radius_cut }) == is_short_of_radius(
        path,
        starts,
        run,
        is_closed,
        options.bend_radii,
        result.bend_radii[index],
      )
    }
  }

  // Only a level tube is reported as upside down, and a point only if its frame is.
  claim if succeeds {
    every pinch in result.pinches {
      (options.keep_level or pinch.reason is not :upside_down | :rolled_over)
        and (pinch.reason is not :upside_down
          or points_down(result.frames[pinch.index].binormal, options.up))
    }
  }

  // Rounding never moves the frames at a tube's ends.
  claim if succeeds and not is_closed {
    identical(result.frames[0].origin, path[0])
      and identical(result.frames[path.size - 1].origin, path[starts[starts.size - 1]])
  }

  // Leveling and twist only spin the rings about the path, since nothing here depends on them.
  spec runs_of_path = find_runs(path, is_closed, options.repeat_distance)
  spec fitted = fit_arcs(path, starts, is_closed, options.bend_radii, options.arc_step)
  spec rounded = round_corners(path, starts, is_closed, fitted)
  spec unspun = trace_joints(rounded.points, is_closed, upward_of(options.up))

  claim if succeeds {
    every at, run in runs_of_path.run_of {
      is_in_place(result.frames[at], unspun[rounded.stretches[run].start].frame)
        and identical(result.bend_radii[at], fitted[run].radius)
    }
  }

  claim if succeeds {
    given = if options.scales.is_empty() { List.filled(path.size, 1.0) } else { options.scales }
    at_frames = list_rings(runs_of_path.run_of, given, is_closed)
    count = count_with_arcs(at_frames, rounded.stretches, rounded.points.size)
    sides = profile.corners.size
    result.mesh.triangles.size == triangle_count(count, sides, options.ends)
      and result.mesh.positions.size == count * sides + if options.ends is :capped { 2 } else { 0 }
  }

  check_input(path, options)
  is_loop = options.ends is :looped
  runs = find_runs(path, is_loop, options.repeat_distance)
  needed = fewest_rings(options.ends)
  if runs.starts.size < needed { fail :too_few_points(needed) }

  scales = if options.scales.is_empty() { List.filled(path.size, 1.0) } else { options.scales }
  frame_rings = list_rings(runs.run_of, scales, is_loop)
  arcs = fit_arcs(path, runs.starts, is_loop, options.bend_radii, options.arc_step)
  ring_count = frame_rings.size + count_added_bends(arcs)
  if ring_count > max_ring_vertices / profile.corners.size { fail :too_large }

  route = round_corners(path, runs.starts, is_loop, arcs)
  stretches = route.stretches
  upward = upward_of(options.up)
  var joints = trace_joints(route.points, is_loop, upward)
  leveling = if options.keep_level {
    some(level_joints(edit joints, stretches, is_loop, upward))
  } else {
    none
  }

  twists = if options.twists.is_empty() { List.filled(path.size, 0.0) } else { options.twists }
  apply_twist(edit joints, stretches, twists, is_loop, runs.closing)
  miters = joints.map(joint => miter_at(joint, options.miter_limit))
  rings = add_arc_rings(frame_rings, stretches, joints, scales)
  skeleton = Skeleton { stretches: take route.stretches, joints, miters, rings, ends: options.ends }
  mesh = build_mesh(skeleton, profile, options.crease_angle)
  pinches = find_pinches(skeleton, profile.corners, mesh, leveling)
  Tube {
    mesh,
    frames: runs.run_of.map(run => skeleton.joints[skeleton.stretches[run].start].frame),
    pinches,
    bend_radii: runs.run_of.map(run => arcs[run].radius),
  }
}
