// What the claims about a finished tube are written in. None of this is ever run.
import ../tubes { Tube }
import ./edges { indexes_below, triangle_count }
import ./geometry { Vec3, distance, unit }
import ./mesh { Mesh }
import ./pinches/reasons { comes_before }
import ./repeats { starts_run }
import ./spine { Frame }
import ./triangles { Ends }

// Each corner of each triangle has a position and a normal.
pub spec fn has_valid_indexes(mesh: Mesh) -> Bool {
  indexes_below(mesh.triangles, mesh.positions.size)
    and mesh.triangle_normals.size == mesh.triangles.size
    and indexes_below(mesh.triangle_normals, mesh.normals.size)
}

pub spec fn has_size_for(mesh: Mesh, rings: Int, sides: Int, ends: Ends) -> Bool {
  mesh.triangles.size == triangle_count(rings, sides, ends)
    and mesh.positions.size == rings * sides + if ends is :capped { 2 } else { 0 }
}

// A point that equals the one before it has the very same frame.
pub spec fn has_frame_for_each_point(tube: Tube, path: [Vec3]) -> Bool {
  tube.frames.size == path.size and every at in 1..path.size {
    if path[at] == path[at - 1] { identical(tube.frames[at], tube.frames[at - 1]) }
  }
}

// They're all 0 if none was asked for, and then the next two rules cover every point.
pub spec fn has_radius_for_each_point(tube: Tube, path: [Vec3], asked: [F64]) -> Bool {
  tube.bend_radii.size == path.size
    and (asked.size > 0 or every radius in tube.bend_radii { radius == 0.0 })
}

// Noise never makes a segment: neighboring frames are one, or are beyond the repeat distance,
// unless an arc has moved them.
pub spec fn has_no_tiny_segment(tube: Tube, repeat_distance: F64) -> Bool {
  tube.bend_radii.size == tube.frames.size and every at in 1..tube.frames.size {
    (last, next) = (tube.frames[at - 1], tube.frames[at])
    if tube.bend_radii[at - 1] == 0.0 and tube.bend_radii[at] == 0.0 {
      identical(last, next) or not (distance(last.origin, next.origin) <= repeat_distance)
    }
  }
}

// A pinch names a point of the caller's path that's the first of its repeats, and so where a
// frame is, unless it's rounded. They come in the path's order, and none comes twice.
pub spec fn pinches_name_points_in_order(tube: Tube, path: [Vec3]) -> Bool {
  tube.frames.size == path.size
    and tube.bend_radii.size == path.size
    and every at, pinch in tube.pinches {
      starts_run(path, pinch.index)
        and (tube.bend_radii[pinch.index] != 0.0
          or identical(tube.frames[pinch.index].origin, path[pinch.index]))
        and (at == 0 or comes_before(tube.pinches[at - 1], pinch))
    }
}

// A point is only reported as upside down if its frame is.
pub spec fn upside_down_frames_point_down(tube: Tube, up: Vec3) -> Bool {
  every pinch in tube.pinches {
    if pinch.reason is :upside_down {
      tube.frames.get(pinch.index) is some(frame)
        and unit(up) is some(upward)
        and points_down(frame, upward)
    }
  }
}

// Whether a frame's y axis is over 1e-6 radians below horizontal.
pub spec fn points_down(frame: Frame, upward: Vec3) -> Bool {
  frame.binormal.dot(upward) < -(1e-6.sin())
}
