// Finds the bends whose insides fold over.
import vectors { vec2 }
import ../cycles { after }
import ../geometry { Vec2 }
import ../skeleton { Skeleton }
import ../triangles { band_count }

// Rings touch if they leave no more than this share of the segment between them.
const touching_share = 1e-6

// A bend that has no more than this share of the blame for a fold is as good as straight.
const blameless_share = 1e-6

// Returns whether each joint's bend is too tight. A band folds if a corner of either of its rings
// reaches the plane of the other ring, or if an edge between them doesn't run forward.
pub fn find_tight_bends(skeleton: Skeleton, corners: [Vec2]) -> List<Bool> {
  Skeleton { joints, miters, rings, ends, .. } = skeleton
  var is_tight = List.filled(joints.size, false)
  for band in 0..band_count(rings.size, ends) {
    (near, far) = (rings[band], rings[after(band, rings.size)])
    if near.joint == far.joint { continue }

    // A corner's dot product with a lean is how much of the segment that miter uses up there.
    near_lean = miters[near.joint].inward * miters[near.joint].slope
    far_lean = miters[far.joint].inward * miters[far.joint].slope

    // These are the leans as the other ring sees them, since the twist gives it different axes.
    segment = joints[near.joint]
    (cos, sin) = (segment.twist.cos_full_range(), segment.twist.sin_full_range())
    near_lean_at_far = near_lean.rotate(vec2(cos, -sin))
    far_lean_at_near = far_lean.rotate(vec2(cos, sin))

    room = segment.length * (1.0 - touching_share)
    for (start_lean, end_lean) in [
      (near_lean * near.scale, far_lean_at_near * near.scale),  // The near ring's corners
      (near_lean_at_far * far.scale, far_lean * far.scale),     // The far ring's corners
      (near_lean * near.scale, far_lean * far.scale),           // The edges between them
    ] {
      for corner in corners {
        (at_start, at_end) = (corner.dot(start_lean), corner.dot(end_lean))
        used = at_start + at_end
        if used < room { continue }

        // An end that's straight, or that bends the other way, isn't to blame. But one that uses up
        // the segment by itself always is.
        excused = min(used * blameless_share, room)
        if at_start > excused { is_tight[near.joint] = true }
        if at_end > excused { is_tight[far.joint] = true }
      }
    }
  }

  is_tight
}
