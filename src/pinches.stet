// Finds where a tube folds into itself or narrows, and lists all that's reported of it.
import math { pi }
import vectors { vec2 }
import ./crossings { Band }
import ./cycles { after, before }
import ./geometry { Vec2, rounding_share }
import ./level { Leveling }
import ./mesh { Mesh }
import ./miter { Miter }
import ./overturns { overturn_at }
import ./profile { side_direction }
import ./rings { Ring }
import ./route { Stretch }
import ./spine { Joint }
import ./triangles { Ends, band_count }

// An amount that's under this share of another is put down to rounding.
const negligible_share = 1e-6

// A segment's edges are straight, so a twist narrows its middle: to 71% at a quarter turn, and to
// nothing at a half turn.
const max_segment_twist = pi / 2.0

// Faces are only searched for a crossing where a segment's miters could use up this share of it.
// It takes about 0.71 to fold one, since that's as far as a quarter turn narrows the segment. This
// limit isn't proved, but a search for the least share that crosses ended at 0.708.
const least_crossing_share = 0.5

// `index` is a position in the caller's path. If that point is repeated, it's the first of them.
// In an arc it's the corner's, except that over-twisting and crossing faces have the frame before.
pub data Pinch { index: Int, reason: PinchReason }

pub type PinchReason =
  // On the inside of this bend, the tube runs into its cross-section at a neighboring point.
  | too_tight
  // This bend is past the miter limit, so the tube is flattened.
  | too_sharp
  // The profile turns by more than a quarter turn between two rings, before the next point.
  | over_twisted
  // The scale is 0, and this isn't an end of the tube, or it's 0 all the way to the other end.
  | no_width
  // A step at this point has faces that lie back to back, so the tube has no thickness there.
  | folded_step
  // The twist between this point and the next is too much for the bends there, so faces cross.
  | faces_cross
  // This corner's arc got a smaller radius than was asked for.
  | radius_cut
  // Leveling left this end of a flight or a landing upside down, and the twist doesn't right it.
  | upside_down
  // The same is true of the middle of the segment after this point, but not of either of its ends.
  | rolled_over

Pinch is Shown {
  fn text(self) -> Text {
    match @reason {
      :too_tight => "the bend at point {@index} is too tight for the profile"
      :too_sharp => "the bend at point {@index} is past the miter limit"
      :over_twisted => "the twist after point {@index} is more than a quarter turn"
      :no_width => "the tube has no width at point {@index}"
      :folded_step => "the step at point {@index} folds back on itself"
      :faces_cross => "the twist after point {@index} makes the tube's faces cross beside a bend"
      :radius_cut => "the corner at point {@index} has less than its bend radius"
      :upside_down => "the tube is upside down at point {@index}"
      :rolled_over => "the tube is upside down between point {@index} and the next"
    }
  }
}

// The order of a tube's pinches: by their points, and then by their reasons.
pub spec fn comes_before(a: Pinch, b: Pinch) -> Bool {
  a.index < b.index or (a.index == b.index and Int(a.reason) < Int(b.reason))
}

pub fn find_pinches(
  mesh: Mesh,
  rings: [Ring],
  joints: [Joint],
  miters: [Miter],
  stretches: [Stretch],
  leveling: Leveling?,
  corners: [Vec2],
  ends: Ends,
) -> List<Pinch> {
  claim every pinch in result {
    any stretch in stretches { stretch.index == pinch.index }
  }

  claim if every at in 1..stretches.size { stretches[at - 1].index < stretches[at].index } {
    every at in 1..result.size { comes_before(result[at - 1], result[at]) }
  }

  claim every stretch in stretches {
    if stretch.arc.is_cut {
      result.has(Pinch { index: stretch.index, reason: :radius_cut })
    }
  }

  claim every pinch in result {
    if pinch.reason is :radius_cut {
      any stretch in stretches { stretch.index == pinch.index and stretch.arc.is_cut }
    }
  }

  claim every pinch in result {
    any at, stretch in stretches {
      stretch.index == pinch.index
        and (pinch.reason is not :upside_down | :rolled_over
          or (leveling is some(leveled)
            and overturn_at(leveled, joints, stretches, at) == pinch.reason))
    }
  }

  is_tight = find_tight_bends(rings, joints, miters, corners, ends)
  has_folded_step = find_folded_steps(rings, joints.size, corners, ends)
  has_no_width = find_zero_widths(rings, joints.size, ends)
  has_crossing = find_crossings(mesh, rings, joints, miters, corners, ends, is_tight)
  is_sharp = miters.map(miter => miter.is_cut_short)

  var pinches = List<Pinch>()
  for at, stretch in stretches {
    (index, start, end) = (stretch.index, stretch.start, stretch.end)
    if any_in_arc(is_tight, stretch) { pinches.push(Pinch { index, reason: :too_tight }) }
    if any_in_arc(is_sharp, stretch) { pinches.push(Pinch { index, reason: :too_sharp }) }
    has_over_twist = joints[start..end].any(is_over_twisted)
    if has_over_twist { pinches.push(Pinch { index, reason: :over_twisted }) }
    if any_in_arc(has_no_width, stretch) { pinches.push(Pinch { index, reason: :no_width }) }
    if has_folded_step[start] { pinches.push(Pinch { index, reason: :folded_step }) }
    if has_crossing[start..end].has(true) { pinches.push(Pinch { index, reason: :faces_cross }) }
    if stretch.arc.is_cut { pinches.push(Pinch { index, reason: :radius_cut }) }
    if leveling is some(leveled) and overturn_at(leveled, joints, stretches, at) is some(reason) {
      pinches.push(Pinch { index, reason })
    }
  }

  pinches
}

// Takes a flag for each joint, and looks at the bends on both sides of the stretch's frame. Those
// before a loop's first frame are at the end.
fn any_in_arc(flags: [Bool], stretch: Stretch) -> Bool {
  (start, side_bends) = (stretch.start, stretch.arc.side_bends)
  earlier = if start == 0 { flags } else { flags[..start] }
  earlier.last_items(side_bends).has(true) or flags[start..][..side_bends + 1].has(true)
}

pub fn is_over_twisted(joint: Joint) -> Bool {
  joint.twist.abs() > max_segment_twist * (1.0 + negligible_share)
}

// Returns whether each joint's bend is too tight. A band folds if a corner of either of its rings
// reaches the plane of the other ring, or if an edge between them doesn't run forward.
fn find_tight_bends(
  rings: [Ring],
  joints: [Joint],
  miters: [Miter],
  corners: [Vec2],
  ends: Ends,
) -> List<Bool> {
  var is_tight = List.filled(joints.size, false)
  for band in 0..band_count(rings.size, ends) {
    (near, far) = (rings[band], rings[after(band, rings.size)])
    if near.joint == far.joint { continue }

    // A corner's dot product with a lean is how much of the segment that miter uses up there.
    near_lean = miters[near.joint].inward * miters[near.joint].slope
    far_lean = miters[far.joint].inward * miters[far.joint].slope

    // These are the leans as the other ring sees them, since the twist gives it different axes.
    segment = joints[near.joint]
    (cos, sin) = (segment.twist.cos_full_range(), segment.twist.sin_full_range())
    near_lean_at_far = near_lean.rotate(vec2(cos, -sin))
    far_lean_at_near = far_lean.rotate(vec2(cos, sin))

    room = segment.length * (1.0 - negligible_share)
    for (start_lean, end_lean) in [
      (near_lean * near.scale, far_lean_at_near * near.scale),  // The near ring's corners
      (near_lean_at_far * far.scale, far_lean * far.scale),     // The far ring's corners
      (near_lean * near.scale, far_lean * far.scale),           // The edges between them
    ] {
      for corner in corners {
        (at_start, at_end) = (corner.dot(start_lean), corner.dot(end_lean))
        used = at_start + at_end
        if used < room { continue }

        // An end that's straight, or that bends the other way, isn't to blame. But one that uses up
        // the segment by itself always is.
        excused = min(used * negligible_share, room)
        if at_start > excused { is_tight[near.joint] = true }
        if at_end > excused { is_tight[far.joint] = true }
      }
    }
  }

  is_tight
}

// Returns whether the faces of the segment after each joint cross. It leaves out a segment whose
// twist or bends are reported already, where that's to be expected.
fn find_crossings(
  mesh: Mesh,
  rings: [Ring],
  joints: [Joint],
  miters: [Miter],
  corners: [Vec2],
  ends: Ends,
  is_tight: [Bool],
) -> List<Bool> {
  (reach, sides) = (reach_of(corners), corners.size)
  var has_crossing = List.filled(joints.size, false)
  for band in 0..band_count(rings.size, ends) {
    (near, far) = (rings[band], rings[after(band, rings.size)])
    segment = joints[near.joint]
    slopes = miters[near.joint].slope + miters[far.joint].slope
    share = reach * max(near.scale, far.scale) * slopes / segment.length
    may_cross = share > least_crossing_share
    if near.joint == far.joint or not may_cross or is_over_twisted(segment) { continue }
    if [near.joint, far.joint].any(at => is_tight[at] or miters[at].is_cut_short) { continue }

    surface = Band {
      positions: mesh.positions,
      triangles: mesh.triangles[2 * band * sides..][..2 * sides],
      near: mesh.positions[band * sides..][..sides],
      far: mesh.positions[after(band, rings.size) * sides..][..sides],
    }

    has_crossing[near.joint] = surface.crosses_itself()
  }

  has_crossing
}

// Returns whether each joint has a scale of 0 that isn't just a tip at an end.
fn find_zero_widths(rings: [Ring], joint_count: Int, ends: Ends) -> List<Bool> {
  var has_no_width = List.filled(joint_count, false)
  for at, ring in rings {
    is_end = ends is not :looped and (ring.joint == 0 or ring.joint == joint_count - 1)

    // A segment that joins the two tips has no joint in its middle to be reported.
    joins_tips = ring.joint == 0
      and rings.get(at + 1) == Ring { joint: joint_count - 1, scale: 0.0 }
    if ring.scale == 0.0 and (joins_tips or not is_end) { has_no_width[ring.joint] = true }
  }

  has_no_width
}

// Returns whether each joint has flat faces that lie back to back. They do where the scale grows
// and then shrinks within the joint, or the other way around. A cap counts as a step to nothing.
fn find_folded_steps(rings: [Ring], joint_count: Int, corners: [Vec2], ends: Ends) -> List<Bool> {
  // Such a profile moves as it grows, so its near side crosses ground that its far side covers too.
  is_off_path = leaves_out_origin(corners)
  var is_folded = List.filled(joint_count, false)
  for at, ring in rings {
    (previous, next) = (rings[before(at, rings.size)], rings[after(at, rings.size)])
    from = scale_beside(ring, previous, is_cap: ends is :capped and at == 0)
    to = scale_beside(ring, next, is_cap: ends is :capped and at == rings.size - 1)
    turns_back = ring.scale > max(from, to) or ring.scale < min(from, to)
    if turns_back or (is_off_path and next.joint == ring.joint) { is_folded[ring.joint] = true }
  }

  is_folded
}

// Returns the scale across the flat faces on one side of a ring, or its own if there are none.
fn scale_beside(ring: Ring, neighbor: Ring, is_cap: Bool) -> F64 {
  if is_cap { 0.0 } else if neighbor.joint == ring.joint { neighbor.scale } else { ring.scale }
}

fn leaves_out_origin(corners: [Vec2]) -> Bool {
  tolerance = reach_of(corners) * rounding_share
  for side, corner in corners {
    if corner.cross(side_direction(corners, side)) < -tolerance { return true }
  }

  false
}

// Returns how far the profile's farthest corner is from the path.
fn reach_of(corners: [Vec2]) -> F64 {
  var reach = 0.0
  for corner in corners { reach = max(reach, corner.x.hypot(corner.y)) }
  reach
}
