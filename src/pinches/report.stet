// Runs each search in this folder, and lists what they find by the points of the caller's path.
import ../geometry { Vec2 }
import ../level { Leveling }
import ../mesh { Mesh }
import ../route { Stretch }
import ../skeleton { Skeleton }
import ../tube_rules { points_down }
import ./crossings { find_crossings }
import ./over_twists { has_over_twist }
import ./overturns { overturn_at }
import ./reasons { Pinch, comes_before }
import ./scales { find_folded_steps, find_zero_widths }
import ./tight_bends { find_tight_bends }

// `corners` are the profile's, and `leveling` is none unless the tube is kept level.
pub fn find_pinches(
  skeleton: Skeleton,
  corners: [Vec2],
  mesh: Mesh,
  leveling: Leveling?,
) -> List<Pinch> {
  // Each pinch has a stretch that bears it out.
  claim every pinch in result {
    any stretch in skeleton.stretches {
      stretch.index == pinch.index and match pinch.reason {
        :radius_cut => stretch.arc.is_cut
        :upside_down => leveling is some(leveled)
          and skeleton.joints.get(stretch.start) is some(joint)
          and points_down(joint.frame, leveled.upward)
        :rolled_over => leveling is not none
        else => true
      }
    }
  }

  claim every stretch in skeleton.stretches {
    if stretch.arc.is_cut {
      result.has(Pinch { index: stretch.index, reason: :radius_cut })
    }
  }

  claim if is_in_path_order(skeleton.stretches) {
    every at in 1..result.size { comes_before(result[at - 1], result[at]) }
  }

  // These have a flag for each joint.
  is_tight = find_tight_bends(skeleton, corners)
  is_sharp = skeleton.miters.map(miter => miter.is_cut_short)
  has_no_width = find_zero_widths(skeleton)
  has_folded_step = find_folded_steps(skeleton, corners)
  has_crossing = find_crossings(skeleton, corners, mesh, is_tight)

  var pinches = List<Pinch>()
  for at, stretch in skeleton.stretches {
    invariant if is_in_path_order(skeleton.stretches) {
      (every pinch in pinches { at > 0 and pinch.index <= skeleton.stretches[at - 1].index })
        and every next in 1..pinches.size { comes_before(pinches[next - 1], pinches[next]) }
    }

    (index, start, end) = (stretch.index, stretch.start, stretch.end)
    if any_in_arc(is_tight, stretch) { pinches.push(Pinch { index, reason: :too_tight }) }
    if any_in_arc(is_sharp, stretch) { pinches.push(Pinch { index, reason: :too_sharp }) }
    if has_over_twist(skeleton.joints, stretch) {
      pinches.push(Pinch { index, reason: :over_twisted })
    }

    if any_in_arc(has_no_width, stretch) { pinches.push(Pinch { index, reason: :no_width }) }
    if has_folded_step[start] { pinches.push(Pinch { index, reason: :folded_step }) }
    if has_crossing[start..end].has(true) { pinches.push(Pinch { index, reason: :faces_cross }) }
    if stretch.arc.is_cut { pinches.push(Pinch { index, reason: :radius_cut }) }
    if leveling is some(leveled) and overturn_at(skeleton, leveled, at) is some(reason) {
      pinches.push(Pinch { index, reason })
    }
  }

  pinches
}

spec fn is_in_path_order(stretches: [Stretch]) -> Bool {
  every at in 1..stretches.size { stretches[at - 1].index < stretches[at].index }
}

// Takes a flag for each joint, and looks at the bends on both sides of the stretch's frame. Those
// before a loop's first frame are at the end.
fn any_in_arc(flags: [Bool], stretch: Stretch) -> Bool {
  (start, side_bends) = (stretch.start, stretch.arc.side_bends)
  earlier = if start == 0 { flags } else { flags[..start] }
  earlier.last_items(side_bends).has(true) or flags[start..][..side_bends + 1].has(true)
}
