// What a caller is told about a place where their tube has a problem.

// `index` is a position in the caller's path. If that point is repeated, it's the first of them.
// In an arc it's the corner's, except that over-twisting and crossing faces have the frame before.
pub data Pinch { index: Int, reason: PinchReason }

pub type PinchReason =
  // On the inside of this bend, the tube runs into its cross-section at a neighboring point.
  | too_tight
  // This bend is past the miter limit, so the tube is flattened.
  | too_sharp
  // The profile turns by more than a quarter turn between two rings, before the next point.
  | over_twisted
  // The scale is 0, and this isn't an end of the tube, or it's 0 all the way to the other end.
  | no_width
  // A step at this point has faces that lie back to back, so the tube has no thickness there.
  | folded_step
  // The twist between this point and the next is too much for the bends there, so faces cross.
  | faces_cross
  // This corner's arc got a smaller radius than was asked for.
  | radius_cut
  // Leveling left this end of a flight or a landing upside down, and the twist doesn't right it.
  | upside_down
  // The same is true of the middle of the segment after this point, but not of either of its ends.
  | rolled_over

Pinch is Shown {
  fn text(self) -> Text {
    match @reason {
      :too_tight => "the bend at point {@index} is too tight for the profile"
      :too_sharp => "the bend at point {@index} is past the miter limit"
      :over_twisted => "the twist after point {@index} is more than a quarter turn"
      :no_width => "the tube has no width at point {@index}"
      :folded_step => "the step at point {@index} folds back on itself"
      :faces_cross => "the twist after point {@index} makes the tube's faces cross beside a bend"
      :radius_cut => "the corner at point {@index} has less than its bend radius"
      :upside_down => "the tube is upside down at point {@index}"
      :rolled_over => "the tube is upside down between point {@index} and the next"
    }
  }
}

// The order of a tube's pinches: by their points, and then by their reasons.
pub spec fn comes_before(a: Pinch, b: Pinch) -> Bool {
  a.index < b.index or (a.index == b.index and Int(a.reason) < Int(b.reason))
}
