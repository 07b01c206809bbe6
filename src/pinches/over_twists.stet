// Decides whether the profile turns too far from one ring to the next.
import math { pi }
import ../route { Stretch }
import ../spine { Joint }

// A segment's edges are straight, so a twist narrows its middle: to 71% at a quarter turn, and to
// nothing at a half turn.
const max_segment_twist = pi / 2.0

// A twist may pass that limit by this share of it, so that float error doesn't decide.
const twist_slack = 1e-6

// Judges the segment that starts at a joint.
pub fn is_over_twisted(joint: Joint) -> Bool {
  joint.twist.abs() > max_segment_twist * (1.0 + twist_slack)
}

pub fn has_over_twist(joints: [Joint], stretch: Stretch) -> Bool {
  joints[stretch.start..stretch.end].any(is_over_twisted)
}
