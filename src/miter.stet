// A ring at a bend lies in the plane halfway between the two segments. It's stretched toward the
// inside and the outside of the bend, so that the tube keeps its thickness on both segments.
import vectors { vec2 }
import ./geometry { Vec2, Vec3, angle_slack, float_error_share, unit_2d }
import ./spine { Frame, Joint, is_reversal }

// The most of its thickness that a bend may lose unreported. Near a half turn, even a tiny angle
// past the limit would take much more.
const max_thickness_loss = 1e-6

pub data Miter {
  // The direction of the inside of the bend, in the profile's axes. It's zero if there's no bend.
  inward: Vec2,
  stretch: F64,
  // How far the ring reaches along each segment, for each unit of distance toward the inside.
  slope: F64,
  // Whether the tube is too thin here, because the limit has shortened the stretch or the path goes
  // straight back. No stretch is enough for that, since the ring then lies along the path.
  is_cut_short: Bool,
}

// A full miter grows without bound as a bend nears a half turn, so it's cut short at `limit`.
pub fn miter_at(joint: Joint, limit: F64) -> Miter {
  turn = joint.outgoing - joint.incoming
  inward = unit_2d(vec2(turn.dot(joint.frame.normal), turn.dot(joint.frame.binormal)))
  half_turn_cos = (joint.incoming + joint.outgoing).length() / 2.0
  stretch = min(1.0 / half_turn_cos, limit)
  slope = stretch * turn.length() / 2.0

  // This is the share of its thickness that a bend loses by being just past the limit.
  excused = (slope * angle_slack / 2.0).clamp(float_error_share, max_thickness_loss)
  Miter {
    inward: inward else vec2(0.0, 0.0),
    stretch,
    slope,
    is_cut_short: stretch * half_turn_cos < 1.0 - excused
      or is_reversal(joint.incoming, joint.outgoing),
  }
}

// Maps the plane of the profile to the plane of a ring.
pub data Axes { x: Vec3, y: Vec3 }

pub fn Axes.apply(self, point: Vec2) -> Vec3 { @x * point.x + @y * point.y }

pub fn square_axes(frame: Frame) -> Axes { Axes { x: frame.normal, y: frame.binormal } }

pub fn mitered_axes(frame: Frame, miter: Miter) -> Axes {
  square = square_axes(frame)
  extra = square.apply(miter.inward) * (miter.stretch - 1.0)
  Axes { x: square.x + extra * miter.inward.x, y: square.y + extra * miter.inward.y }
}
