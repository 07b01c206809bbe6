// Finds where leveling leaves a flight or a landing upside down.
import ./geometry { Vec3, angle_slack, unit }
import ./level { is_steep_direction }
import ./route { Stretch }
import ./spine { Frame, Joint, midway_frame }
import ./triangles { before }

// Where a stretch is upside down. Only the ends and middles of segments that aren't steep count.
pub data Overturn {
  at_frame: Bool = false,
  // Between two switchbacks, a whole flight can be upside down though its frames aren't.
  midway: Bool = false,
}

// Whether a direction is over 1e-6 radians below level.
pub spec fn points_down(direction: Vec3, up: Vec3) -> Bool {
  unit(up) is some(upward) and direction.dot(upward) < -(1e-6.sin())
}

// Takes joints that are leveled, but don't have the caller's twist yet.
pub fn find_overturns(joints: [Joint], stretches: [Stretch], up: Vec3) -> List<Overturn> {
  upward = unit(up) else panic("up was checked")
  is_flight = stretches.map(stretch => {
    // The end of an open path has no length.
    segment = joints[stretch.on_segment()]
    segment.length > 0.0 and not is_steep_direction(segment.outgoing, upward)
  })

  List.filled_by(stretches.size, at => {
    stretch = stretches[at]
    is_beside_flight = is_flight[at] or is_flight[before(at, stretches.size)]
    Overturn {
      at_frame: is_beside_flight and is_upside_down(joints[stretch.start].frame, upward),
      midway: is_flight[at] and is_upside_down(midway_frame(joints[stretch.on_segment()]), upward),
    }
  })
}

// Takes the joints again, once they have the caller's twist.
pub fn drop_righted(edit overturns: [Overturn], joints: [Joint], stretches: [Stretch], up: Vec3) {
  require overturns.size == stretches.size

  claim every at, overturn in overturns {
    ((old overturns)[at].at_frame or not overturn.at_frame)
      and ((old overturns)[at].midway or not overturn.midway)
  }

  claim every at, overturn in overturns {
    if overturn.at_frame {
      joints.get(stretches[at].start) is some(joint) and points_down(joint.frame.binormal, up)
    }
  }

  upward = unit(up) else panic("up was checked")
  for at, stretch in stretches {
    Overturn { at_frame, midway } = overturns[at]
    overturns[at] = Overturn {
      at_frame: at_frame and is_upside_down(joints[stretch.start].frame, upward),
      midway: midway and is_upside_down(midway_frame(joints[stretch.on_segment()]), upward),
    }
  }
}

fn is_upside_down(frame: Frame, upward: Vec3) -> Bool {
  frame.binormal.dot(upward) < -angle_slack.sin()
}
