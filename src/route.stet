// The points that a tube runs through: the path without its repeats, and with its corners rounded.
import ./arcs { Arc, count_added_bends }
import ./corners { Corner, corner_at }
import ./cycles { after }
import ./geometry { Vec3, unit }
import ./spine { Joint }

// The part of a route from one of the caller's frames up to the next.
pub data Stretch {
  // The first index in the path of the point whose frame it starts at.
  index: Int,
  // That point's arc. Its bends before the middle one are the end of the stretch before.
  arc: Arc,
  // The stretch has the route's points from `start` up to, but not including, `end`.
  start: Int,
  end: Int,
}

// Takes the joints of the whole route.
pub fn Stretch.length(self, joints: [Joint]) -> F64 {
  joints[@start..@end].sum(joint => joint.length)
}

// Returns the route's point from which it runs along what's left of the caller's segment.
pub fn Stretch.on_segment(self) -> Int { @start + @arc.side_bends }

// There's a stretch for each point of the path that isn't a repeat.
pub data Route { points: List<Vec3>, stretches: List<Stretch> }

// Takes an arc for each of `starts`, which are the points of the path that aren't repeats.
pub fn round_corners(path: [Vec3], starts: [Int], is_loop: Bool, arcs: [Arc]) -> Route {
  require arcs.size == starts.size
  proved require every index in starts { 0 <= index < path.size }

  claim result.stretches.size == starts.size and every run, stretch in result.stretches {
    stretch.index == starts[run]
      and identical(stretch.arc, arcs[run])
      and 0 <= stretch.start < result.points.size
      and (stretch.arc.side_bends > 0 or identical(result.points[stretch.start], path[starts[run]]))
  }

  var points = List<Vec3>(), stretches = List<Stretch>()
  points.reserve(starts.size + count_added_bends(arcs))
  stretches.reserve(starts.size)
  for run, index in starts {
    (arc, next, start) = (arcs[run], after(run, starts.size), points.size)
    if arc.side_bends == 0 {
      points.push(path[index])
    } else {
      corner = corner_at(path, starts, run, is_loop) else panic("only a corner has an arc")
      points.extend(bends_to_middle(corner.reversed(), arc).reversed())
    }

    if arcs[next].side_bends > 0 {
      corner = corner_at(path, starts, next, is_loop) else panic("only a corner has an arc")
      points.extend(bends_to_middle(corner, arcs[next])[..arcs[next].side_bends])
    }

    stretches.push(Stretch { index, arc, start, end: points.size })
  }

  Route { points, stretches }
}

// Returns an arc's bends from its incoming segment to the middle one. Each half of an arc is worked
// out from its own segment, so that errors on the way around can't take it off that line.
fn bends_to_middle(corner: Corner, arc: Arc) -> List<Vec3> {
  (radius, bend_angle, half_piece) = (arc.radius, arc.bend_angle(corner), arc.half_piece(corner))
  (forward, setback) = (corner.incoming, radius * corner.setback())
  inward =
    unit(corner.outgoing - forward * corner.outgoing.dot(forward)) else panic("a corner turns")

  // A bend is half of a piece beyond where the piece before it touches the arc.
  List.filled_by(arc.side_bends + 1, bend => {
    angle = bend_angle * F64(bend)
    along = radius * angle.sin() + half_piece * angle.cos() - setback
    across = 2.0 * radius * (angle / 2.0).sin().powi(2) + half_piece * angle.sin()
    corner.point + (forward * along + inward * across)
  })
}
