// Decides the radius of each corner's arc, and how many bends it's made of.
import ./arc_rules { is_short_of_radius }
import ./corners { Corner, corner_at }
import ./cycles { after, before }
import ./geometry { Vec3, distance }

// A bend may pass the arc step by this share of it.
const step_slack = 1e-6

// A corner may lose this share of its radius unreported.
const max_radius_loss = 1e-6

// Float error would decide the direction of a piece under this share of the largest coordinate.
const shortest_piece_share = 1e-10

// The defaults leave a point as it is.
pub data Arc {
  radius: F64 = 0.0,
  // How many bends there are on each side of the middle one.
  side_bends: Size = 0,
  // Whether this is a corner that got a smaller radius than was asked for.
  is_cut: Bool = false,
}

// How far each of the arc's bends turns.
pub fn Arc.bend_angle(self, corner: Corner) -> F64 { corner.turn() / F64(2 * @side_bends + 1) }

// How far a bend is from where the pieces beside it touch the arc.
pub fn Arc.half_piece(self, corner: Corner) -> F64 { @radius * (@bend_angle(corner) / 2.0).tan() }

// How many more points a path has once it's given these arcs.
pub fn count_added_bends(arcs: [Arc]) -> Int { arcs.sum(arc => 2 * arc.side_bends) }

// Returns an arc for each of `starts`, which are the points of the path that aren't repeats. There
// may be no radii, one for all of the path's points, or one for each.
pub fn fit_arcs(path: [Vec3], starts: [Int], is_loop: Bool, radii: [F64], step: F64) -> List<Arc> {
  claim result.size == starts.size
  claim if radii.size == 0 { count_added_bends(result) == 0 }
  claim every run, arc in result {
    arc.is_cut == is_short_of_radius(path, starts, run, is_loop, radii, arc.radius)
  }

  // A point is only moved if it's a corner, and has a radius to show for it.
  claim every run, arc in result {
    if radii.size == 0 or (not is_loop and (run == 0 or run == starts.size - 1)) {
      arc.radius == 0.0
    }
  }

  claim every arc in result {
    if arc.radius == 0.0 { arc.side_bends == 0 }
  }

  if radii.is_empty() { return List.filled(starts.size, Arc {}) }

  // How much of its segments each point asks for.
  needs = List.filled_by(starts.size, run => match corner_at(path, starts, run, is_loop) {
    some(corner) => asked_radius(radii, starts[run]) * corner.setback()
    none => 0.0
  })

  shortest = shortest_piece(path, starts)
  List.filled_by(starts.size, run => {
    corner = corner_at(path, starts, run, is_loop) else return Arc {}
    (previous, next) = (before(run, starts.size), after(run, starts.size))
    room = min(
      usable_length(distance(path[starts[previous]], corner.point), needs[previous]),
      usable_length(distance(corner.point, path[starts[next]]), needs[next]),
    )

    fit_arc(corner, asked_radius(radii, starts[run]), room, step, shortest)
  })
}

fn asked_radius(radii: [F64], index: Int) -> F64 {
  radii[if radii.size == 1 { 0 } else { index }]
}

// How much of a segment an arc may use, given what the other end asks for.
fn usable_length(length: F64, other_need: F64) -> F64 { max(length / 2.0, length - other_need) }

// Repeats are left out, so that near ones give the same tube as exact ones. Floats lose their
// precision below the smallest normal one, and there two bends could land on one point.
fn shortest_piece(path: [Vec3], starts: [Int]) -> F64 {
  var largest = 0.0
  for index in starts { largest = max(largest, path[index].max_abs_component()) }
  max(largest * shortest_piece_share, F64.smallest_normal())
}

fn fit_arc(corner: Corner, asked: F64, room: F64, step: F64, shortest: F64) -> Arc {
  fewest_bends = (corner.turn() / (step * (1.0 + step_slack))).ceil()
  var arc = Arc {
    radius: min(asked, room / corner.setback()),
    side_bends: (fewest_bends.to_int() else panic("the arc step was checked")) / 2,
  }

  // A single bend has no pieces.
  has_short_pieces = arc.side_bends > 0 and 2.0 * arc.half_piece(corner) < shortest
  if arc.radius == 0.0 or has_short_pieces { arc = Arc {} }
  Arc { ..arc, is_cut: not (arc.radius >= asked * (1.0 - max_radius_loss)) }
}
