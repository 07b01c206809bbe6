// A plain model of leveling, which works out the twist that a caller would have to give each ring.
// The names in quotes are those of the rules in NOTES.md. It leaves out which way an exact half
// turn goes, since its jobs never have one. level_posts.tests has examples of that.
import math { pi }
import tubes { Vec3 }
import ../../src/shapes { rotate, spin_between, turn_with }
import ../helpers/jobs { Job }
import ./arcs { Place }

pub fn level_by_hand(job: Job, edit places: List<Place>) {
  var rings = list_level_rings(job, places)

  // A post by itself has only its first ring to go by.
  if rings.all(ring => ring.is_vertical) { rings[0].is_vertical = false }
  if job.options.ends is :looped { level_around(edit rings) } else { level_along(edit rings) }

  // Add the twist that takes each ring's x axis to the next one's.
  var added = spin_between(rings[0].upright, rings[0].x, [rings[0].tangent]), at = 0
  for edit place in places {
    if place.point != rings[at].point {
      added += spin_over(rings[at..at + 2])
      at += 1
    }

    place.twist += added
    place.level_y = rings[at].tangent.cross(rings[at].x).normalize_or_zero()
  }
}

data LevelRing {
  point: Vec3,
  tangent: Vec3,
  arriving: Piece,
  leaving: Piece,
  is_vertical: Bool,
  // The profile's x axis if it's right way up, and the one that it gets, which starts as that.
  upright: Vec3,
  x: Vec3,
}

// The path from one ring to the next.
data Piece { direction: Vec3, is_steep: Bool }

// A loop ends with its first ring.
fn list_level_rings(job: Job, take places: List<Place>) -> List<LevelRing> {
  places.dedup_by(place => place.point)
  pieces = List.filled_by(places.size - 1, at => Piece {
    direction: (places[at + 1].point - places[at].point).normalize_or_zero(),
    is_steep: is_steep_after(job, places[at].frame_before),
  })

  // Each ring needs a piece on both sides.
  (first, last) = (pieces.first_items(1), pieces.last_items(1))
  beside = if job.options.ends is :looped { last + pieces + first } else { first + pieces + last }
  List.filled_by(places.size, at => {
    (arriving, leaving) = (beside[at], beside[at + 1])
    tangent = (arriving.direction + leaving.direction).normalize_or_zero()
    lean = pi / 2.0 - pitch_of(job, tangent).abs()
    is_vertical = lean <= if leaving.is_steep { 0.020001 } else { 1e-9 }
    (point, upright) = (places[at].point, job.options.up.cross(tangent))
    LevelRing { point, tangent, arriving, leaving, is_vertical, upright, x: upright }
  })
}

// How far a direction points above horizontal.
pub fn pitch_of(job: Job, direction: Vec3) -> F64 {
  direction.dot(job.options.up).atan2(direction.cross(job.options.up).length())
}

pub fn is_steep_after(job: Job, index: Int) -> Bool {
  job.segments().any(((near, far)) => {
    near.index == index and pitch_of(job, job.direction(near, far)).abs() > 70.0.to_radians() + 1e-6
  })
}

fn level_along(edit rings: [LevelRing]) {
  start = first_flight(rings)
  for (at, next) in sloped_pairs(rings[..start + 1]).reversed() {
    if flips(rings[at..next + 1]) { rings[at].x = -rings[at].upright }
  }

  go_over_tops(edit rings[start..])
  turn_vertical_rings(edit rings)
}

fn level_around(edit rings: List<LevelRing>) {
  start = first_flight(rings)
  rings = restarted(rings, start)
  go_over_tops(edit rings)

  // "Coming back"
  last_upright = rings.find_last_where(ring => not ring.is_vertical and ring.x == ring.upright)
  for edit ring in rings[(last_upright else panic("the first one is"))..] { ring.x = ring.upright }

  turn_vertical_rings(edit rings)
  rings = restarted(rings, rings.size - 1 - start)
}

// Returns the same loop, from another of its rings.
fn restarted(rings: [LevelRing], start: Int) -> List<LevelRing> {
  rings[start..] + rings[1..start + 1]
}

// "The first flight"
fn first_flight(rings: [LevelRing]) -> Int {
  rings.find_where(ring => not ring.is_vertical and not ring.leaving.is_steep)
    else rings.find_where(ring => not ring.is_vertical)
    else panic("some ring isn't vertical")
}

// "Over the top"
fn go_over_tops(edit rings: [LevelRing]) {
  for (last, at) in sloped_pairs(rings) {
    ring = rings[at]
    may_be_over = ring.arriving.is_steep or rings[last].x != rings[last].upright
    if not may_be_over or not flips(rings[last..at + 1]) { continue }

    ends_steep_part = ring.arriving.is_steep and not ring.leaving.is_steep
    if ends_steep_part and not runs_straight_on(ring) {
      if not flips(rings[steep_part_start(rings[..at])..at + 1]) { continue }
    }

    rings[at].x = -ring.upright
  }
}

fn runs_straight_on(ring: LevelRing) -> Bool {
  (a, b) = (ring.arriving.direction, ring.leaving.direction)
  a.cross(b).length().atan2(a.dot(b)) <= 1e-6
}

// Takes rings that end in a steep part.
fn steep_part_start(rings: [LevelRing]) -> Int {
  rings.find_last_where(ring => {
    not ring.is_vertical and not (ring.arriving.is_steep and ring.leaving.is_steep)
  }) else 0
}

// "Turning": vertical rings share the turn between the others, and don't turn at an end.
fn turn_vertical_rings(edit rings: [LevelRing]) {
  for (from, to) in sloped_pairs(rings) {
    share = spin_over(rings[from..to + 1]) / F64(to - from)
    for at in from + 1..to {
      rings[at].x = rotate(carried(rings, at - 1, at), rings[at].tangent, share)
    }
  }

  sloped = sloped_rings(rings)
  for at in reverse 0..sloped[0] { rings[at].x = carried(rings, at + 1, at) }
  for at in sloped[sloped.size - 1] + 1..rings.size { rings[at].x = carried(rings, at - 1, at) }
}

// Returns the positions of the rings that aren't vertical.
fn sloped_rings(rings: [LevelRing]) -> List<Int> {
  List.filled_by(rings.size, at => at).filter(at => not rings[at].is_vertical)
}

// Pairs each of those with the next.
fn sloped_pairs(rings: [LevelRing]) -> List<(Int, Int)> {
  sloped = sloped_rings(rings)
  List.filled_by(sloped.size - 1, at => (sloped[at], sloped[at + 1]))
}

// Takes a ring's x axis to the one beside it, with no spin.
fn carried(rings: [LevelRing], from: Int, to: Int) -> Vec3 {
  direction = rings[min(from, to)].leaving.direction
  turn_with(turn_with(rings[from].x, rings[from].tangent, direction), direction, rings[to].tangent)
}

// Measures how far the x axis spins from the first of these rings to the last.
fn spin_over(rings: [LevelRing]) -> F64 {
  tangents = rings.flat_map(ring => [ring.tangent, ring.leaving.direction])
  spin_between(rings[0].x, rings[rings.size - 1].x, tangents[..tangents.size - 1])
}

fn flips(rings: [LevelRing]) -> Bool { spin_over(rings).abs() > 160.0.to_radians() + 1e-6 }
