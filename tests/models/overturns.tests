// A plain model of the reports `:upside_down` and `:rolled_over`.
import tubes { Frame, Pinch, Vec3 }
import ../../src/shapes { turn_with }
import ../helpers/jobs { Job }
import ./arcs { Place, frame_place }
import ./level { is_steep_after, pitch_of }

// Takes the finished frame at each place, and the tube's other pinches.
pub fn overturns_by_hand(
  job: Job,
  places: [Place],
  frames: [Frame],
  others: [Pinch],
) -> List<Pinch> {
  // A report has to be true of the y axes both before and after the caller's twist.
  both = [places.map(place => place.level_y), frames.map(frame => frame.binormal)]
  var found = List<Pinch>()
  for (near, far) in job.segments().filter(((near, _)) => not is_steep_after(job, near.index)) {
    ends = [near.index, far.index].filter(index => {
      both.all(y_axes => is_below_horizontal(job, y_axes[frame_place(places, index)]))
    })

    found += ends.map(index => Pinch { index, reason: :upside_down })
    if not ends.is_empty() or others.has(Pinch { index: near.index, reason: :over_twisted }) {
      continue
    }

    (at, direction) = (segment_place(places, near.index), job.direction(near, far))
    if both.all(y_axes => is_below_horizontal(job, halfway(y_axes, frames, at, direction))) {
      found.push(Pinch { index: near.index, reason: :rolled_over })
    }
  }

  found
}

fn is_below_horizontal(job: Job, direction: Vec3) -> Bool { pitch_of(job, direction) < -1e-6 }

// What's left of the segment after a point starts at that corner's last place.
fn segment_place(places: [Place], index: Int) -> Int {
  var at = frame_place(places, index)
  while places[at + 1].corner == index { at += 1 }
  at
}

// Returns the direction of the y axis halfway from a place to the next.
fn halfway(y_axes: [Vec3], frames: [Frame], at: Int, direction: Vec3) -> Vec3 {
  turn_with(y_axes[at], frames[at].tangent, direction)
    + turn_with(y_axes[at + 1], frames[at + 1].tangent, direction)
}
