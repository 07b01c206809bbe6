// Puts the models of arcs, leveling and overturns together, and compares `sweep` with them. They
// use `sweep` themselves, but never with bend radii or `keep_level`.
import tubes { Options, Pinch, Tube, sweep }
import ../../src/shapes { is_close }
import ../helpers/jobs { Job }
import ./arcs { Place, cut_radii, frame_place, radius_at, round_by_hand, trace_back }
import ./level { level_by_hand }
import ./overturns { overturns_by_hand }

pub fn check_against_model(job: Job) -> Tube {
  (tube, expected) = (job.run(), tube_by_hand(job))
  expect tube.pinches == expected.pinches
  expect tube.mesh.positions.size == expected.mesh.positions.size
  for at, position in expected.mesh.positions { expect is_close(tube.mesh.positions[at], position) }
  for at, frame in expected.frames {
    expect is_close(tube.frames[at].origin, frame.origin)
    expect is_close(tube.frames[at].tangent, frame.tangent)
    expect is_close(tube.frames[at].normal, frame.normal)
    expect tube.bend_radii[at].is_near(expected.bend_radii[at], 1e-9 * tube.bend_radii[at])
  }

  tube
}

fn tube_by_hand(job: Job) -> Tube {
  var places = round_by_hand(job)
  if job.options.keep_level { level_by_hand(job, edit places) }
  tube = sweep_places(job, places)

  var found = tube.pinches.map(pinch => trace_back(pinch, places)) + cut_radii(job)
  if job.options.keep_level { found += overturns_by_hand(job, places, tube.frames, found) }

  firsts = job.path.map(point => job.path.find(point) else panic("the point is in the path"))
  Tube {
    mesh: tube.mesh,
    frames: firsts.map(index => tube.frames[frame_place(places, index)]),
    pinches: in_order(found),
    bend_radii: firsts.map(index => radius_at(job, index)),
  }
}

fn sweep_places(job: Job, places: [Place]) -> Tube {
  options = Options {
    ..job.options,
    scales: places.map(place => place.scale),
    twists: places.map(place => place.twist),
    bend_radii: [],
    keep_level: false,
  }

  sweep(places.map(place => place.point), job.profile, options)
}

fn in_order(pinches: [Pinch]) -> List<Pinch> {
  var sorted = pinches.sorted_by(pinch => (pinch.index, Int(pinch.reason)))
  sorted.dedup()
  sorted
}
