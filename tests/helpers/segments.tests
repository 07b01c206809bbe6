// Checks that each segment of a tube faces outward, or else is reported.
import tubes { Pinch, Triangle, Tube }
import ./jobs { Job, Ring }
import ./measure { crosses_itself, faces_outward, is_collapsed }

// Returns how many segments have faces that cross.
pub fn check_segments(job: Job) -> Int {
  tube = job.run()
  var crossings = List<Pinch>()
  for (near, far) in job.segments() {
    if is_twist_or_bend_reported(tube, near, far) { continue }
    band = job.band(tube, near, far)
    if crosses_itself(tube.mesh, band) {
      crossings.push(Pinch { index: near.index, reason: :faces_cross })
      continue
    }

    surface = closed(band, near, far, job.profile.corners.size)
    expect band.all(
      face => is_collapsed(tube.mesh, face) or faces_outward(tube.mesh, surface, face)
    )
  }

  expect tube.pinches.filter(pinch => pinch.reason is :faces_cross) == crossings
  crossings.size
}

fn is_twist_or_bend_reported(tube: Tube, near: Ring, far: Ring) -> Bool {
  tube.pinches.any(pinch => match pinch.reason {
    :too_tight | :too_sharp => pinch.index == near.index or pinch.index == far.index
    :over_twisted => pinch.index == near.index
    :no_width | :folded_step | :faces_cross | :radius_cut | :upside_down | :rolled_over => false
  })
}

// Closes both ends of a band, since the rest of the tube is free to pass through it.
fn closed(band: [Triangle], near: Ring, far: Ring, sides: Int) -> List<Triangle> {
  var surface = copy band
  (start, end) = (u32(near.number * sides), u32(far.number * sides))
  for side in 1..u32(sides - 1) {
    surface.extend([[start, start + side + 1, start + side], [end, end + side, end + side + 1]])
  }

  surface
}
