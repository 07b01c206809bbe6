// Levels a tall spiral stair, whose frames would otherwise roll over hundreds of times.
import math { tau }
import tubes { Options, Profile, sweep }
import vectors { vec3 }

const points = 200_000
const points_per_turn = 64

fn main() -> u8 {
  path = List.filled_by(points, at => {
    turns = F64(at) / F64(points_per_turn)
    vec3((tau * turns).cos(), 2.8 * turns, (tau * turns).sin())
  })

  started = Clock.monotonic()
  options = Options { keep_level: true, bend_radii: [0.5], arc_step: 0.05 }
  tube = sweep(path, Profile.rectangle(0.06, 0.04), options)
  Console.print("swept {tube.mesh.triangles.size} triangles in {Clock.monotonic() - started}")

  // Each corner has three bends.
  rings = 3 * points - 4
  if tube.mesh.positions.size != 4 * rings + 2 or not tube.pinches.is_empty() {
    Log.line("the rail has the wrong size, or pinches")
    return 1
  }

  for at, frame in tube.frames {
    if frame.normal.y.abs() > 1e-12 or frame.binormal.y < 0.9 {
      Log.line("the rail isn't level and right way up at point {at}")
      return 1
    }
  }

  0
}
