// Rounds a closed staircase as finely as can be, where an arc's errors have the most room to build
// up.
import tubes { Options, Profile, sweep }
import vectors { vec3 }

const steps = 100
const sides = 8

// A right angle has this many bends at the least arc step.
const bends = 1571

fn main() -> u8 {
  var path = List.filled_by(2 * steps + 1, at => vec3(F64((at + 1) / 2), 0.0, F64(at / 2)))
  path.push(vec3(0.0, 0.0, F64(steps)))

  started = Clock.monotonic()
  options = Options { ends: :looped, bend_radii: [0.5], arc_step: 0.001 }
  tube = sweep(path, Profile.circle(0.3, sides), options)
  Console.print("swept {tube.mesh.triangles.size} triangles in {Clock.monotonic() - started}")

  if tube.mesh.triangles.size != 2 * path.size * bends * sides or not tube.pinches.is_empty() {
    Log.line("the staircase has the wrong size, or pinches")
    return 1
  }

  if tube.mesh.normals.size != tube.mesh.positions.size {
    Log.line("the staircase has a crease")
    return 1
  }

  if tube.frames.any(frame => (frame.binormal - vec3(0.0, 1.0, 0.0)).length() > 1e-9) {
    Log.line("the staircase doesn't stay upright")
    return 1
  }

  0
}
