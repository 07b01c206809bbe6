// Sweeps a long knot, where float error has the most room to build up.
import math { tau }
import tubes { Options, Profile, sweep }
import vectors { vec3 }

const points = 200_000
const sides = 8

fn main() -> u8 {
  path = List.filled_by(points, at => {
    t = tau * F64(at) / F64(points)
    vec3(t.sin() + 2.0 * (2.0 * t).sin(), t.cos() - 2.0 * (2.0 * t).cos(), -(3.0 * t).sin())
  })

  started = Clock.monotonic()
  tube = sweep(path, Profile.circle(0.3, sides), Options { ends: :looped })
  Console.print("swept {tube.mesh.triangles.size} triangles in {Clock.monotonic() - started}")

  if tube.mesh.triangles.size != 2 * points * sides or not tube.pinches.is_empty() {
    Log.line("the knot has the wrong size, or pinches")
    return 1
  }

  if tube.mesh.to_vertex_buffers().positions.size != points * sides {
    Log.line("the knot has a crease")
    return 1
  }

  for at, frame in tube.frames {
    if (tube.frames[(at + 1) % points].normal - frame.normal).length() > 20.0 / F64(points) {
      Log.line("the frame jumps after point {at}")
      return 1
    }
  }

  0
}
