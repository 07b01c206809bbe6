// Prints one of a few tubes as an OBJ file, and its pinches on standard error.
import io
import math { tau }
import tubes { Options, Profile, Tube, sweep }
import vectors { vec3 }

type Shape = knot | handrail | spiral | horn | kink

// A square bar that's tied in a trefoil, and joins up with itself.
fn knot() -> Tube {
  path = List.filled_by(240, at => {
    t = tau * F64(at) / 240.0
    vec3(t.sin() + 2.0 * (2.0 * t).sin(), t.cos() - 2.0 * (2.0 * t).cos(), -(3.0 * t).sin())
  })

  sweep(path, Profile.rectangle(0.6, 0.6), Options { ends: :looped })
}

// A round rail that goes up a flight of stairs, with rounded corners.
fn handrail() -> Tube {
  path = [
    vec3(0.0, 0.0, 0.0),
    vec3(0.0, 1.0, 0.0),
    vec3(0.5, 1.0, 0.0),
    vec3(2.0, 2.0, 0.0),
    vec3(2.6, 2.0, 0.0),
    vec3(2.6, 2.0, 1.2),
    vec3(2.6, 1.0, 1.2),
  ]

  sweep(path, Profile.circle(0.1, sides: 24), Options { bend_radii: [0.25] })
}

// A flat rail that goes twice around a spiral stair, and stays level.
fn spiral() -> Tube {
  path = List.filled_by(129, at => {
    turns = F64(at) / 64.0
    vec3((tau * turns).cos(), 2.8 * turns, (tau * turns).sin())
  })

  sweep(path, Profile.rectangle(0.12, 0.04), Options { keep_level: true })
}

// A ram's horn, which twists as it tapers to a tip.
fn horn() -> Tube {
  progress = List.filled_by(151, at => F64(at) / 150.0)
  path = progress.map(t => vec3((9.0 * t).cos(), (9.0 * t).sin(), 2.0 * t) * (2.0 - t))
  options = Options { scales: progress.map(t => 1.0 - t), twists: progress.map(t => 2.0 * tau * t) }
  sweep(path, Profile.rectangle(1.0, 0.7), options)
}

// A cable that turns back in less than its own thickness, which is reported.
fn kink() -> Tube {
  path = [vec3(0.0, 0.0, 0.0), vec3(3.0, 0.0, 0.0), vec3(3.0, 0.6, 0.0), vec3(1.0, 2.0, 0.0)]
  sweep(path, Profile.circle(0.4))
}

fn main() -> u8 {
  [name] = Env.args() else return usage()
  shape = Shape.from_name(name) else return usage()
  tube = match shape {
    :knot => knot()
    :handrail => handrail()
    :spiral => spiral()
    :horn => horn()
    :kink => kink()
  }

  for pinch in tube.pinches { io.print_error("warning: {pinch}") }
  io.write_stdout(tube.mesh.to_obj())
  0
}

fn usage() -> u8 {
  io.print_error("usage: demo {Shape.all.map(shape => shape.name).join("|")} > tube.obj")
  2
}
