// Examples of rails that are kept level.
import math { tau }
import tubes { Options, Pinch, Tube, Vec3, sweep }
import vectors { vec3 }
import ../src/shapes { is_about, is_close, path_of, point }
import ./helpers/examples { leveled, rail }
import ./helpers/measure { bank_of, is_upright }

fn winder() -> List<Vec3> {
  [point(0, 0, 0), point(3, 2, 0), vec3(3.0, 2.7, 1.0), vec3(0.0, 4.7, 1.0), vec3(-1.0, 4.7, 1.0)]
}

fn has_winder_axes(tube: Tube) -> Bool {
  expected = [(0.0, -1.0), (0.70160, -0.71257), (0.70160, 0.71257), (0.0, 1.0), (0.0, 1.0)]
  for at, (x, z) in expected {
    if not is_about(tube.frames[at].normal, vec3(x, 0.0, z)) { return false }
  }

  true
}

test "a spiral stair's rail stays level, and rolls onto its side without the option" {
  spiral = List.filled_by(65, at => {
    angle = tau * F64(at) / 64.0
    vec3(angle.cos(), 2.8 * angle / tau, angle.sin())
  })

  tube = leveled(spiral)
  expect tube.mesh.positions.size == 262 and tube.pinches.is_empty() and is_upright(tube)
  expect is_about(tube.frames[40].binormal, vec3(-0.28821, 0.91316, 0.28821))
  expect is_about(sweep(spiral, rail()).frames[40].binormal, vec3(0.70975, -0.00847, 0.70440))
}

test "a winder's rail is right way up on the landing" {
  tube = leveled(winder())
  expect tube.pinches.is_empty() and has_winder_axes(tube)
  expect is_close(tube.frames[4].binormal, point(0, 1, 0))
}

test "level is judged by the up direction, whatever its length" {
  options = Options { up: point(0, 0, 1) * each(1.0, 5e-324, 1e308) }
  tube = leveled(winder().map(point => vec3(point.x, -point.z, point.y)), options)
  expect is_close(tube.frames[4].binormal, point(0, 0, 1))
}

test "each bend of a rounded corner is level" {
  tube = leveled(winder(), Options { bend_radii: [0.2], arc_step: 30.0.to_radians() })
  expect tube.mesh.positions.size == 46 and tube.pinches.is_empty() and has_winder_axes(tube)
  for at, corner in [
    vec3(2.91023, 1.95902, -0.03246),
    vec3(2.89593, 1.95938, 0.02697),
    vec3(2.92057, 1.92819, 0.03246),
    vec3(2.93488, 1.92783, -0.02697),
  ] {
    expect is_about(tube.mesh.positions[4 + at], corner)
  }
}

test "one twist throughout banks the whole rail, through a step" {
  options = Options { scales: [1.0, 1.0, 2.0, 2.0, 2.0, 2.0], twists: List.filled(6, 0.1) }
  tube = leveled(winder()[..2] + winder()[1..], options)
  expect tube.mesh.positions.size == 26 and tube.pinches.is_empty()
  expect tube.frames[1] == tube.frames[2]
  expect is_about(tube.frames[1].normal, vec3(0.64866, 0.07180, -0.75768))
  expect is_about(tube.frames[5].binormal, vec3(0.0, 0.99500, -0.09983))
  expect tube.frames.all(frame => bank_of(frame).is_near(0.1, 1e-9))
}

test "over-twisting is judged on the leveling and my own twist together" {
  against = Options { twists: [0.0, 0.0, 1.0, 1.0, 1.0] }
  tube = leveled(winder(), against)
  expect tube.pinches.is_empty() and is_about(tube.frames[4].binormal, vec3(0.0, 0.54030, -0.84147))

  along = Options { twists: [0.0, 0.0, -1.0, -1.0, -1.0] }
  expect leveled(winder(), along).pinches == [Pinch { index: 1, reason: :over_twisted }]
  expect [against, along].all(options => sweep(winder(), rail(), options).pinches.is_empty())
}

test "a loop is level all the way around, and closes my own twist as if it were flat" {
  path = path_of([(0, 0, 0), (4, 0, 0), (4, 0, 4), (0, 2, 4), (-1, 0, 2)])
  tube = leveled(path, Options { ends: :looped })
  expect tube.pinches.is_empty() and is_upright(tube)
  expect is_about(tube.frames[3].binormal, vec3(-0.13637, 0.98789, -0.07405))

  options = Options { ends: :looped, twists: [0.0, 0.0, 0.0, 0.0, 0.0, 1.0] }
  frames = leveled(path + [path[0]], options).frames
  for at, bank in [0.0, -0.22588, -0.45177, -0.70431, -0.87373, 0.0] {
    expect bank_of(frames[at]).is_near(bank, 1e-4)
  }
}

test "a tube that's level already is left as it is" {
  (path, options) = each(
    (
      path_of([(0, 0, 0), (2, 0, 0), (2, 0, 2)]),
      Options { bend_radii: [1.0], twists: [0.0, 0.5, 1.0] },
    ),
    (path_of([(0, 0, 0), (1, 0, 0), (4, 2, 0), (5, 2, 0)]), Options { bend_radii: [0.2] }),
  )

  expect leveled(path, options) == sweep(path, rail(), options)
}
