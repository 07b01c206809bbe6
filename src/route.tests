import math { pi }
import vectors { vec3 }
import ./arcs { fit_arcs }
import ./repeats { find_runs }
import ./shapes { is_close, path_of, point }

fn route_of(path: [Vec3], radii: [F64], step: F64, is_loop: Bool = false) -> Route {
  starts = find_runs(path, is_loop).starts
  round_corners(path, starts, is_loop, fit_arcs(path, starts, is_loop, radii, step))
}

test "a slight corner stays just where it is" {
  path = [point(0, 0, 0), vec3(1.1, 0.1, 0.0), point(2, 0, 0)]
  expect route_of(path, [1.0], 0.5).points == path
}

test "an arc's bends are equal, and the middles of its pieces touch it" {
  (turn, step) = (each(0.002, 1.0, 3.0, pi - 1e-4), each(0.001, 0.0015))
  radius = 0.5 / (turn / 2.0).tan()
  path = [point(-1, 0, 0), point(0, 0, 0), vec3(turn.cos(), turn.sin(), 0.0)]
  points = route_of(path, [radius], step).points
  (bends, center) = (points.size - 2, vec3(-0.5, radius, 0.0))
  expect bends >= 3 and points[0] == path[0] and points[bends + 1] == path[2]
  for at in 1..=bends {
    (before, after) = (points[at] - points[at - 1], points[at + 1] - points[at])
    expect before.cross(after).z.atan2(before.dot(after)).is_near(turn / F64(bends), 1e-7)
    if at < bends {
      expect (points[at].mix(points[at + 1], 0.5) - center).length().is_near(radius, radius * 1e-9)
    }
  }
}

test "a loop's route begins at the middle of its first arc, and ends with the start of that" {
  square = path_of([(0, 0, 0), (0, 0, 0), (4, 0, 0), (4, 0, 4), (0, 0, 4)])
  route = route_of(square, [1.0, 1.0, 0.0, 0.0, 1.0], pi / 6.0, true)
  expect route.stretches.map(stretch => (stretch.index, stretch.start, stretch.end))
    == [(0, 0, 2), (2, 2, 3), (3, 3, 5), (4, 5, 8)]

  inset = (pi / 12.0).tan()
  expect is_close(route.points[0], vec3(inset, 0.0, inset))
  expect is_close(route.points[7], vec3(0.0, 0.0, 1.0 - inset))
}
