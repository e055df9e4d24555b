// Finds a point on the sphere for each edge to touch, such that the solid's faces come out flat.
//
// If a solid's edges all touch a sphere, each face cuts the sphere in a circle, and each corner's
// horizon is another. A corner's circle crosses those of its faces at right angles, and touches
// those of its neighbors where their edges touch the sphere. Those circles are easier to find in
// the plane, projected from the point of one edge. The four that pass through that point become
// lines.

import math { pi, tau }
import vectors { Vec2, vec2, vec3 }
import ./circle_solver { Crossing, log_radii }
import ./mesh { Edge, Mesh, Point }
import ./sides { Side }

// The mesh's own shape is only used for choices that keep rounding errors small.
internal fn touch_points(mesh: Mesh, sides: [Side], fans: [List<Size>]) -> List<Point> {
  pole = mesh.edges.find_max_by(edge => mesh.length(edge)) else panic("a solid has edges")
  logs = circle_sizes(mesh, sides, mesh.edges[pole])

  // The circles are smallest opposite the pole, so the layout starts there and works outward.
  Edge { from, to, .. } = mesh.edges[pole]
  pole_place = mesh.corners[from] + mesh.corners[to]
  candidates = List.filled_by(mesh.corners.size, at => at).filter(at => at != from and at != to)
  start =
    candidates.min_by(at => mesh.corners[at].dot(pole_place)) else panic("a solid has corners")
  flat_points = lay_out(sides, fans, logs, start)

  // This puts half of the points in each hemisphere.
  distances = flat_points.map(point => point.length()).sorted()
  unit = distances[distances.size / 2]
  var points = flat_points.map(point => onto_globe(point / unit))
  points[pole] = vec3(0.0, 0.0, -1.0)
  points
}

// Returns the logarithm of each circle's radius, for the corners and then the faces. A line's is
// infinite.
fn circle_sizes(mesh: Mesh, sides: [Side], pole: Edge) -> List<F64> {
  first_face = mesh.corners.size
  lines: [Size; 4] = [pole.from, pole.to, first_face + pole.left, first_face + pole.right]

  // The solver only sees the true circles. A line that crosses one fills half of its turn.
  var crossings = List<Crossing>(), turns = List.filled(first_face + mesh.faces.size - 4, tau)
  for side in sides {
    match (without_lines(side.from, lines), without_lines(first_face + side.face, lines)) {
      (some(a), some(b)) => crossings.push(Crossing { a, b })
      (some(circle), none) | (none, some(circle)) => turns[circle] -= pi
      (none, none) => {}
    }
  }

  var guesses = List<F64>()
  for circle, guess in guess_sizes(mesh, sides, pole) {
    if not lines.has(circle) { guesses.push(guess) }
  }

  logs = log_radii(crossings, turns, guesses)
  List.filled_by(
    turns.size + 4,
    at => without_lines(at, lines).map(n => logs[n]) else F64.infinity(),
  )
}

// Estimates the same logarithms from the mesh's own shape, which saves the solver most of its
// steps. The projection magnifies by the inverse square of the distance from the pole, and a circle
// is as large as the part of it that's magnified most.
fn guess_sizes(mesh: Mesh, sides: [Side], pole: Edge) -> List<F64> {
  pole_place = mesh.corners[pole.from].mix(mesh.corners[pole.to], 0.5)
  middles = mesh.faces.map(face => mesh.middle(face))
  var radii = List.filled(mesh.corners.size + mesh.faces.size, 0.0)
  for side in sides {
    touch = mesh.corners[side.from].mix(mesh.corners[side.to], 0.5)
    for (circle, center) in [
      (side.from, mesh.corners[side.from]),
      (mesh.corners.size + side.face, middles[side.face]),
    ] {
      radius =
        (touch - center).length() / ((touch - pole_place).length() * (center - pole_place).length())
      radii[circle] = max(radii[circle], radius)
    }
  }

  radii.map(radius => radius.ln())
}

// Renumbers a circle as if the lines weren't there, or returns none for a line.
fn without_lines(circle: Size, lines: [Size]) -> Size? {
  if lines.has(circle) { none } else { circle - lines.count(line => line < circle) }
}

// A corner's circle, and the direction from its center to where one of its edges touches it.
data Placed { center: Vec2<F64>, side: Size, direction: Vec2<F64> }

// Places the corners' circles against each other, and returns where each edge's two circles touch.
// The pole's edge is never reached.
fn lay_out(sides: [Side], fans: [List<Size>], logs: [F64], start: Size) -> List<Vec2<F64>> {
  var points = List.filled(sides.size / 2, Vec2<F64>.zero())
  var is_placed = List.filled(fans.size, false), waiting = Deque<Placed>()
  is_placed[start] = true
  waiting.push_back(Placed { center: Vec2.zero(), side: fans[start][0], direction: vec2(1.0, 0.0) })

  while waiting.pop_front() is some(placed) {
    corner = sides[placed.side].from
    fan = fans[corner]
    first = fan.find(placed.side) else panic("a side is in the fan of its start")
    var direction = placed.direction
    for at in first..first + fan.size {
      side = sides[fan[at % fan.size]]
      points[side.edge] = placed.center + direction * logs[corner].exp()
      if logs[side.to].is_finite() and not replace(edit is_placed[side.to], true) {
        center = points[side.edge] + direction * logs[side.to].exp()
        waiting.push_back(Placed { center, side: side.twin, direction: -direction })
      }

      // These are the cosine and sine of the angle that the face's circle covers.
      log_ratio = logs[fans.size + side.face] - logs[corner]
      turned = direction.rotate(vec2(-log_ratio.tanh(), 1.0 / log_ratio.cosh()))
      direction = turned / turned.length()
    }
  }

  points
}

// The inverse of the stereographic projection from the south pole.
fn onto_globe(point: Vec2<F64>) -> Point {
  square = point.length_squared()
  vec3(2.0 * point.x, 2.0 * point.y, 1.0 - square) / (1.0 + square)
}
