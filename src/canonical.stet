// The canonical form of a solid: its faces are flat, its edges touch the unit sphere, and the
// points where they touch balance at the origin. Every recipe has just one, apart from how it's
// turned.

import vectors { vec3 }
import ./circles { touch_points }
import ./mesh { Mesh, Point }
import ./sides { all_sides, sides_by_corner }

// Both searches double their correct digits in each round once they're near, and end long before
// this.
const max_rounds = 200

// Returns the corners of the canonical form, turned to lie as the mesh does. If its features are
// too small for floats the answer is wrong, and may not be finite, so the caller has to measure it.
pub fn canonical_corners(mesh: Mesh) -> List<Point> {
  sides = all_sides(mesh)
  fans = sides_by_corner(mesh, sides)
  var points = touch_points(mesh, sides, fans)
  balance(edit points)

  corners = fans.map(fan => cone_tip(fan.map(at => points[sides[at].edge])))
  rotation = best_rotation(corners, mesh.corners)
  corners.map(corner => rotation.apply(corner))
}

// Returns the point whose horizon on the sphere is the circle through these points.
fn cone_tip(points: [Point]) -> Point {
  var axis = Point.zero()
  for at in 2..points.size {
    axis += (points[at - 1] - points[0]).cross(points[at] - points[0])
  }

  axis * F64(points.size) / total(points).dot(axis)
}

// Slides the points over the sphere until their mean is the origin. It uses Möbius maps, which keep
// circles as circles, and picks each by Newton's method.
fn balance(edit points: [Point]) {
  for _ in 0..max_rounds {
    stiffness = Matrix.identity() * F64(points.size) - correlation(points, points)
    step = stiffness.cofactors().apply(total(points)) / (2.0 * stiffness.determinant())

    // The map takes `center` to the origin, so that has to be well inside the sphere.
    center = step / (1.0 + 2.0 * step.length())
    for edit point in points {
      away = point - center
      moved = away * (1.0 - center.length_squared()) / away.length_squared() - center
      point = moved / moved.length()
    }

    if not (step.length() > 1e-11) { return }
  }
}

// Returns the rotation that takes the points nearest to their targets. Averaging a matrix with its
// cofactors makes it more like a rotation each time, and never like a reflection.
fn best_rotation(points: [Point], targets: [Point]) -> Matrix {
  var matrix = correlation(targets, points).normalized()
  for _ in 0..max_rounds {
    next = (matrix + matrix.cofactors().normalized()).normalized()
    if not ((replace(edit matrix, next) - next).norm() > 1e-12) { break }
  }

  matrix
}

fn total(points: [Point]) -> Point {
  var sum = Point.zero()
  for point in points { sum += point }
  sum
}

// Three rows.
data Matrix { x: Point, y: Point, z: Point }

Matrix is vector

fn Matrix.identity() -> Matrix {
  Matrix { x: vec3(1.0, 0.0, 0.0), y: vec3(0.0, 1.0, 0.0), z: vec3(0.0, 0.0, 1.0) }
}

// The sum of the outer products of each pair.
fn correlation(rows: [Point], columns: [Point]) -> Matrix {
  var sum = Matrix { x: Point.zero(), y: Point.zero(), z: Point.zero() }
  for at, row in rows {
    sum += Matrix { x: columns[at] * row.x, y: columns[at] * row.y, z: columns[at] * row.z }
  }

  sum
}

fn Matrix.apply(self, point: Point) -> Point { vec3(@x.dot(point), @y.dot(point), @z.dot(point)) }

fn Matrix.cofactors(self) -> Matrix { Matrix { x: @y.cross(@z), y: @z.cross(@x), z: @x.cross(@y) } }

fn Matrix.determinant(self) -> F64 { @x.dot(@y.cross(@z)) }

// It's scaled so that a rotation's is 1.
fn Matrix.norm(self) -> F64 {
  ((@x.length_squared() + @y.length_squared() + @z.length_squared()) / 3.0).sqrt()
}

fn Matrix.normalized(self) -> Matrix { self / @norm() }
