import ./checks { is_near }
import ./samples { rough }
import ./sides { all_sides, sides_by_corner }

// Four points of a sphere are on one circle if they're in one plane.
fn are_on_one_circle(points: [Point]) -> Bool {
  normal = (points[1] - points[0]).cross(points[2] - points[0]).normalize() else return false
  points.all(point => is_near((point - points[0]).dot(normal), 0.0))
}

test "the points of each face, and those of each corner, are on one circle of the sphere" {
  mesh = rough(each("T", "C", "Y7", "tI", "gA5", "kwP3")).mesh
  sides = all_sides(mesh)
  fans = sides_by_corner(mesh, sides)
  points = touch_points(mesh, sides, fans)
  expect points.all(point => is_near(point.length(), 1.0))
  expect mesh.faces.all(face => are_on_one_circle(face.edges.map(edge => points[edge])))
  expect fans.all(fan => are_on_one_circle(fan.map(at => points[sides[at].edge])))
}
