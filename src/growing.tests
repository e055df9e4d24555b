import vectors { vec3 }
import ./checks { expect_single_cover, is_near, middle }
import ./mesh { Point }
import ./samples { rough }

// Whether the corners nearest to the top of a twisted cube lie a little counterclockwise of the
// cube's own, seen from above. Those are on the x and y axes.
fn is_turned_counterclockwise(mesh: Mesh) -> Bool {
  off_axis = mesh.corners.filter(corner => corner.xy().length() > 1e-9)
  highest = off_axis.max_by(corner => corner.z) else panic("a solid has corners")
  sine = (4.0 * highest.y.atan2(highest.x)).sin()
  expect sine.abs() > 0.1
  sine > 0.0
}

test "each twist keeps its hand, and a reflection reverses it" {
  (letter, is_counterclockwise) = each(("g", true), ("p", true), ("w", true), ("s", false))
  expect is_turned_counterclockwise(rough("{letter}C").mesh) == is_counterclockwise
  expect is_turned_counterclockwise(rough("r{letter}C").mesh) != is_counterclockwise

  // Reflecting the cube first makes no difference, since it's its own mirror image.
  expect is_turned_counterclockwise(rough("{letter}rC").mesh) == is_counterclockwise
}

fn on_sphere(take mesh: Mesh) -> Mesh {
  mesh.move_corners(mesh.corners.map(corner => corner / corner.length()))
  mesh
}

fn are_near(a: Point, b: Point) -> Bool { is_near((a - b).length(), 0.0) }

// The corners of these parents lie inside the sphere, and not all at the same depth.
const sunken_parents: List<Text> = ["u2I", "du3T", "tY4", "aP5", "rdwT"]

test "each step starts from its parent's corners pushed out to the sphere" {
  text = each(sunken_parents)
  expect rough(text).mesh.corners.any(corner => corner.length() < 0.99)
  parent = on_sphere(rough(text).mesh)

  (letter, expected) = each(
    ("k", straight_steps.kis(parent)),
    ("t", straight_steps.truncate(parent)),
    ("a", straight_steps.ambo(parent)),
    ("c", straight_steps.chamfer(parent)),
    ("g", twists.gyro(parent)),
    ("p", twists.propeller(parent)),
    ("w", twists.whirl(parent)),
  )

  for at, corner in rough("{letter}{text}").mesh.corners {
    expect are_near(corner, expected.mesh.corners[at])
  }
}

test "a dual's corners are the middles of the faces, once those are pushed out to the sphere" {
  text = each("u2I", "tY4", "aP5")
  parent = on_sphere(rough(text).mesh)
  for at, corner in rough("d{text}").mesh.corners {
    expect are_near(corner, middle(parent, parent.faces[at]))
  }
}

test "a reflection only changes the sign of y, and u1 changes nothing" {
  text = each(sunken_parents)
  mirrored = rough(text).mesh.corners.map(corner => vec3(corner.x, -corner.y, corner.z))
  for at, corner in rough("r{text}").mesh.corners { expect are_near(corner, mirrored[at]) }
  expect rough("u1u2I").mesh == rough("u2I").mesh
}

test "every seed starts on the sphere, with a corner or the middle of a face on top" {
  (text, has_corner_on_top) = each(
    ("T", true),
    ("O", true),
    ("I", true),
    ("Y7", true),
    ("C", false),
    ("D", false),
    ("P7", false),
    ("A7", false),
  )

  mesh = rough(text).mesh
  top = vec3(0.0, 0.0, 1.0)
  expect mesh.corners.all(corner => is_near(corner.length(), 1.0))
  expect mesh.corners.any(corner => are_near(corner, top)) == has_corner_on_top
  expect mesh.faces.any(face => are_near(middle(mesh, face).normalize_or_zero(), top))
    != has_corner_on_top
}

test "a step that folds thin faces opens them out again" {
  text = each("dtwO", "dttgA7", "twcY40")
  expect_single_cover(rough(text).mesh)
}

test "the steps that build outward put their new corners on the sphere" {
  mesh = rough("{each("k", "c", "g", "p", "w")}P5").mesh
  expect mesh.corners.all(corner => is_near(corner.length(), 1.0))
}
