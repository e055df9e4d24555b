import vectors { vec3 }
import ./checks { expect_single_cover, is_near, middle }
import ./draft { Element }
import ./mesh { Point }
import ./notation { parse }

fn grown(text: Str) -> Grown { grow(parse(text), 100_000) }

fn elements(mesh: Mesh) -> List<Element> {
  List.filled_by(mesh.corners.size, at => Element.corner(at))
    + List.filled_by(mesh.edges.size, at => Element.edge(at))
    + List.filled_by(mesh.faces.size, at => Element.face(at))
}

// The twisted parents tell a step from its mirror image, and some still owe a dual or a reflection.
test "a combined step builds exactly what the steps that it stands for do, as one stage" {
  (letter, spelling) = each(
    ("s", "dg"),
    ("j", "da"),
    ("n", "kd"),
    ("z", "dk"),
    ("e", "aa"),
    ("o", "daa"),
    ("b", "ta"),
    ("m", "dta"),
  )

  parent = each("C", "Y5", "gT", "rsT")
  combined = grown("{letter}{parent}")
  spelled_out = grown("{spelling}{parent}")
  expect combined.mesh == spelled_out.mesh

  shared_stages = parse(parent).steps.size + 1
  for element in elements(combined.mesh) {
    expect combined.lineage.trace(element)
      == spelled_out.lineage.trace(element)[..shared_stages] + [element]
  }
}

// Whether the corners nearest to the top of a twisted cube lie a little counterclockwise of the
// cube's own, seen from above. Those are on the x and y axes.
fn is_turned_counterclockwise(mesh: Mesh) -> Bool {
  off_axis = mesh.corners.filter(corner => corner.xy().length() > 1e-9)
  highest = off_axis.max_by(corner => corner.z) else panic("a solid has corners")
  sine = (4.0 * highest.y.atan2(highest.x)).sin()
  expect sine.abs() > 0.1
  sine > 0.0
}

test "each twist keeps its hand, and a reflection reverses it" {
  (letter, is_counterclockwise) = each(("g", true), ("p", true), ("w", true), ("s", false))
  expect is_turned_counterclockwise(grown("{letter}C").mesh) == is_counterclockwise
  expect is_turned_counterclockwise(grown("r{letter}C").mesh) != is_counterclockwise

  // Reflecting the cube first makes no difference, since it's its own mirror image.
  expect is_turned_counterclockwise(grown("{letter}rC").mesh) == is_counterclockwise
}

fn on_sphere(take mesh: Mesh) -> Mesh {
  mesh.move_corners(mesh.corners.map(corner => corner / corner.length()))
  mesh
}

fn are_near(a: Point, b: Point) -> Bool { is_near((a - b).length(), 0.0) }

// The corners of these parents lie inside the sphere, and not all at the same depth.
const sunken_parents: List<Text> = ["u2I", "du3T", "tY4", "aP5", "rdwT"]

test "each step starts from its parent's corners pushed out to the sphere" {
  text = each(sunken_parents)
  expect grown(text).mesh.corners.any(corner => corner.length() < 0.99)
  parent = on_sphere(grown(text).mesh)

  (letter, expected) = each(
    ("k", cuts.kis(parent)),
    ("t", cuts.truncate(parent)),
    ("a", cuts.ambo(parent)),
    ("c", cuts.chamfer(parent)),
    ("g", twists.gyro(parent)),
    ("p", twists.propeller(parent)),
    ("w", twists.whirl(parent)),
  )

  for at, corner in grown("{letter}{text}").mesh.corners {
    expect are_near(corner, expected.mesh.corners[at])
  }
}

test "a dual's corners are the middles of the faces, once those are pushed out to the sphere" {
  text = each("u2I", "tY4", "aP5")
  parent = on_sphere(grown(text).mesh)
  for at, corner in grown("d{text}").mesh.corners {
    expect are_near(corner, middle(parent, parent.faces[at]))
  }
}

test "a reflection only changes the sign of y, and u1 changes nothing" {
  text = each(sunken_parents)
  mirrored = grown(text).mesh.corners.map(corner => vec3(corner.x, -corner.y, corner.z))
  for at, corner in grown("r{text}").mesh.corners { expect are_near(corner, mirrored[at]) }
  expect grown("u1u2I").mesh == grown("u2I").mesh
}

test "every seed starts on the sphere, with a corner or the middle of a face on top" {
  (text, has_corner_on_top) = each(
    ("T", true),
    ("O", true),
    ("I", true),
    ("Y7", true),
    ("C", false),
    ("D", false),
    ("P7", false),
    ("A7", false),
  )

  mesh = grown(text).mesh
  top = vec3(0.0, 0.0, 1.0)
  expect mesh.corners.all(corner => is_near(corner.length(), 1.0))
  expect mesh.corners.any(corner => are_near(corner, top)) == has_corner_on_top
  expect mesh.faces.any(face => are_near(middle(mesh, face).normalize_or_zero(), top))
    != has_corner_on_top
}

test "a step that folds thin faces opens them out again" {
  text = each("dtwO", "dttgA7", "twcY40")
  expect_single_cover(grown(text).mesh)
}

test "the steps that build outward put their new corners on the sphere" {
  mesh = grown("{each("k", "c", "g", "p", "w")}P5").mesh
  expect mesh.corners.all(corner => is_near(corner.length(), 1.0))
}
