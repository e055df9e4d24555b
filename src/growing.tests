import ./draft { Element }
import ./notation { parse }

fn grown(text: Str) -> Grown { grow(parse(text), 100_000) }

fn elements(mesh: Mesh) -> List<Element> {
  List.filled_by(mesh.corners.size, at => Element.corner(at))
    + List.filled_by(mesh.edges.size, at => Element.edge(at))
    + List.filled_by(mesh.faces.size, at => Element.face(at))
}

// The twisted parents tell a step from its mirror image, and some still owe a dual or a reflection.
test "a combined step builds exactly what the steps that it stands for do, as one stage" {
  (letter, spelling) = each(
    ("s", "dg"),
    ("j", "da"),
    ("n", "kd"),
    ("z", "dk"),
    ("e", "aa"),
    ("o", "daa"),
    ("b", "ta"),
    ("m", "dta"),
  )

  parent = each("C", "Y5", "gT", "rsT")
  combined = grown("{letter}{parent}")
  spelled_out = grown("{spelling}{parent}")
  expect combined.mesh == spelled_out.mesh

  shared_stages = parse(parent).steps.size + 1
  for element in elements(combined.mesh) {
    expect combined.lineage.trace(element)
      == spelled_out.lineage.trace(element)[..shared_stages] + [element]
  }
}

// Whether the corners nearest to the top of a twisted cube lie a little counterclockwise of the
// cube's own, seen from above. Those are on the x and y axes.
fn is_turned_counterclockwise(mesh: Mesh) -> Bool {
  off_axis = mesh.corners.filter(corner => corner.xy().length() > 1e-9)
  highest = off_axis.max_by(corner => corner.z) else panic("a solid has corners")
  sine = (4.0 * highest.y.atan2(highest.x)).sin()
  expect sine.abs() > 0.1
  sine > 0.0
}

test "each twist keeps its hand, and a reflection reverses it" {
  (letter, is_counterclockwise) = each(("g", true), ("p", true), ("w", true), ("s", false))
  expect is_turned_counterclockwise(grown("{letter}C").mesh) == is_counterclockwise
  expect is_turned_counterclockwise(grown("r{letter}C").mesh) != is_counterclockwise

  // Reflecting the cube first makes no difference, since it's its own mirror image.
  expect is_turned_counterclockwise(grown("{letter}rC").mesh) == is_counterclockwise
}
