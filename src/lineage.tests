// Checks that each ancestor is the right one. Corners and edges are checked as well as faces, since
// a later step can turn them into faces.

import ./growing { grow }
import ./mesh { Mesh }
import ./notation { parse }
import ./recipes { Recipe, Seed, Step }

// How many corners, edges and faces come from one element of the parent.
type Heirs = (Int, Int, Int)

// The heirs of a corner, of an edge, and of a face with n sides. It's none for a combined step,
// whose ancestry is that of the steps that it's made of.
fn heirs_after(step: Step, n: Int) -> (Heirs, Heirs, Heirs)? {
  match step {
    :dual => ((0, 0, 1), (0, 1, 0), (1, 0, 0))
    :reflect => ((1, 0, 0), (0, 1, 0), (0, 0, 1))
    :kis => ((1, 0, 0), (0, 1, 0), (1, n, n))
    :truncate => ((0, 0, 1), (2, 1, 0), (0, n, 1))
    :ambo => ((0, 0, 1), (1, 0, 0), (0, n, 1))
    :chamfer => ((1, 0, 0), (0, 0, 1), (n, 2 * n, 1))
    :gyro => ((1, 0, 0), (2, 3, 0), (1, n, n))
    :propeller => ((1, 0, 0), (2, 3, 0), (0, n, n + 1))
    :whirl => ((1, 0, 0), (2, 3, 0), (n, 2 * n, n + 1))
    :subdivide(f) => ((1, 0, 0), (f - 1, f, 0), ((f - 1) * (f - 2) / 2, 3 * f * (f - 1) / 2, f * f))
    :join | :needle | :zip | :expand | :ortho | :bevel | :meta | :snub => none
  }
}

// Pairs each edge with its corners, and each face with its corners and edges.
fn contacts(mesh: Mesh) -> List<(Element, Element)> {
  var pairs = List<(Element, Element)>()
  for index, edge in mesh.edges {
    for corner in [edge.from, edge.to] { pairs.push((:edge(index), :corner(corner))) }
  }

  for index, face in mesh.faces {
    for corner in face.corners { pairs.push((:face(index), :corner(corner))) }
    for edge in face.edges { pairs.push((:face(index), :edge(edge))) }
  }

  pairs
}

// Builds the recipe with and without its last step. Each element of the parent has to have its own
// share of heirs, and elements that touch have to come from one element, or from two that touch.
fn expect_right_parents(recipe: Recipe) {
  last = recipe.steps.size - 1
  step = recipe.steps[last]
  (of_corner, of_edge, _) = heirs_after(step, 0) else return
  parent = grow(Recipe { ..recipe, steps: recipe.steps[..last] }, 100_000).mesh
  child = grow(recipe, 100_000)

  corners = List.filled_by(child.mesh.corners.size, at => child.lineage.trace(:corner(at))[last])
  edges = List.filled_by(child.mesh.edges.size, at => child.lineage.trace(:edge(at))[last])
  faces = List.filled_by(child.mesh.faces.size, at => child.lineage.trace(:face(at))[last])

  var heirs = Map<Element, Heirs>()
  for origin in corners { heirs.get_or_insert(origin, (0, 0, 0)).0 += 1 }
  for origin in edges { heirs.get_or_insert(origin, (0, 0, 0)).1 += 1 }
  for origin in faces { heirs.get_or_insert(origin, (0, 0, 0)).2 += 1 }

  expect heirs.size == parent.corners.size + parent.edges.size + parent.faces.size
  for at in 0..parent.corners.size { expect heirs.get(:corner(at)) == of_corner }
  for at in 0..parent.edges.size { expect heirs.get(:edge(at)) == of_edge }
  for at, face in parent.faces {
    expect heirs.get(:face(at)) == heirs_after(step, face.corners.size).map(all => all.2)
  }

  touching = Set.of(contacts(parent))
  for (element, neighbor) in contacts(child.mesh) {
    (a, b) = (child.lineage.trace(element)[last], child.lineage.trace(neighbor)[last])
    expect a == b or touching.has((a, b)) or touching.has((b, a))
  }
}

test "each element comes from the one that it replaces, or that it was drawn on" {
  step = each("d", "r", "k", "t", "a", "c", "g", "p", "w")
  parent = each("T", "C", "Y5", "P7", "dA4", "rY4", "rdgT", "tY4")
  expect_right_parents(parse("{step}{parent}"))
}

test "each element of a subdivided solid comes from the one that it was drawn on" {
  expect_right_parents(parse("u{each(1..=5)}{each("T", "I", "kP5", "dP5", "rnY4")}"))
}

test "the last step of any short recipe gives each element the right parent" (
  seed: Seed,
  steps: [Step; 3],
) {
  for count in 1..=3 {
    recipe = Recipe { seed, steps: steps[..count] }
    _ = grow(recipe, 600) catch _ { return }
    expect_right_parents(recipe)
  }
}
