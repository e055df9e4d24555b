// These tests search again from a shape that's already been flattened. A caller's second flattening
// doesn't, since a solid remembers its flat corners, and relaxing.tests covers that path.

import /polyhedra { Goal, Recipe, Step }
import ./checks { expect_same_corners }
import ./relaxing { to_flat_faces, to_sphere }
import ./samples { flat }

fn search_again(mesh: Mesh) -> Mesh { to_flat_faces(mesh, canonical_corners(mesh), 1e-9) }

// No symmetry of a twisted pyramid fixes how far it's turned around its axis.
test "a search that starts from the flat shape doesn't turn it" {
  mesh = flat(each("dwY6", "pY9"), tolerance: 1e-12).mesh
  expect_same_corners(search_again(mesh), mesh)
}

type Base = Int where 3 <= it <= 12

// Pyramids have the least symmetry of the seeds, so they leave a search the most freedom.
test "searches and visits to the sphere, in any order, keep finding the same two shapes" (
  base: Base,
  steps: [Step; 2],
  later_goals: [Goal; 3],
) {
  solid = polyhedra.build(Recipe { seed: :pyramid(base), steps }, 600) catch _ { return }
  var mesh = solid.relax(:flat_faces).mesh
  (flattened, ball) = (copy mesh, to_sphere(mesh, 1e-9))
  for goal in later_goals {
    mesh = if goal == :sphere { to_sphere(mesh, 1e-9) } else { search_again(mesh) }
    expect_same_corners(mesh, if goal == :sphere { ball } else { flattened })
  }
}
