import ./src/checks { expect_closed, expect_outward, face_kinds }

const small_seeds: List<Seed> = [
  :tetrahedron,
  :cube,
  :octahedron,
  :dodecahedron,
  :icosahedron,
  :prism(3),
  :antiprism(7),
  :pyramid(5),
]

const all_steps: List<Step> = [
  :dual,
  :reflect,
  :kis,
  :truncate,
  :ambo,
  :chamfer,
  :gyro,
  :propeller,
  :whirl,
  :subdivide(1),
  :subdivide(3),
  :join,
  :needle,
  :zip,
  :expand,
  :ortho,
  :bevel,
  :meta,
  :snub,
]

// Returns false if the recipe is refused, as it should be, for subdividing more than triangles.
fn builds_as_predicted(recipe: Recipe) -> Bool {
  predicted = predict(recipe) catch NotTriangles(refusal) {
    before = build(Recipe { ..recipe, steps: recipe.steps[..refusal.step] })
    expect before.mesh.faces.any(face => face.corners.size > 3)
    expect build(recipe) fails NotTriangles { .. }
    return false
  }

  mesh = build(recipe).mesh
  expect mesh.counts() == predicted
  expect_closed(mesh)
  expect_outward(mesh)
  true
}

test "every step on every seed builds the solid that was predicted" {
  _ = builds_as_predicted(Recipe { seed: each(small_seeds), steps: [each(all_steps)] })
}

test "every pair of steps builds the solid that was predicted" {
  _ = builds_as_predicted(Recipe {
    seed: :pyramid(each(3, 4)),
    steps: [each(all_steps), each(all_steps)],
  })
}

test "any recipe builds as predicted, up to the step that makes it too large" (recipe: Recipe) {
  for count in 0..=recipe.steps.size {
    start = Recipe { ..recipe, steps: recipe.steps[..count] }
    fits = (predict(start).edges <= 1500) catch e { e is NotTriangles(_) }
    if not fits {
      expect build(start, max_edges: 1500) fails TooLarge { max_edges: 1500, .. }
      return
    }

    if not builds_as_predicted(start) { return }
  }
}

test "a recipe may have exactly max_edges edges" {
  football = Recipe { seed: :icosahedron, steps: [:truncate] }
  expect build(football, max_edges: 90).mesh.edges.size == 90
  expect build(football, max_edges: 89) fails TooLarge { edges: 90, max_edges: 89 }
}

test "a recipe that would fill the memory is refused at once" {
  expect build(Recipe { seed: :prism(1_000_000_000_000) }) fails TooLarge {
    edges: 3_000_000_000_000,
    max_edges: 1_000_000,
  }

  expect build(Recipe { seed: :cube, steps: List.filled(99, :gyro) }) fails TooLarge {
    edges: none,
    max_edges: 1_000_000,
  }
}

test "a long run of steps that add nothing leaves the shape as it was" {
  seed = Seed.tetrahedron
  runs: List<List<Step>> = [[:dual], [:reflect], [:dual, :reflect, :subdivide(1)]]
  steps = List.filled(70, each(runs)).flat_map(run => run)
  expect build(Recipe { seed, steps }).mesh == build(Recipe { seed }).mesh
}

test "thin faces don't fold over" {
  for recipe in [
    Recipe { seed: :octahedron, steps: [:whirl, :truncate, :dual] },
    Recipe { seed: :antiprism(7), steps: [:gyro, :truncate, :truncate, :dual] },
    Recipe { seed: :pyramid(40), steps: [:chamfer, :whirl, :truncate] },
  ] {
    expect builds_as_predicted(recipe)
  }
}

fn faces_of(seed: Seed, step: Step) -> List<(Int, Int)> {
  face_kinds(build(Recipe { seed, steps: [step] }).mesh)
}

test "the combined steps give their well-known faces" {
  expect faces_of(:cube, :join) == [(4, 12)]
  expect faces_of(:cube, :needle) == [(3, 24)]
  expect faces_of(:cube, :zip) == [(4, 6), (6, 8)]
  expect faces_of(:dodecahedron, :expand) == [(3, 20), (4, 30), (5, 12)]
  expect faces_of(:dodecahedron, :ortho) == [(4, 60)]
  expect faces_of(:dodecahedron, :bevel) == [(4, 30), (6, 20), (10, 12)]
  expect faces_of(:dodecahedron, :meta) == [(3, 120)]
  expect faces_of(:dodecahedron, :snub) == [(3, 80), (5, 12)]
}
