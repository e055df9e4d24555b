// Works out a solid's size from its recipe, without building anything.

import ./mesh { Counts }
import ./recipes { Recipe, Seed, Step }

// The largest Size.
const max_count = 1 << 56

// `edges` is none if there would be too many to count.
pub data TooLarge { edges: Size?, max_edges: Size }

// The step at this position in the recipe subdivides a solid whose faces aren't all triangles.
pub data NotTriangles { step: Size }

TooLarge is Shown {
  fn text(self) -> Text {
    edges = @edges else return "the solid would have too many edges to count"
    "the solid would have {edges.with_commas()} edges, and max_edges is {@max_edges.with_commas()}"
  }
}

NotTriangles is Shown {
  fn text(self) -> Text {
    "step {@step + 1} subdivides triangles, but the solid has other faces, so put k to the right of that u and its number, as in u3kC"
  }
}

// Returns the counts that the built solid will have.
pub fn predict(recipe: Recipe) -> Counts {
  claim if succeeds {
    is_ball(result) and result.edges == edges_of(recipe.seed, recipe.steps)
  }

  claim if fails TooLarge(_) { edges_of(recipe.seed, recipe.steps) > 1 << 56 }
  claim if fails NotTriangles(refusal) { recipe.steps.get(refusal.step) is some(:subdivide(_)) }

  stages(recipe)[recipe.steps.size]
}

// Returns the seed's counts, and then the counts after each step.
internal fn stages(recipe: Recipe) -> List<Counts> {
  claim if succeeds { are_stages(result, recipe.seed, recipe.steps) }
  claim if succeeds {
    every stage in result {
      is_ball(stage) and stage.edges <= result[recipe.steps.size].edges
    }
  }

  claim if succeeds {
    result[recipe.steps.size].edges == edges_of(recipe.seed, recipe.steps)
  }

  claim if fails TooLarge(_) { edges_of(recipe.seed, recipe.steps) > 1 << 56 }
  claim if fails NotTriangles(refusal) { recipe.steps.get(refusal.step) is some(:subdivide(_)) }

  uncountable = TooLarge { edges: none, max_edges: max_count }
  var counts = seed_counts(recipe.seed) else fail uncountable
  var list: List<Counts> = [counts]
  for index, step in recipe.steps {
    invariant are_stages(list, recipe.seed, recipe.steps[..index]) and counts == list[index]
    invariant every stage in list { is_ball(stage) and stage.edges <= counts.edges }
    invariant counts.edges == edges_of(recipe.seed, recipe.steps[..index])
    invariant counts.corners >= 2 and counts.faces >= 2

    // If this step has too many edges to count, so does the finished solid.
    proof edges_only_grow(recipe.seed, recipe.steps, index + 1)
    if not can_apply(step, counts) { fail NotTriangles { step: index } }
    counts = counts_after(step, counts) else fail uncountable
    list.push(counts)
  }

  list
}

// A recipe's edges by the table in README.md, in arithmetic that can't overflow.
pub spec fn edges_of(seed: Seed, steps: [Step]) -> Int {
  claim result >= 6

  if steps.last() is some(last) {
    return edges_of(seed, steps[..steps.size - 1]) * growth(last)
  }

  match seed {
    :tetrahedron => 6
    :cube | :octahedron => 12
    :dodecahedron | :icosahedron => 30
    :pyramid(n) => 2 * n
    :prism(n) => 3 * n
    :antiprism(n) => 4 * n
  }
}

spec fn growth(step: Step) -> Int {
  claim result >= 1

  match step {
    :dual | :reflect => 1
    :ambo | :join => 2
    :truncate | :kis | :needle | :zip => 3
    :chamfer | :expand | :ortho => 4
    :gyro | :propeller | :snub => 5
    :bevel | :meta => 6
    :whirl => 7
    :subdivide(n) => n * n
  }
}

proof fn edges_only_grow(seed: Seed, steps: [Step], count: Int) {
  require 0 <= count <= steps.size
  claim edges_of(seed, steps[..count]) <= edges_of(seed, steps)

  if count < steps.size { edges_only_grow(seed, steps[..steps.size - 1], count) }
}

pub spec fn are_stages(list: [Counts], seed: Seed, steps: [Step]) -> Bool {
  list.size == steps.size + 1 and seed_counts(seed) == list[0] and every index, step in steps {
    can_apply(step, list[index]) and counts_after(step, list[index]) == list[index + 1]
  }
}

// Two recipes have the same counts for as long as they have the same steps.
pub proof fn stages_agree(
  all: [Counts],
  first: [Counts],
  recipe: Recipe,
  start: Recipe,
  stage: Size,
) {
  require start.seed == recipe.seed,
    start.steps.is_prefix_of(recipe.steps),
    stage <= start.steps.size
  require are_stages(all, recipe.seed, recipe.steps), are_stages(first, start.seed, start.steps)
  claim all[stage] == first[stage]

  if stage > 0 { stages_agree(all, first, recipe, start, stage - 1) }
}

internal spec fn is_ball(counts: Counts) -> Bool {
  counts.corners - counts.edges + counts.faces == 2
}

// Every face has at least three sides, so they're all triangles exactly when the mean is three.
internal fn can_apply(step: Step, counts: Counts) -> Bool {
  step is not :subdivide(_) or 2 * counts.edges == 3 * counts.faces
}

// Returns none if there are too many to count.
internal fn seed_counts(seed: Seed) -> Counts? {
  match seed {
    :tetrahedron => countable(4, 6, 4)
    :cube => countable(8, 12, 6)
    :octahedron => countable(6, 12, 8)
    :dodecahedron => countable(20, 30, 12)
    :icosahedron => countable(12, 30, 20)
    :prism(n) | :antiprism(n) | :pyramid(n) if n > max_count => none
    :prism(n) => countable(2 * n, 3 * n, n + 2)
    :antiprism(n) => countable(2 * n, 4 * n, 2 * n + 2)
    :pyramid(n) => countable(n + 1, 2 * n, n + 1)
  }
}

// Returns none if there are too many to count.
internal fn counts_after(step: Step, before: Counts) -> Counts? {
  claim never panics
  claim if result is some(after) { after.edges == before.edges * growth(step) }
  claim if is_ball(before)
      and before.corners >= 2
      and before.faces >= 2
      and can_apply(step, before) {
    match result {
      some(after) => after.corners >= 2 and after.faces >= 2
      none => before.edges * growth(step) > 1 << 56
    }
  }

  Counts { corners, edges, faces } = before
  match step {
    :dual => countable(faces, edges, corners)
    :reflect => countable(corners, edges, faces)
    :kis => countable(corners + faces, 3 * edges, 2 * edges)
    :truncate => countable(2 * edges, 3 * edges, corners + faces)
    :ambo => countable(edges, 2 * edges, corners + faces)
    :chamfer => countable(corners + 2 * edges, 4 * edges, edges + faces)
    :gyro => countable(corners + 2 * edges + faces, 5 * edges, 2 * edges)
    :propeller => countable(corners + 2 * edges, 5 * edges, 2 * edges + faces)
    :whirl => countable(corners + 4 * edges, 7 * edges, 2 * edges + faces)
    :join => countable(corners + faces, 2 * edges, edges)
    :needle => countable(corners + faces, 3 * edges, 2 * edges)
    :zip => countable(2 * edges, 3 * edges, corners + faces)
    :expand => countable(2 * edges, 4 * edges, corners + edges + faces)
    :ortho => countable(corners + edges + faces, 4 * edges, 2 * edges)
    :bevel => countable(4 * edges, 6 * edges, corners + edges + faces)
    :meta => countable(corners + edges + faces, 6 * edges, 4 * edges)
    :snub => countable(2 * edges, 5 * edges, corners + 2 * edges + faces)
    :subdivide(n) => {
      scale = try n.checked_mul(n)
      new_edges = try Size.of(try edges.checked_mul(scale))
      new_faces = try Size.of(try faces.checked_mul(scale))
      countable(corners + (new_faces - faces) / 2, new_edges, new_faces)
    }
  }
}

fn countable(corners: Int, edges: Int, faces: Int) -> Counts? {
  Counts { corners: try Size.of(corners), edges: try Size.of(edges), faces: try Size.of(faces) }
}
