// Takes large solids through the package, as a program that imports it would.

import polyhedra { Goal }
import ./common { WrongAnswer }

fn check(text: Str, goal: Goal) {
  recipe = polyhedra.parse(text)
  solid = polyhedra.build(recipe).relax(goal)
  counts = solid.mesh.counts()
  listed = solid.parts().sum(part => part.edges.size)
  if counts != polyhedra.predict(recipe) or listed != counts.edges { panic("the counts are wrong") }
  for face in 0..counts.faces {
    if solid.ancestry(face).size != recipe.steps.size + 1 { panic("an ancestry is incomplete") }
  }

  Console.print("{text}: {counts.edges} edges are within {solid.deviation(goal)} of {goal}")
}

// Long runs of cuts fold faces the most. This tries every way to put duals among them.
fn check_runs_of_cuts(start: Text, cuts: Size) {
  var recipes: List<Text> = [start]
  for _ in 0..cuts {
    recipes = recipes.flat_map(text => ["t{text}", "dt{text}"])
    for text in recipes {
      solid = polyhedra.build(polyhedra.parse(text))
      if not solid.deviation(:sphere).is_finite() { fail WrongAnswer { text, problem: "a fold" } }
      _ = solid.relax(:sphere)
    }
  }
}

fn main() {
  check_runs_of_cuts("Y5", 7)
  check_runs_of_cuts("wT", 5)

  // These are at the default limit, or just under it.
  for text in ["du182I", "Y500000", "gY100000"] { check(text, :sphere) }

  // Flattening is slower, so slow/ has the largest.
  for text in ["du40I", "P5000", "kkkkkkkC"] { check(text, :flat_faces) }
}
