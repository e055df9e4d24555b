// Prints a cut list for a frame that's two meters across. Give it a recipe, such as u3I or dsD, and
// then `sphere` or `flat_faces`.

import polyhedra { Goal }

fn report(text: Str, goal: Goal) {
  recipe = polyhedra.parse(text)
  counts = polyhedra.predict(recipe)
  Console.print("{text}: {counts.corners} corners, {counts.edges} edges, {counts.faces} faces")

  solid = polyhedra.build(recipe).relax(goal)
  for part in solid.parts(radius: 1000.0, tolerance: 0.1) {
    Console.print("cut {part.edges.size} struts of {part.length().to_fixed(1)} mm")
  }

  last = counts.faces - 1
  Console.print("face {last} grew from {solid.ancestry(last)[0]} of the seed")
}

fn main() -> u8 {
  args = Env.args().map(arg => "{arg}")
  goal = Goal.from_name(args.get(1) else "sphere") else {
    Log.line("the goal has to be sphere or flat_faces")
    return 2
  }

  report(args.first() else "u3I", goal)
  0
}
