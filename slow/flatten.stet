// Flattens solids of about a million edges, the default limit, and then flattens the results. Build
// it to run it, since it takes a few minutes even then.

import polyhedra

fn main() {
  for text in ["du182I", "Y500000", "ttttttttttC", "P333333", "nP111111"] {
    var solid = polyhedra.build(polyhedra.parse(text))
    for _ in 0..2 {
      start = Clock.monotonic()
      solid = solid.relax(:flat_faces)
      taken = Clock.monotonic() - start
      Console.print("{text} is within {solid.deviation(:flat_faces)} of flat, after {taken}")
    }
  }
}
