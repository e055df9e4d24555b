// Flattens solids of about a million edges, the default limit. Build it to run it, since it takes
// a few minutes even then.

import polyhedra

fn main() {
  for text in ["du182I", "Y500000", "ttttttttttC", "P333333"] {
    start = Clock.monotonic()
    deviation = polyhedra.build(polyhedra.parse(text)).relax(:flat_faces).deviation(:flat_faces)
    Console.print("{text} is within {deviation} of flat, after {Clock.monotonic() - start}")
  }
}
