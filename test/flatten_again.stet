// Times flattening solids, and then flattening the results, directly or from a sphere.

import polyhedra
import ./common { WrongAnswer }

fn flatten_again(text: Str) {
  rough = polyhedra.build(polyhedra.parse(text))
  start = Clock.monotonic()
  once = rough.relax(:flat_faces)
  between = Clock.monotonic()
  again = once.relax(:flat_faces).relax(:sphere).relax(:flat_faces)
  (first, second) = (between - start, Clock.monotonic() - between)
  Console.print("{text}: flattened in {first}, and again in {second}")

  if second > first {
    fail WrongAnswer { text, problem: "flattening again was slower" }
  }

  for at, corner in again.mesh.corners {
    if not ((corner - once.mesh.corners[at]).length() <= 1e-9 * corner.length()) {
      fail WrongAnswer { text, problem: "corner {at} moved" }
    }
  }
}

fn main() {
  flatten_again("nP10000")
  for seed in ["P8000", "A8000", "Y8000", "u24I"] {
    for steps in ["", "d", "k", "g"] { flatten_again(steps + seed) }
  }
}
