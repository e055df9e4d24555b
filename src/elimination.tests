import math
import ./checks { is_near }

test "a chain is solved exactly, since no node ever has more than two neighbors" (
  stiffness: [u8; 20],
) {
  springs = List.filled_by(20, at => Spring { a: at, b: at + 1, weight: F64(stiffness[at]) + 1.0 })
  var values = List.filled(21, 0.0)
  values[0] = -1.0
  values[20] = 1.0
  Elimination(21, springs).estimate(edit values)
  expect springs.all(spring => is_near((values[spring.b] - values[spring.a]) * spring.weight, 1.0))
}

test "on a grid, estimates are symmetric and within a factor of two, as a guide has to be" {
  n = 30
  var springs = List<Spring>()
  for at in 0..n * n {
    if at % n > 0 { springs.push(Spring { a: at - 1, b: at, weight: 1.0 }) }
    if at >= n { springs.push(Spring { a: at - n, b: at, weight: 1.0 }) }
  }

  // Pulling the first and last rows apart stretches each column by 1 for each of its springs.
  forces = List.filled_by(n * n, at => F64(Int(at >= n * n - n) - Int(at < n)))
  var values = copy forces
  guide = Elimination(n * n, springs)
  guide.estimate(edit values)
  expect 0.5 < (values[n * n - 1] - values[n - 1]) / F64(n - 1) < 2.0

  other_forces = List.filled_by(n * n, at => F64(Int(at == 77) - Int(at == 500)))
  var other_values = copy other_forces
  guide.estimate(edit other_values)
  expect is_near(math.dot(forces, other_values), math.dot(other_forces, values))
}

test "on average, removing a node joins its neighbors as exact elimination would" {
  weights = [4.0, 1.0, 3.0, 2.0]
  turns = List.filled(5, u8(0))
  var rng = random.new(7), links = List.filled(5, List<Link>())
  for _ in 0..10_000 {
    links[0] = List.filled_by(4, at => Link { to: at + 1, weight: weights[at] })
    var elimination = Elimination { pivots: [], shares: [] }
    elimination.remove(0, edit links, turns, edit rng)
  }

  for node in 1..4 {
    joined = merged(links[node])
    expect joined.size == 4 - node
    for link in joined {
      exact = weights[node - 1] * weights[link.to - 1] / 10.0
      expect is_near(link.weight / 10_000.0, exact, 0.05 * exact)
    }
  }
}
