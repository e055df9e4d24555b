// Finds the radii of circles in the plane that have to cross each other at right angles.
//
// Seen from a circle's center, one that crosses it covers an angle of 2 atan(its radius / this
// one's), and those angles have to add up to a full turn. In the radii's logarithms, that's the
// minimum of a convex function (Bobenko and Springborn, "Variational principles for circle patterns
// and Koebe's theorem"), so Newton's method finds it from any start.

import math
import ./elimination { Elimination, Spring }

// Two circles that cross, by their numbers.
internal data Crossing { a: Size, b: Size }

// These are far more than it takes. They only stop a search that rounding keeps from settling.
const max_newton_steps = 300
const max_passes = 1000

// Returns the logarithm of each radius. `turns` has the angle around each circle that its crossings
// have to fill. The answer isn't checked here, so the caller has to measure what it makes from it.
internal fn log_radii(crossings: [Crossing], turns: [F64], guesses: [F64]) -> List<F64> {
  var logs = copy guesses, last_error = F64.infinity()
  rounding_error = F64.epsilon() * F64(turns.size).sqrt()

  for _ in 0..max_newton_steps {
    (excess, springs) = linearize(crossings, turns, logs)
    error = math.dot(excess, excess).sqrt()

    // This near the answer, only rounding can keep a step from halving the error.
    if error <= rounding_error or (error < 1e-9 and error > last_error / 2.0) { break }
    last_error = error

    // A rough step will do while the answer is far away.
    step = solve(springs, excess, max(error * error.clamp(1e-4, 0.1), rounding_error))

    // Shortening the step this much guarantees that it goes downhill.
    stretch = springs.map(spring => (step[spring.a] - step[spring.b]).abs()).max() else break
    fraction = if stretch < 1e-3 { 1.0 } else { (1.0 + stretch).ln() / stretch }
    for index, edit log in logs { log += fraction * step[index] }
  }

  logs
}

// Returns how far each circle's angles overshoot, and for each crossing a spring that's as stiff as
// its angles are quick to change.
fn linearize(crossings: [Crossing], turns: [F64], logs: [F64]) -> (List<F64>, List<Spring>) {
  var excess = turns.map(turn => -turn), springs = List<Spring>()
  for crossing in crossings {
    ratio = (logs[crossing.b] - logs[crossing.a]).exp()
    excess[crossing.a] += 2.0 * ratio.atan()
    excess[crossing.b] += 2.0 * (1.0 / ratio).atan()
    springs.push(Spring { a: crossing.a, b: crossing.b, weight: 2.0 / (ratio + 1.0 / ratio) })
  }

  // The true total is 0. No step could remove what rounding adds to it, so `solve` would never end.
  mean = math.sum(excess) / F64(excess.size)
  for edit angle in excess { angle -= mean }
  (excess, springs)
}

// Finds the change in the logarithms that would cancel the excess, to within `accuracy`, by
// conjugate gradients.
fn solve(springs: [Spring], excess: [F64], accuracy: F64) -> List<F64> {
  guide = Elimination(excess.size, springs)
  var answer = List.filled(excess.size, 0.0), left = copy excess, guess = copy excess
  guide.estimate(edit guess)
  var direction = copy guess, effect = List.filled(excess.size, 0.0), energy = math.dot(left, guess)

  for _ in 0..max_passes {
    find_forces(springs, direction, edit effect)
    curvature = math.dot(direction, effect)
    if not (curvature > 0.0) { break }

    distance = energy / curvature
    for at in 0..answer.size {
      answer[at] += distance * direction[at]
      left[at] -= distance * effect[at]
    }

    if math.dot(left, left).sqrt() <= accuracy { break }
    guess.copy_from(left)
    guide.estimate(edit guess)
    last_energy = replace(edit energy, math.dot(left, guess))
    carry = energy / last_energy
    for at, edit change in direction { change = guess[at] + carry * change }
  }

  answer
}

// Works out how much a change in the logarithms takes off each circle's excess.
fn find_forces(springs: [Spring], change: [F64], edit forces: [F64]) {
  forces.fill(0.0)
  for spring in springs {
    force = spring.weight * (change[spring.a] - change[spring.b])
    forces[spring.a] += force
    forces[spring.b] -= force
  }
}
