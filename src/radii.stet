// Finds the radii of circles in the plane that have to cross each other at right angles.
//
// Seen from a circle's center, one that crosses it covers an angle of 2 atan(its radius / this
// one's), and those angles have to add up to a full turn. In the radii's logarithms, that's the
// minimum of a convex function (Bobenko and Springborn, "Variational principles for circle patterns
// and Koebe's theorem"), so Newton's method finds it from any start.

import math

// Two circles that cross, by their numbers.
internal data Crossing { a: Size, b: Size }

// Far more than it takes. It only stops a search that rounding keeps from settling.
const max_newton_steps = 300

// Returns the logarithm of each radius. `turns` has the angle around each circle that its crossings
// have to fill. The answer isn't checked here, so the caller has to measure what it makes from it.
internal fn log_radii(crossings: [Crossing], turns: [F64]) -> List<F64> {
  var logs = List.filled(turns.size, 0.0), last_error = F64.infinity()
  rounding_error = F64.epsilon() * F64(turns.size).sqrt()

  for _ in 0..max_newton_steps {
    (excess, weights) = linearize(crossings, turns, logs)
    error = math.dot(excess, excess).sqrt()

    // This near the answer, only rounding can keep a step from halving the error.
    if error <= rounding_error or (error < 1e-9 and error > last_error / 2.0) { break }
    last_error = error

    // A rough step will do while the answer is far away.
    step = solve(crossings, weights, excess, max(error * error.clamp(1e-4, 0.1), rounding_error))

    // Shortening the step this much guarantees that it goes downhill.
    stretch =
      crossings.map(crossing => (step[crossing.a] - step[crossing.b]).abs()).max() else break
    fraction = if stretch < 1e-3 { 1.0 } else { (1.0 + stretch).ln() / stretch }
    for index, edit log in logs { log += fraction * step[index] }
  }

  logs
}

// Returns how far each circle's angles overshoot, and how fast each crossing's angles change.
fn linearize(crossings: [Crossing], turns: [F64], logs: [F64]) -> (List<F64>, List<F64>) {
  var excess = turns.map(turn => -turn), weights = List<F64>()
  for crossing in crossings {
    ratio = (logs[crossing.b] - logs[crossing.a]).exp()
    excess[crossing.a] += 2.0 * ratio.atan()
    excess[crossing.b] += 2.0 * (1.0 / ratio).atan()
    weights.push(2.0 / (ratio + 1.0 / ratio))
  }

  // The true total is 0. No step could remove what rounding adds to it, so `solve` would never end.
  mean = math.sum(excess) / F64(excess.size)
  for edit angle in excess { angle -= mean }
  (excess, weights)
}

// Finds the change in the logarithms that would cancel the excess, to within `accuracy`, by
// conjugate gradients. Each circle is scaled by its total weight, since some have far more
// crossings than others.
fn solve(crossings: [Crossing], weights: [F64], excess: [F64], accuracy: F64) -> List<F64> {
  var totals = List.filled(excess.size, 0.0)
  for index, crossing in crossings {
    totals[crossing.a] += weights[index]
    totals[crossing.b] += weights[index]
  }

  var answer = List.filled(excess.size, 0.0), left = copy excess
  var scaled = List.filled_by(left.size, at => left[at] / totals[at])
  var direction = copy scaled, effect = List.filled(excess.size, 0.0)
  var energy = math.dot(left, scaled)

  // Without rounding, it would take no more passes than there are circles.
  for _ in 0..2 * excess.size {
    apply_weights(crossings, weights, direction, edit effect)
    curvature = math.dot(direction, effect)
    if not (curvature > 0.0) { break }

    distance = energy / curvature
    for at in 0..answer.size {
      answer[at] += distance * direction[at]
      left[at] -= distance * effect[at]
      scaled[at] = left[at] / totals[at]
    }

    if math.dot(left, left).sqrt() <= accuracy { break }
    last_energy = replace(edit energy, math.dot(left, scaled))
    carry = energy / last_energy
    for at, edit part in direction { part = scaled[at] + carry * part }
  }

  answer
}

// Works out how much a change in the logarithms takes off each circle's excess.
fn apply_weights(crossings: [Crossing], weights: [F64], change: [F64], edit effect: [F64]) {
  require weights.size == crossings.size, effect.size == change.size

  effect.fill(0.0)
  for index, crossing in crossings {
    flow = weights[index] * (change[crossing.a] - change[crossing.b])
    effect[crossing.a] += flow
    effect[crossing.b] -= flow
  }
}
