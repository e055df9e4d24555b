// A quick, rough solver for a network of springs: given the force on each node, how far does it
// move? Conjugate gradients needs only a few dozen passes with this as its guide. Without it, a
// long chain of springs, as in a prism with many sides, takes a pass for each link.
//
// Removing a node exactly would join every pair of its neighbors. This joins a few pairs at random,
// with weights that are right on average (Gao, Kyng and Spielman, "Robust and practical solution of
// Laplacian equations by approximate elimination"). The seed is fixed, so results always repeat.

import random

internal data Spring { a: Size, b: Size, weight: F64 }

data Link { to: Size, weight: F64 }

// A node that was removed, the total weight of its links, and where they end in `shares`.
data Pivot { node: Size, weight: F64, end: Size }

// `shares` has each removed node's links, whose weights add up to 1.
internal type Elimination { pivots: List<Pivot>, shares: List<Link> }

// Removing neighbors in order would make long chains of errors, and a full shuffle would jump
// around in memory. So it sweeps through the nodes this many times, and takes some at random each
// time.
const sweeps = 8

internal fn Elimination.new(node_count: Size, springs: [Spring]) -> Elimination {
  var rng = random.new(1)
  turns = List.filled_by(node_count, _ => u8(rng.below(sweeps)))

  // Each spring is kept by whichever of its ends is removed first.
  var links = List.filled(node_count, List<Link>())
  for spring in springs { keep(edit links, turns, spring) }

  var elimination = Elimination { pivots: [], shares: [] }
  for sweep in 0..sweeps {
    for node, turn in turns {
      if turn == sweep { elimination.remove(node, edit links, turns, edit rng) }
    }
  }

  elimination
}

fn keep(edit links: [List<Link>], turns: [u8], spring: Spring) {
  Spring { a, b, weight } = spring
  (first, second) = if (turns[a], a) < (turns[b], b) { (a, b) } else { (b, a) }
  links[first].push(Link { to: second, weight })
}

fn Elimination.remove(
  edit self,
  node: Size,
  edit links: [List<Link>],
  turns: [u8],
  edit rng: random.Rng,
) {
  neighbors = merged(replace(edit links[node], []))
  var sum = 0.0
  sums = neighbors.map(link => {
    sum += link.weight
    sum
  })

  for link in neighbors { @shares.push(Link { ..link, weight: link.weight / sum }) }
  @pivots.push(Pivot { node, weight: sum, end: @shares.size })

  // Each neighbor is joined to one of the heavier ones, which is chosen by its weight.
  for at in 1..neighbors.size {
    pick = rng.float() * sums[at - 1]
    heavier = neighbors[sums[..at - 1].partition_point(total => total < pick)]
    weight = neighbors[at].weight * sums[at - 1] / sum
    keep(edit links, turns, Spring { a: neighbors[at].to, b: heavier.to, weight })
  }
}

// Adds up the links that lead to the same node, and puts the heaviest first.
fn merged(take links: List<Link>) -> List<Link> {
  links.sort_by(link => link.to)
  var count = 0
  for at in 0..links.size {
    if count > 0 and links[count - 1].to == links[at].to {
      links[count - 1].weight += links[at].weight
    } else {
      links[count] = links[at]
      count += 1
    }
  }

  links.truncate(count)
  links.sort_by(link => -link.weight)
  links
}

// Replaces the force on each node with roughly how far it moves. The forces have to add up to 0.
internal fn Elimination.estimate(self, edit values: [F64]) {
  var start: Size = 0
  for pivot in @pivots {
    force = values[pivot.node]
    for share in @shares[start..pivot.end] { values[share.to] += share.weight * force }

    // The last node has no links, and stays where it is.
    values[pivot.node] = if pivot.end > start { force / pivot.weight } else { 0.0 }
    start = pivot.end
  }

  for index, pivot in reverse @pivots {
    first = if index == 0 { 0 } else { @pivots[index - 1].end }
    var movement = values[pivot.node]
    for share in @shares[first..pivot.end] { movement += share.weight * values[share.to] }
    values[pivot.node] = movement
  }
}
