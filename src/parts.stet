// Groups a solid's edges by length, so that a builder can cut them in batches.

import ./relaxing { Tolerance }

// The upper limit only keeps lengths from overflowing.
pub type Radius = F64 where 0.0 < it <= 1e100

pub type Length = F64 where it >= 0.0 and it.is_finite()

// Struts that can all be cut to the same length. `edges` has their positions in the mesh's edges,
// or in a dome's struts.
pub data Part { shortest: Length, longest: Length, edges: List<Size> }

// The length to cut, which is within half the tolerance of each strut's own.
pub fn Part.length(self) -> F64 { @shortest + (@longest - @shortest) / 2.0 }

// Each part is measured from its shortest strut, and not from the last one that joined, so that a
// run of nearly equal lengths can't stretch it past the tolerance. That also makes the fewest
// parts.
pub fn group(lengths: [Length], tolerance: Tolerance) -> List<Part> {
  claim every edge in 0..lengths.size { times_listed(result, edge) == 1 }
  claim every part in result { is_sound(part, lengths, tolerance) }
  claim every part in result { is_tight(part, lengths) }
  claim are_apart(result, tolerance)

  order = List.filled_by(lengths.size, edge => edge).sorted_by(edge => lengths[edge])
  var parts = List<Part>()
  for at, edge in order {
    invariant every listed in 0..lengths.size {
      times_listed(parts, listed) == order[..at].count_of(listed)
    }

    invariant every part in parts { is_sound(part, lengths, tolerance) }
    invariant every part in parts { is_tight(part, lengths) }
    invariant are_apart(parts, tolerance)
    invariant if parts.last() is some(latest) {
      at > 0 and latest.longest == lengths[order[at - 1]]
    }

    length = lengths[edge]
    prove if at > 0 { lengths[order[at - 1]] <= length }
    prove length - length <= tolerance
    if edit parts.last() is some(part) and length - part.shortest <= tolerance {
      part.longest = length
      part.edges.push(edge)
      prove is_sound(part, lengths, tolerance)
    } else {
      parts.push(Part { shortest: length, longest: length, edges: [edge] })
    }
  }

  parts
}

pub spec fn times_listed(parts: [Part], edge: Int) -> Int {
  parts.sum(part => part.edges.count(listed => listed == edge))
}

pub spec fn is_sound(part: Part, lengths: [Length], tolerance: F64) -> Bool {
  part.edges.size > 0 and part.longest - part.shortest <= tolerance and every edge in part.edges {
    edge < lengths.size and part.shortest <= lengths[edge] <= part.longest
  }
}

// A part's limits are the lengths of its first and last struts.
pub spec fn is_tight(part: Part, lengths: [Length]) -> Bool {
  part.edges.first() is some(first)
    and lengths.get(first) == part.shortest
    and part.edges.last() is some(last)
    and lengths.get(last) == part.longest
}

// The parts go from short to long, and each starts with a strut that's too long for the one before.
pub spec fn are_apart(parts: [Part], tolerance: F64) -> Bool {
  every at in 1..parts.size {
    parts[at - 1].longest <= parts[at].shortest
      and parts[at].shortest - parts[at - 1].shortest > tolerance
  }
}
