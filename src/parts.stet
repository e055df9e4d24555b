// The parts list of a solid or a dome: its struts, in batches that can be cut to one length.

import ./grouping { Grouping, may_follow }
import ./units { Length, Radius, Tolerance }

// Struts that can all be cut to the same length. `edges` has their positions in the mesh's edges,
// or in a dome's struts.
pub data Part { shortest: Length, longest: Length, edges: List<Size> }

// The length to cut, which is within half the tolerance of each strut's own.
pub fn Part.length(self) -> F64 { @shortest + (@longest - @shortest) / 2.0 }

// Makes a part of each group of lengths.
pub fn list(lengths: [Length], tolerance: Tolerance, radius: Radius) -> List<Part> {
  claim every edge in 0..lengths.size { times_listed(result, edge) == 1 }
  claim every part in result { is_sound(part, lengths, tolerance) }
  claim every part in result { is_tight(part, lengths) }
  claim are_apart(result, lengths, tolerance, radius)
  claim every group in grouping.of_lengths(lengths, tolerance, radius).groups {
    result.get(group.index) is some(part)
      and group.least == part.shortest
      and group.most == part.longest
  }

  Grouping { groups, members } = grouping.of_lengths(lengths, tolerance, radius)
  var parts = List<Part>()
  for at, edges in take members {
    parts.push(Part { shortest: Length(groups[at].least), longest: Length(groups[at].most), edges })
  }

  parts
}

pub spec fn times_listed(parts: [Part], edge: Int) -> Int {
  parts.sum(part => part.edges.count(listed => listed == edge))
}

pub spec fn is_sound(part: Part, lengths: [Length], tolerance: F64) -> Bool {
  part.edges.size > 0 and part.longest - part.shortest <= tolerance and every edge in part.edges {
    edge < lengths.size and part.shortest <= lengths[edge] <= part.longest
  }
}

// A part's limits are the lengths of its first and last struts.
pub spec fn is_tight(part: Part, lengths: [Length]) -> Bool {
  part.edges.first() is some(first)
    and lengths.get(first) == part.shortest
    and part.edges.last() is some(last)
    and lengths.get(last) == part.longest
}

// Each part may follow the one before. A gap counts as rounding if it's within both a billionth of
// the radius and a hundredth of the tolerance.
pub spec fn are_apart(parts: [Part], lengths: [Length], tolerance: F64, radius: F64) -> Bool {
  margin = min(1e-9 * radius, tolerance / 100.0)
  every at in 1..parts.size {
    may_follow(
      parts[at - 1].shortest,
      parts[at - 1].longest,
      parts[at].shortest,
      lengths,
      tolerance,
      margin,
    )
  }
}
