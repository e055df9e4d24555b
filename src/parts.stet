// Groups a solid's edges by length, so that a builder can cut them in batches.

import ./margins { grouping_margin }
import ./units { Length, Tolerance }

// Struts that can all be cut to the same length. `edges` has their positions in the mesh's edges,
// or in a dome's struts.
pub data Part { shortest: Length, longest: Length, edges: List<Size> }

// The length to cut, which is within half the tolerance of each strut's own.
pub fn Part.length(self) -> F64 { @shortest + (@longest - @shortest) / 2.0 }

// Lengths that differ only by rounding stay together, unless no part could hold them all. `scale`
// is how far a length can change for each radius that a corner moves, so for struts it's the
// radius.
pub fn group(lengths: [Length], tolerance: Tolerance, scale: F64) -> List<Part> {
  claim every edge in 0..lengths.size { times_listed(result, edge) == 1 }
  claim every part in result { is_sound(part, lengths, tolerance) }
  claim every part in result { is_tight(part, lengths) }
  claim are_apart(result, lengths, tolerance, scale)

  // A fine tolerance is meant to tell small gaps apart, so less of them is put down to rounding.
  margin = min(grouping_margin * scale, tolerance / 100.0)
  order = List.filled_by(lengths.size, edge => Size(edge)).sorted_by(edge => lengths[edge])
  sorted = order.map(edge => lengths[edge])
  prove is_rising(sorted)
  prove every length in sorted {
    any same in lengths { identical(same, length) }
  }

  prove every length in lengths {
    any same in sorted { identical(same, length) }
  }

  var parts = List<Part>(), start: Size = 0
  while start < order.size {
    invariant start <= order.size
    invariant every listed in 0..lengths.size {
      times_listed(parts, listed) == order[..start].count_of(listed)
    }

    invariant every part in parts { is_sound(part, lengths, tolerance) }
    invariant if start < order.size and parts.last() is some(latest) {
      may_follow(latest.shortest, latest.longest, sorted[start], lengths, tolerance, margin)
    }

    decreases order.size - start

    end = end_of_part(sorted, start, tolerance, margin)
    part = Part { shortest: sorted[start], longest: sorted[end - 1], edges: order[start..end] }
    prove every edge in 0..lengths.size {
      order[..end].count_of(edge)
        == order[..start].count_of(edge) + part.edges.count(listed => listed == edge)
    }

    prove if end < order.size {
      may_follow(part.shortest, part.longest, sorted[end], lengths, tolerance, margin)
    } by {
      in_any_order(part, sorted[end], sorted, lengths, tolerance, margin)
    }

    parts.push(part)
    start = end
  }

  parts
}

// A part is measured from its shortest strut, and not from the last one that joined, so that many
// nearly equal lengths can't stretch it past the tolerance.
fn end_of_part(sorted: [Length], start: Size, tolerance: Tolerance, margin: F64) -> Size {
  proved require start < sorted.size and is_rising(sorted)
  claim start < result <= sorted.size and sorted[result - 1] - sorted[start] <= tolerance
  claim if result < sorted.size {
    may_follow(sorted[start], sorted[result - 1], sorted[result], sorted, tolerance, margin)
  }

  prove sorted[start] - sorted[start] <= tolerance
  var end = start + 1
  while end < sorted.size and sorted[end] - sorted[start] <= tolerance {
    invariant start < end <= sorted.size
    invariant every at in start..end { sorted[at] - sorted[start] <= tolerance }

    end += 1
  }

  if end == sorted.size { return end }

  // If the tolerance ends partway through a run, the whole run is left for the next part.
  var run = end
  while run > start and sorted[run] - sorted[run - 1] <= margin {
    // This is the run that either doesn't fit this part, or is too wide for any.
    invariant start <= run <= end and is_run(sorted, sorted[run], sorted[end], margin)

    proof extend_run(sorted, run, sorted[end], margin)
    run -= 1
  }

  prove sorted[end] - sorted[start] > tolerance
  prove is_run(sorted, sorted[end], sorted[end], margin)
  if sorted[end] - sorted[run] > tolerance { end } else { run }
}

spec fn is_rising(lengths: [Length]) -> Bool {
  every at in 0..lengths.size {
    every before in 0..=at { lengths[before] <= lengths[at] }
  }
}

proof fn extend_run(sorted: [Length], at: Size, high: F64, margin: F64) {
  require is_rising(sorted), 0 < at < sorted.size, sorted[at] - sorted[at - 1] <= margin
  require is_run(sorted, sorted[at], high, margin)
  claim is_run(sorted, sorted[at - 1], high, margin)
}

// Runs don't depend on the order of the lengths.
proof fn in_any_order(
  part: Part,
  next: F64,
  sorted: [Length],
  lengths: [Length],
  tolerance: F64,
  margin: F64,
) {
  require every length in sorted {
    any same in lengths { identical(same, length) }
  }

  require every length in lengths {
    any same in sorted { identical(same, length) }
  }

  require may_follow(part.shortest, part.longest, next, sorted, tolerance, margin)
  claim may_follow(part.shortest, part.longest, next, lengths, tolerance, margin)

  prove every high in sorted {
    if is_run(sorted, next, high, margin) { is_run(lengths, next, high, margin) }
  }

  prove every low in sorted {
    if is_run(sorted, low, next, margin) { is_run(lengths, low, next, margin) }
  }
}

pub spec fn times_listed(parts: [Part], edge: Int) -> Int {
  parts.sum(part => part.edges.count(listed => listed == edge))
}

pub spec fn is_sound(part: Part, lengths: [Length], tolerance: F64) -> Bool {
  part.edges.size > 0 and part.longest - part.shortest <= tolerance and every edge in part.edges {
    edge < lengths.size and part.shortest <= lengths[edge] <= part.longest
  }
}

// A part's limits are the lengths of its first and last struts.
pub spec fn is_tight(part: Part, lengths: [Length]) -> Bool {
  part.edges.first() is some(first)
    and lengths.get(first) == part.shortest
    and part.edges.last() is some(last)
    and lengths.get(last) == part.longest
}

// Each part may follow the one before. A gap counts as rounding if it's within both a billionth of
// the scale and a hundredth of the tolerance.
pub spec fn are_apart(parts: [Part], lengths: [Length], tolerance: F64, scale: F64) -> Bool {
  margin = min(1e-9 * scale, tolerance / 100.0)
  every at in 1..parts.size {
    may_follow(
      parts[at - 1].shortest,
      parts[at - 1].longest,
      parts[at].shortest,
      lengths,
      tolerance,
      margin,
    )
  }
}

// After a part with these limits, another only starts at `next` if the run from there wouldn't fit.
// And that only splits a run that's wider than the tolerance.
spec fn may_follow(
  shortest: F64,
  longest: F64,
  next: F64,
  lengths: [Length],
  tolerance: F64,
  margin: F64,
) -> Bool {
  longest <= next
    and (any high in lengths {
      is_run(lengths, next, high, margin) and high - shortest > tolerance
    })
    and if next - longest <= margin {
      any low in lengths {
        is_run(lengths, low, next, margin) and next - low > tolerance
      }
    }
}

// From `low` up to `high`, each length is within the margin of a longer one.
spec fn is_run(lengths: [Length], low: F64, high: F64, margin: F64) -> Bool {
  every length in lengths {
    if low <= length < high {
      any longer in lengths { length < longer and longer - length <= margin }
    }
  }
}
