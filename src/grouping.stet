// Groups values that are near enough to be made alike: struts by their lengths, and openings by
// their angles.

import ./margins { grouping_margin }
import ./units { Degrees, Length, Radius, Tolerance }

// Lengths, or openings, that are all made alike. `index` counts the groups from the smallest, so
// for a strut it's the position of its part in the parts list.
pub data Group { index: Size, least: F64, most: F64 }

// The length or the angle to make.
pub fn Group.middle(self) -> F64 { @least + (@most - @least) / 2.0 }

// `members[i]` has the positions of the values in `groups[i]`, from the least to the most.
internal data Grouping { groups: List<Group>, members: List<List<Size>> }

// Rounding moves a corner by a fraction of the radius, and a length changes by as much.
internal fn of_lengths(lengths: [Length], tolerance: Tolerance, radius: Radius) -> Grouping {
  claim is_grouping(result, lengths, tolerance, 1e-9 * radius)

  group_values(lengths, tolerance, grouping_margin * radius)
}

// When rounding moves a hub, a short strut swings the furthest, so the dome's shortest decides how
// far an opening can change. That strut's length is at a radius of 1.
internal fn of_openings(openings: [Degrees], tolerance: Tolerance, shortest: Length) -> Grouping {
  claim is_grouping(result, openings, tolerance, 1e-9 * (1.0 / shortest).to_degrees())

  group_values(openings, tolerance, grouping_margin * (1.0 / shortest).to_degrees())
}

// Values that differ only by rounding stay together, unless no group could hold them all.
// `rounding` is how far apart it can leave equal values, in their own units.
internal fn group_values(values: [F64], tolerance: Tolerance, rounding: F64) -> Grouping {
  proved require every value in values { value.is_finite() }
  claim is_grouping(result, values, tolerance, rounding)

  // A fine tolerance is meant to tell small gaps apart, so less of them is put down to rounding.
  margin = min(rounding, tolerance / 100.0)
  order = List.filled_by(values.size, at => Size(at)).sorted_by(at => values[at])
  sorted = order.map(at => values[at])

  prove every value in values {
    any same in sorted { identical(same, value) }
  }

  var groups = List<Group>(), members = List<List<Size>>(), start: Size = 0
  while start < order.size {
    invariant start <= order.size and groups.size == members.size
    invariant every listed in 0..values.size {
      times_listed(members, listed) == order[..start].count_of(listed)
    }

    invariant every at, group in groups {
      group.index == at and holds(group, members[at], values, tolerance)
    }

    invariant are_apart(groups, values, tolerance, margin)
    invariant if start < order.size and groups.last() is some(latest) {
      may_follow(latest.least, latest.most, sorted[start], values, tolerance, margin)
    }

    decreases order.size - start

    end = end_of_group(sorted, start, tolerance, margin)
    group = Group { index: groups.size, least: sorted[start], most: sorted[end - 1] }
    prove every at in 0..values.size {
      order[..end].count_of(at)
        == order[..start].count_of(at) + order[start..end].count(listed => listed == at)
    }

    prove if end < order.size {
      may_follow(group.least, group.most, sorted[end], values, tolerance, margin)
    } by {
      in_any_order(group.least, group.most, sorted[end], sorted, values, tolerance, margin)
    }

    groups.push(group)
    members.push(order[start..end])
    start = end
  }

  Grouping { groups, members }
}

// A group is measured from its least value, and not from the last one that joined, so that many
// nearly equal values can't stretch it past the tolerance.
fn end_of_group(sorted: [F64], start: Size, tolerance: Tolerance, margin: F64) -> Size {
  proved require start < sorted.size and is_rising(sorted) and sorted[start].is_finite()
  claim start < result <= sorted.size and sorted[result - 1] - sorted[start] <= tolerance
  claim if result < sorted.size {
    may_follow(sorted[start], sorted[result - 1], sorted[result], sorted, tolerance, margin)
  }

  prove sorted[start] - sorted[start] <= tolerance
  var end = start + 1
  while end < sorted.size and sorted[end] - sorted[start] <= tolerance {
    invariant start < end <= sorted.size
    invariant every at in start..end { sorted[at] - sorted[start] <= tolerance }

    end += 1
  }

  if end == sorted.size { return end }

  // If the tolerance ends partway through a run, the whole run is left for the next group.
  var run = end
  while run > start and sorted[run] - sorted[run - 1] <= margin {
    // This is the run that either doesn't fit this group, or is too wide for any.
    invariant start <= run <= end and is_run(sorted, sorted[run], sorted[end], margin)

    proof extend_run(sorted, run, sorted[end], margin)
    run -= 1
  }

  prove sorted[end] - sorted[start] > tolerance
  prove is_run(sorted, sorted[end], sorted[end], margin)
  if sorted[end] - sorted[run] > tolerance { end } else { run }
}

spec fn is_rising(values: [F64]) -> Bool {
  every at in 0..values.size {
    every before in 0..=at { values[before] <= values[at] }
  }
}

proof fn extend_run(sorted: [F64], at: Size, high: F64, margin: F64) {
  require is_rising(sorted), 0 < at < sorted.size, sorted[at] - sorted[at - 1] <= margin
  require is_run(sorted, sorted[at], high, margin)
  claim is_run(sorted, sorted[at - 1], high, margin)
}

// Runs don't depend on the order of the values.
proof fn in_any_order(
  least: F64,
  most: F64,
  next: F64,
  sorted: [F64],
  values: [F64],
  tolerance: F64,
  margin: F64,
) {
  require every value in sorted {
    any same in values { identical(same, value) }
  }

  require every value in values {
    any same in sorted { identical(same, value) }
  }

  require may_follow(least, most, next, sorted, tolerance, margin)
  claim may_follow(least, most, next, values, tolerance, margin)

  prove every high in sorted {
    if is_run(sorted, next, high, margin) { is_run(values, next, high, margin) }
  }

  prove every low in sorted {
    if is_run(sorted, low, next, margin) { is_run(values, low, next, margin) }
  }
}

// Each value is in exactly one group, and the groups go from least to most. A gap counts as
// rounding if it's within both `rounding` and a hundredth of the tolerance.
spec fn is_grouping(found: Grouping, values: [F64], tolerance: F64, rounding: F64) -> Bool {
  found.groups.size == found.members.size
    and (every at in 0..values.size { times_listed(found.members, at) == 1 })
    and (every at, group in found.groups {
      group.index == at and holds(group, found.members[at], values, tolerance)
    })
    and are_apart(found.groups, values, tolerance, min(rounding, tolerance / 100.0))
}

spec fn times_listed(members: [List<Size>], at: Int) -> Int {
  members.sum(own => own.count(listed => listed == at))
}

// The group reaches from its first member's value to its last one's, which is within the tolerance,
// and the others lie between.
spec fn holds(group: Group, members: [Size], values: [F64], tolerance: F64) -> Bool {
  members.first() is some(first)
    and members.last() is some(last)
    and (every at in members { at < values.size and group.least <= values[at] <= group.most })
    and values.get(first) is some(least)
    and values.get(last) is some(most)
    and least == group.least
    and most == group.most
    and group.most - group.least <= tolerance
}

spec fn are_apart(groups: [Group], values: [F64], tolerance: F64, margin: F64) -> Bool {
  every at in 1..groups.size {
    before = groups[at - 1]
    may_follow(before.least, before.most, groups[at].least, values, tolerance, margin)
  }
}

// After a group with these limits, another only starts at `next` if the run from there wouldn't
// fit. And that only splits a run that's wider than the tolerance.
internal spec fn may_follow(
  least: F64,
  most: F64,
  next: F64,
  values: [F64],
  tolerance: F64,
  margin: F64,
) -> Bool {
  most <= next
    and (any high in values {
      is_run(values, next, high, margin) and high - least > tolerance
    })
    and if next - most <= margin {
      any low in values { is_run(values, low, next, margin) and next - low > tolerance }
    }
}

// From `low` up to `high`, each value is within the margin of a greater one.
spec fn is_run(values: [F64], low: F64, high: F64, margin: F64) -> Bool {
  every value in values {
    if low <= value < high {
      any greater in values { value < greater and greater - value <= margin }
    }
  }
}
