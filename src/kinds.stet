// Sorts a dome's hubs, or its panels, into kinds that can be made alike.

import ./grouping { Group }
import ./loops { least_start, starting_at }
import ./parts { Part }
import ./units { Degrees, Length }

// A hub or a panel as it's measured, counterclockwise from outside. Opening i is the degrees
// between strut i and the next. A rim hub has no opening after its last strut.
internal data Figure { lengths: List<Length>, openings: List<Degrees> }

// Hubs or panels that read the same, counterclockwise from outside. Opening i comes between strut i
// and the next.
pub data Kind { members: List<Size>, struts: List<Group>, openings: List<Group> }

// Whether these are rim hubs, which are read from one rim strut to the other.
pub fn Kind.is_rim_hub(self) -> Bool { @openings.size < @struts.size }

pub fn Kind.lengths(self) -> List<F64> { @struts.map(group => group.middle()) }

pub fn Kind.angles(self) -> List<F64> { @openings.map(group => group.middle()) }

// A figure with each length and opening replaced by the index of its group.
data Reading { struts: List<Size>, openings: List<Size> }

internal spec fn times_listed(kinds: [Kind], member: Int) -> Int {
  kinds.sum(kind => kind.members.count(listed => listed == member))
}

// From some starting strut, each member's lengths and openings lie in the kind's groups.
internal spec fn is_sound(kind: Kind, figures: [Figure]) -> Bool {
  every member in kind.members {
    member < figures.size
      and any start: Size { fits(figures[member], kind.struts, kind.openings, start) }
  }
}

spec fn fits(figure: Figure, struts: [Group], openings: [Group], start: Int) -> Bool {
  (start == 0 or figure.lengths.size == figure.openings.size)
    and lie_in(figure.lengths, struts, start)
    and lie_in(figure.openings, openings, start)
}

spec fn lie_in(values: [F64], groups: [Group], start: Int) -> Bool {
  values.size == groups.size and every at, group in groups {
    values.get(if start + at < values.size { start + at } else { start + at - values.size })
        is some(value)
      and group.least <= value <= group.most
  }
}

// Each of a kind's struts is one of these parts, and each group of openings spans no more than the
// tolerance.
internal spec fn are_within(kinds: [Kind], strut_parts: [Part], angle_tolerance: F64) -> Bool {
  every kind in kinds {
    (every strut in kind.struts {
      strut_parts.get(strut.index) is some(part)
        and strut.least == part.shortest
        and strut.most == part.longest
    }) and (every opening in kind.openings { opening.most - opening.least <= angle_tolerance })
  }
}

// Each of these groups is one of `all`.
spec fn are_among(groups: [Group], all: [Group]) -> Bool {
  every group in groups {
    any other in all { identical(group, other) }
  }
}

// Every length and opening of the figures has to lie in one of the groups. Kinds with more members
// come first, and then those with the lowest-numbered member.
internal fn sort(figures: [Figure], strut_groups: [Group], opening_groups: [Group]) -> List<Kind> {
  claim every member in 0..figures.size { times_listed(result, member) == 1 }
  claim every kind in result { is_sound(kind, figures) }
  claim every kind in result {
    are_among(kind.struts, strut_groups) and are_among(kind.openings, opening_groups)
  }

  readings = figures.map(figure => read_figure(figure, strut_groups, opening_groups))
  var kinds = List<Kind>()
  batches = gather(readings)
  for at, batch in batches {
    invariant every member in 0..figures.size {
      times_listed(kinds, member)
        == batches[..at].sum(done => done.members.count(listed => listed == member))
    }

    kinds.push(Kind {
      members: batch.members,
      struts: look_up(strut_groups, batch.reading.struts),
      openings: look_up(opening_groups, batch.reading.openings),
    })
  }

  kinds
}

data Batch { reading: Reading, members: List<Size> }

// Gathers the positions of equal readings.
fn gather(readings: [Reading]) -> List<Batch> {
  claim every member in 0..readings.size {
    result.sum(batch => batch.members.count(listed => listed == member)) == 1
  }

  claim every batch in result {
    every member in batch.members { member < readings.size and readings[member] == batch.reading }
  }

  var members_by_reading = Map<Reading, List<Size>>()
  for member, reading in readings {
    invariant every other in 0..readings.size {
      members_by_reading.values().sum(members => members.count(listed => listed == other))
        == Int(other < member)
    }

    invariant every key, members in members_by_reading {
      every listed in members { listed < member and readings[listed] == key }
    }

    members_by_reading.get_or_insert(reading, []).push(member)
  }

  // The map is in order of first members, and the sort is stable.
  var batches = members_by_reading.map((reading, members) => Batch { reading, members })
  batches.sort_by_int(batch => -batch.members.size)
  batches
}

fn find_group(groups: [Group], value: F64) -> Size {
  index = groups.partition_point(group => group.most < value)
  if not (groups[index].least <= value <= groups[index].most) {
    panic("it was left out of its group")
  }

  index
}

fn look_up(groups: [Group], indexes: [Size]) -> List<Group> {
  claim identical(result, looked_up(groups, indexes))
  claim are_among(result, groups)

  indexes.map(index => groups[index])
}

// A spec needs a value for every index, so one that's out of range gets a group that holds nothing.
spec fn looked_up(groups: [Group], indexes: [Size]) -> [Group] {
  indexes.map(index => groups.get(index) else Group { index, least: 1.0, most: 0.0 })
}

spec fn describes(
  reading: Reading,
  figure: Figure,
  strut_groups: [Group],
  opening_groups: [Group],
) -> Bool {
  any start: Size {
    fits(
      figure,
      looked_up(strut_groups, reading.struts),
      looked_up(opening_groups, reading.openings),
      start,
    )
  }
}

fn read_figure(figure: Figure, strut_groups: [Group], opening_groups: [Group]) -> Reading {
  claim describes(result, figure, strut_groups, opening_groups)

  struts = figure.lengths.map(length => find_group(strut_groups, length))
  openings = figure.openings.map(opening => find_group(opening_groups, opening))
  start = usual_start(struts, openings)
  Reading { struts: starting_at(struts, start), openings: starting_at(openings, start) }
}

// Returns where to start so that a figure reads the same from whichever strut it was measured.
// Comparing both of an opening's struts first makes a triangle read A, A, B, and not A, B, A.
fn usual_start(struts: [Size], openings: [Size]) -> Size {
  claim result == 0 or struts.size == openings.size

  size = struts.size
  if openings.size != size { return 0 }
  least_start(List.filled_by(size, at => (struts[at], struts[(at + 1) % size], openings[at])))
}
