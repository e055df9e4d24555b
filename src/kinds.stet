// Sorts a dome's hubs, or its panels, into kinds that can be made alike.

import ./loops { least_start, starting_at }
import ./parts { Length, Part }
import ./relaxing { Tolerance }

// A hub or a panel as it's measured, counterclockwise from outside. Opening i is the degrees
// between strut i and the next. A rim hub has no opening after its last strut.
internal data Figure { lengths: List<Length>, openings: List<Length> }

// Lengths, or openings, that are all made alike. `index` counts the groups from the smallest, so
// for a strut it's the position of its part in the parts list.
pub data Group { index: Size, least: F64, most: F64 }

// The length or the angle to make.
pub fn Group.middle(self) -> F64 { @least + (@most - @least) / 2.0 }

// Hubs or panels that read the same, counterclockwise from outside. Opening i comes between strut i
// and the next.
pub data Kind { members: List<Size>, struts: List<Group>, openings: List<Group> }

// Whether these are rim hubs, which are read from one rim strut to the other.
pub fn Kind.is_rim_hub(self) -> Bool { @openings.size < @struts.size }

pub fn Kind.lengths(self) -> List<F64> { @struts.map(group => group.middle()) }

pub fn Kind.angles(self) -> List<F64> { @openings.map(group => group.middle()) }

// A figure with each length and opening replaced by the index of its group.
data Reading { struts: List<Size>, openings: List<Size> }

// Kinds with more members come first, and then those with the lowest-numbered member.
internal fn sort(figures: [Figure], strut_parts: [Part], angle_tolerance: Tolerance) -> List<Kind> {
  strut_groups = groups_of(strut_parts)
  opening_groups =
    groups_of(parts.group(figures.flat_map(figure => figure.openings), angle_tolerance))

  var members_by_reading = Map<Reading, List<Size>>()
  for member, figure in figures {
    reading = Reading {
      struts: figure.lengths.map(length => find_group(strut_groups, length)),
      openings: figure.openings.map(opening => find_group(opening_groups, opening)),
    }

    members_by_reading.get_or_insert(reading.from_usual_start(), []).push(member)
  }

  // The map is in order of first members, and the sort is stable.
  var kinds = members_by_reading.map((reading, members) => Kind {
    members,
    struts: reading.struts.map(index => strut_groups[index]),
    openings: reading.openings.map(index => opening_groups[index]),
  })

  kinds.sort_by_int(kind => -kind.members.size)
  kinds
}

fn groups_of(all: [Part]) -> List<Group> {
  List.filled_by(all.size, index => Group {
    index,
    least: all[index].shortest,
    most: all[index].longest,
  })
}

fn find_group(groups: [Group], value: F64) -> Size {
  index = groups.partition_point(group => group.most < value)
  if not (groups[index].least <= value <= groups[index].most) {
    panic("it was left out of its group")
  }

  index
}

// Turns a closed reading so that it comes out the same from whichever strut it was read. Comparing
// the struts on both sides of an opening first makes a triangle read A, A, B and not A, B, A.
fn Reading.from_usual_start(take self) -> Reading {
  size = @struts.size
  if @openings.size < size { return self }
  start =
    least_start(List.filled_by(size, at => (@struts[at], @struts[(at + 1) % size], @openings[at])))
  Reading { struts: starting_at(@struts, start), openings: starting_at(@openings, start) }
}
