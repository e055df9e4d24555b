// The kinds of hubs and panels of well-known domes, as a program that imports the package sees
// them.

import polyhedra { Dome, Kind }
import /src/checks { is_near }
import /src/samples { ball, flat, rough }
import /test/common { sizes }

// Names the parts A, B and C, from the shortest.
fn letters(kind: Kind) -> List<Text> { kind.struts.map(part => "{Char(u8('A' + part.index))}") }

fn lengths(kind: Kind) -> List<Text> { kind.lengths().map(length => length.to_fixed(1)) }

// Puts the kind's openings between its struts, which `names` gives as `letters` or as `lengths`.
fn reading(kind: Kind, names: fn(Kind) -> List<Text>) -> Text {
  var words = List<Text>()
  for at, name in names(kind) {
    words.push(name)
    if kind.angles().get(at) is some(angle) { words.push("{angle.to_fixed(2)}°") }
  }

  words.join(", ")
}

test "a five-ninths dome has six kinds of hubs and two of panels, and more once it's level" {
  dome = ball("u3I").dome(5)
  hubs = dome.hub_kinds(2500.0, 0.5)
  expect sizes(hubs) == [30, 10, 6, 5, 5, 5]
  expect hubs.map(kind => kind.is_rim_hub()) == [false, false, false, true, true, true]

  panels = dome.panel_kinds(2500.0, 0.5)
  expect sizes(panels) == [75, 30]
  expect panels.map(kind => letters(kind).join("")) == ["BCC", "AAB"]
  expect lengths(panels[1]) == ["871.5", "871.5", "1008.9"]

  expect sizes(dome.level().hub_kinds(2500.0, 0.5)) == [20, 6, 5, 5, 5, 5, 5, 5, 5]
  expect sizes(dome.level().panel_kinds(2500.0, 0.5)) == [45, 30, 5, 5, 5, 5, 5, 5]
}

test "rim hubs that are mirror images are of different kinds" {
  dome = ball("u2I").dome(3)
  hubs = each(dome, dome.level()).hub_kinds(2500.0, 0.5)
  expect hubs.map(kind => (kind.members.size, kind.struts.size, kind.is_rim_hub()))
    == [(10, 6, false), (6, 5, false), (5, 4, true), (5, 4, true)]
  expect hubs[2..].map(kind => reading(kind, letters)).sorted()
    == ["B, 55.57°, A, 55.57°, B, 60.00°, B", "B, 60.00°, B, 55.57°, A, 55.57°, B"]
}

test "hubs with equal struts differ by their openings, until the tolerance covers those" {
  dome = flat("tI").dome(3)
  expect dome.panel_kinds(1000.0, 0.5).map(kind => (kind.members.size, kind.struts.size))
    == [(10, 6), (6, 5)]

  hubs = dome.hub_kinds(1000.0, 0.5)
  expect sizes(hubs) == [20, 10, 5, 5]
  expect hubs[2..].map(kind => reading(kind, letters)).sorted()
    == ["A, 108.00°, A, 120.00°, A", "A, 120.00°, A, 108.00°, A"]
  expect sizes(dome.hub_kinds(1000.0, 0.5, angle_tolerance: 15.0)) == [20, 10, 10]
}

test "an angle tolerance that falls exactly on a gap doesn't split identical pieces" {
  football = flat("tI").dome(3)
  expect sizes(football.panel_kinds(2500.0, 0.5, angle_tolerance: 12.0)) == [10, 6]

  hubs = sizes(football.hub_kinds(2500.0, 0.5, angle_tolerance: 12.0))
  expect hubs == [20, 10, 5, 5] or hubs == [20, 10, 10]

  dome = flat("aC").dome(2)
  expect sizes(dome.panel_kinds(2500.0, 0.5, angle_tolerance: 30.0)) == [5, 4]
  expect sizes(dome.hub_kinds(2500.0, 0.5, angle_tolerance: 30.0)) == [4, 4, 4]
}

test "kites are of one kind, whichever corner each starts from" {
  expect sizes(flat("oC").dome(2).panel_kinds(1000.0, 0.5)) == [12]
}

test "a box's rim hubs have the same struts as its others, but aren't of their kind" {
  hubs = ball("C").dome(2).hub_kinds(2500.0, 0.5)
  expect sizes(hubs) == [4, 4] and hubs.count(kind => kind.is_rim_hub()) == 1
}

// The bends of a hub's struts at that hub, from the least to the most.
fn bends_at(dome: Dome, hub: Size) -> List<F64> {
  bends = dome.bends()
  dome.hubs[hub].struts
    .map(strut => if dome.struts[strut].from == hub { bends[strut].from } else { bends[strut].to })
    .sorted_by(bend => bend)
}

test "kinds ignore bends" {
  dome = rough("u3T").dome(3)
  hubs = dome.hub_kinds(2500.0, 0.5)
  expect sizes(hubs) == [9, 6, 3, 1]
  expect hubs[0].members.has(10) and hubs[0].members.has(16)

  bent = bends_at(dome, 10).map(bend => bend.to_fixed(2))
  expect bent[0] == "-25.24" and bent[bent.size - 1] == "58.52"
  expect bends_at(dome, 16).all(bend => is_near(bend, 0.0))
}

test "a corner that leveling turns inward opens by more than 180°" {
  dome = flat("tI").dome(4).level()
  panels = dome.panel_kinds(2500.0, 0.5)
  expect sizes(panels) == [10, 6, 5, 5] and panels[3].members.has(15)
  expect reading(panels[3], lengths)
    == "803.2, 202.39°, 803.2, 72.16°, 1221.4, 102.91°, 1030.1, 102.91°, 1221.4, 72.16°"

  hubs =
    dome.hub_kinds(2500.0, 0.5).filter(kind => reading(kind, lengths) == "803.2, 202.39°, 803.2")
  expect sizes(hubs) == [5] and hubs[0].members.has(40)
}

test "a star's corners turn outward and inward by turns" {
  expect ball("akO").dome(1).panel_kinds(2500.0, 0.5).map(kind => reading(kind, lengths))
    == [List.filled(4, "1333.2, 75.12°, 1333.2, 220.69°").join(", ")]
}

test "a corner that's straight as seen from the center doesn't turn inward" {
  dome = ball(each("akT", "rakT")).dome(1)
  expect dome.panel_kinds(2500.0, 0.5)[0].angles().map(angle => angle.to_fixed(2))
    == ["81.58", "135.00", "81.58", "135.00", "81.58", "135.00"]
  expect sizes(dome.hub_kinds(2500.0, 0.5)) == [3, 3]
}
