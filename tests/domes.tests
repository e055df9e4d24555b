// Domes with well-known figures, as a program that imports the package sees them.

import polyhedra {
  Bends, BrokenRim, Dome, HubRadius, HubsMeet, Kind, NothingLeft, PartTooWide, Radius,
  RowsOutOfRange, Tolerance,
}
import /src/checks { is_near }
import /src/samples { ball, flat, rough }
import /src/summaries { cut_list }
import /test/common { sizes }

// Hubs, struts, panels and rim hubs.
fn counts(dome: Dome) -> (Int, Int, Int, Int) {
  (dome.hubs.size, dome.struts.size, dome.panels.size, dome.rim.size)
}

test "a dome has the hubs, struts and panels of its rows" {
  expect counts(ball("u3I").dome(5)) == (61, 165, 105, 15)
  expect counts(ball("u3I").dome(4)) == (46, 120, 75, 15)
  expect counts(ball("u2I").dome(3)) == (26, 65, 40, 10)
  expect counts(flat("tI").dome(3)) == (40, 55, 16, 20)
  expect counts(flat("oC").dome(2)) == (17, 28, 12, 8)
  expect counts(ball("C").dome(1)) == (4, 4, 1, 4)
  expect counts(ball("C").dome(2)) == (8, 12, 5, 4)
  expect counts(ball("gaT").dome(2)) == (28, 39, 12, 18)
}

test "a dome's panels can be traced to the seed" {
  solid = ball("u3I")
  families = solid.dome(5).panels.group_by(panel => solid.ancestry(panel.face)[0])
  expect families.keys().all(ancestor => ancestor is :face(_))
  expect families.values().map(panels => panels.size).sorted()
    == [4, 4, 4, 4, 4, 8, 8, 8, 8, 8, 9, 9, 9, 9, 9]
}

test "a cut that takes no rows or leaves none is refused, with how many there are" {
  rows = each(0, 3, 4, -1, Int.min_value(), Int.max_value())
  _ = ball("C").dome(rows) catch RowsOutOfRange(refusal) {
    expect refusal == RowsOutOfRange { rows, row_count: 3 }
    return
  }

  panic("it should have been refused")
}

test "a cut that would leave four holes is refused for its rim" {
  expect ball("cO").dome(2) fails BrokenRim { rows: 2 }
}

expect "{RowsOutOfRange { rows: 4, row_count: 3 }}"
  == "a dome has to take some of the solid's 3 rows and leave some, so it can't have 4"

expect "{BrokenRim { rows: 2 }}"
  == "the rim below row 2 isn't a single loop that passes each hub once"

fn stance(dome: Dome, radius: Radius = 2500.0) -> Text {
  "{dome.height(radius).to_fixed(1)} high, {dome.out_of_level(radius).to_fixed(1)} out of level"
}

test "a dome is measured from its lowest rim hub" {
  expect stance(ball("u3I").dome(5)) == "2969.0 high, 39.9 out of level"
  expect stance(ball("u2I").dome(3)) == "2500.0 high, 0.0 out of level"
  expect stance(flat("tI").dome(3), 1000.0) == "1134.2 high, 350.5 out of level"
  expect stance(ball("C").dome(1)) == "0.0 high, 0.0 out of level"
}

test "a dome's parts list has only its own struts" {
  expect cut_list(ball("u3I").dome(5).parts(2500.0, 0.5))
    == "30 of 871.5, 55 of 1008.9, 80 of 1031.0"
  expect cut_list(ball("u2I").dome(3).parts(2500.0, 0.5)) == "30 of 1366.3, 35 of 1545.1"
  expect cut_list(flat("tI").dome(3).parts(1000.0, 0.5)) == "55 of 412.0"
  expect cut_list(flat("oC").dome(2).parts(1000.0, 0.5)) == "12 of 640.8, 16 of 828.4"
}

// The bends at a strut's two ends, with the smaller first.
fn bend_pair(bends: Bends) -> Text {
  [bends.from, bends.to].sorted_by(bend => bend).map(bend => bend.to_fixed(2)).join(" ")
}

// For each part, the different pairs of bends that its struts have.
fn bend_list(dome: Dome) -> List<Text> {
  bends = dome.bends()
  dome.parts(2500.0, 0.5).map(part => {
    Set.of(part.edges.map(strut => bend_pair(bends[strut]))).keys().join(" or ")
  })
}

test "a strut's bends only differ if its hubs aren't equally far out" {
  expect bend_list(ball("u3I").dome(5)) == ["10.04 10.04", "11.64 11.64", "11.90 11.90"]
  expect bend_list(flat("oC").dome(2)) == ["12.76 22.50", "22.50 22.50"]
}

test "leveling a five-ninths dome moves its rim, and changes its struts" {
  dome = ball("u3I").dome(5)
  leveled = dome.level()
  for index, hub in leveled.hubs {
    if dome.rim.has(index) {
      expect (hub.place.z * 2500.0).to_fixed(1) == "-442.4" and is_near(hub.place.length(), 1.0)
    } else {
      expect hub == dome.hubs[index]
    }
  }

  expect stance(leveled) == "2942.4 high, 0.0 out of level"
  expect cut_list(leveled.parts(2500.0, 0.5))
    == "30 of 871.5, 15 of 1008.0, 40 of 1008.9, 10 of 1020.1, 60 of 1030.9, 10 of 1042.5"
}

test "leveling changes no figure of a dome that's level already" {
  dome = each(ball("u2I").dome(3), ball("C").dome(1))
  leveled = dome.level()
  expect counts(leveled) == counts(dome) and stance(leveled) == stance(dome)
  expect cut_list(leveled.parts(2500.0, 0.5)) == cut_list(dome.parts(2500.0, 0.5))
    and bend_list(leveled) == bend_list(dome)
}

test "leveling is refused if a panel would fold over" {
  expect ball("gaT").dome(2).level() fails :panel_folds(_)
}

// Names the parts A, B and C, from the shortest.
fn letters(kind: Kind) -> List<Text> { kind.struts.map(part => "{Char(u8('A' + part.index))}") }

fn lengths(kind: Kind) -> List<Text> { kind.lengths().map(length => length.to_fixed(1)) }

// Puts the kind's openings between its struts, which `names` gives as `letters` or as `lengths`.
fn reading(kind: Kind, names: fn(Kind) -> List<Text>) -> Text {
  var words = List<Text>()
  for at, name in names(kind) {
    words.push(name)
    if kind.angles().get(at) is some(angle) { words.push("{angle.to_fixed(2)}°") }
  }

  words.join(", ")
}

test "a five-ninths dome has six kinds of hubs and two of panels, and more once it's level" {
  dome = ball("u3I").dome(5)
  hubs = dome.hub_kinds(2500.0, 0.5)
  expect sizes(hubs) == [30, 10, 6, 5, 5, 5]
  expect hubs.map(kind => kind.is_rim_hub()) == [false, false, false, true, true, true]

  panels = dome.panel_kinds(2500.0, 0.5)
  expect sizes(panels) == [75, 30]
  expect panels.map(kind => letters(kind).join("")) == ["BCC", "AAB"]
  expect lengths(panels[1]) == ["871.5", "871.5", "1008.9"]

  expect sizes(dome.level().hub_kinds(2500.0, 0.5)) == [20, 6, 5, 5, 5, 5, 5, 5, 5]
  expect sizes(dome.level().panel_kinds(2500.0, 0.5)) == [45, 30, 5, 5, 5, 5, 5, 5]
}

test "rim hubs that are mirror images are of different kinds" {
  dome = ball("u2I").dome(3)
  hubs = each(dome, dome.level()).hub_kinds(2500.0, 0.5)
  expect hubs.map(kind => (kind.members.size, kind.struts.size, kind.is_rim_hub()))
    == [(10, 6, false), (6, 5, false), (5, 4, true), (5, 4, true)]
  expect hubs[2..].map(kind => reading(kind, letters)).sorted()
    == ["B, 55.57°, A, 55.57°, B, 60.00°, B", "B, 60.00°, B, 55.57°, A, 55.57°, B"]
}

test "hubs with equal struts differ by their openings, until the tolerance covers those" {
  dome = flat("tI").dome(3)
  expect dome.panel_kinds(1000.0, 0.5).map(kind => (kind.members.size, kind.struts.size))
    == [(10, 6), (6, 5)]

  hubs = dome.hub_kinds(1000.0, 0.5)
  expect sizes(hubs) == [20, 10, 5, 5]
  expect hubs[2..].map(kind => reading(kind, letters)).sorted()
    == ["A, 108.00°, A, 120.00°, A", "A, 120.00°, A, 108.00°, A"]
  expect sizes(dome.hub_kinds(1000.0, 0.5, angle_tolerance: 15.0)) == [20, 10, 10]
}

test "an angle tolerance that falls exactly on a gap doesn't split identical pieces" {
  football = flat("tI").dome(3)
  expect sizes(football.panel_kinds(2500.0, 0.5, angle_tolerance: 12.0)) == [10, 6]

  hubs = sizes(football.hub_kinds(2500.0, 0.5, angle_tolerance: 12.0))
  expect hubs == [20, 10, 5, 5] or hubs == [20, 10, 10]

  dome = flat("aC").dome(2)
  expect sizes(dome.panel_kinds(2500.0, 0.5, angle_tolerance: 30.0)) == [5, 4]
  expect sizes(dome.hub_kinds(2500.0, 0.5, angle_tolerance: 30.0)) == [4, 4, 4]
}

test "kites are of one kind, whichever corner each starts from" {
  expect sizes(flat("oC").dome(2).panel_kinds(1000.0, 0.5)) == [12]
}

test "a box's rim hubs have the same struts as its others, but aren't of their kind" {
  hubs = ball("C").dome(2).hub_kinds(2500.0, 0.5)
  expect sizes(hubs) == [4, 4] and hubs.count(kind => kind.is_rim_hub()) == 1
}

// The bends of a hub's struts at that hub, from the least to the most.
fn bends_at(dome: Dome, hub: Size) -> List<F64> {
  bends = dome.bends()
  dome.hubs[hub].struts
    .map(strut => if dome.struts[strut].from == hub { bends[strut].from } else { bends[strut].to })
    .sorted_by(bend => bend)
}

test "kinds ignore bends" {
  dome = rough("u3T").dome(3)
  hubs = dome.hub_kinds(2500.0, 0.5)
  expect sizes(hubs) == [9, 6, 3, 1]
  expect hubs[0].members.has(10) and hubs[0].members.has(16)

  bent = bends_at(dome, 10).map(bend => bend.to_fixed(2))
  expect bent[0] == "-25.24" and bent[bent.size - 1] == "58.52"
  expect bends_at(dome, 16).all(bend => is_near(bend, 0.0))
}

test "a corner that leveling turns inward opens by more than 180°" {
  dome = flat("tI").dome(4).level()
  panels = dome.panel_kinds(2500.0, 0.5)
  expect sizes(panels) == [10, 6, 5, 5] and panels[3].members.has(15)
  expect reading(panels[3], lengths)
    == "803.2, 202.39°, 803.2, 72.16°, 1221.4, 102.91°, 1030.1, 102.91°, 1221.4, 72.16°"

  hubs =
    dome.hub_kinds(2500.0, 0.5).filter(kind => reading(kind, lengths) == "803.2, 202.39°, 803.2")
  expect sizes(hubs) == [5] and hubs[0].members.has(40)
}

test "a star's corners turn outward and inward by turns" {
  expect ball("akO").dome(1).panel_kinds(2500.0, 0.5).map(kind => reading(kind, lengths))
    == [List.filled(4, "1333.2, 75.12°, 1333.2, 220.69°").join(", ")]
}

test "a corner that's straight as seen from the center doesn't turn inward" {
  dome = ball(each("akT", "rakT")).dome(1)
  expect dome.panel_kinds(2500.0, 0.5)[0].angles().map(angle => angle.to_fixed(2))
    == ["81.58", "135.00", "81.58", "135.00", "81.58", "135.00"]
  expect sizes(dome.hub_kinds(2500.0, 0.5)) == [3, 3]
}

test "each end of a strut loses the hub radius over the cosine of its bend" {
  box = ball("C").dome(2)
  expect box.strut_lengths(2500.0).map(length => length.to_fixed(1)) == List.filled(12, "2886.8")
  expect box.strut_lengths(2500.0, hub_radius: 100.0).map(length => length.to_fixed(1))
    == List.filled(12, "2641.8")
}

test "a strut whose bends differ loses more at one end" {
  dome = flat("oC").dome(2)
  (before, after) = (dome.strut_lengths(1000.0), dome.strut_lengths(1000.0, hub_radius: 30.0))
  for strut in dome.parts(1000.0, 0.5)[0].edges {
    expect is_near(before[strut] - after[strut], 30.76 + 32.47, 0.01)
  }
}

test "hubs that leave nothing of a strut are refused, with the lowest-numbered such strut" {
  dome = ball("u3I").dome(5)
  first = dome.parts(2500.0, 0.5)[0].edges.min() else panic("a part has struts")
  expect dome.strut_lengths(2500.0, hub_radius: 429.0).all(length => length > 0.0)
  expect dome.strut_lengths(2500.0, hub_radius: 430.0) fails NothingLeft { strut }
    and strut == first
  expect dome.strut_lengths(2500.0, hub_radius: each(2500.0, F64.max_value())) fails NothingLeft {
    strut: 0,
  }
}

test "hubs that just touch leave nothing, however the lengths are rounded" {
  dome = ball("O").dome(1)
  radius = Radius(each(1e-100, 1.0, 700.0, 2500.0, 1e100))
  expect dome.strut_lengths(radius, HubRadius(radius / 2.0)) fails NothingLeft { strut: 0 }
  expect dome.strut_lengths(radius, HubRadius(radius * 0.499_999_999_99)).size == 8
}

test "a hub radius is finite and not negative" {
  expect HubRadius.of(each(-1e-9, F64.infinity(), 0.0 / 0.0)) is none
}

expect "{NothingLeft { strut: 7 }}" == "the hubs would leave nothing of strut 7"

test "a parts list allows for the hubs" {
  dome = ball("u3I").dome(5)
  expect cut_list(dome.parts(2500.0, 0.5, hub_radius: 40.0))
    == "30 of 790.3, 55 of 927.2, 80 of 949.3"
  expect cut_list(dome.parts(2500.0, 0.5, hub_radius: 0.0))
    == "30 of 871.5, 55 of 1008.9, 80 of 1031.0"
  expect cut_list(flat("oC").dome(2).parts(1000.0, 0.5, hub_radius: 30.0))
    == "12 of 577.5, 16 of 763.5"
  expect cut_list(ball("C").dome(2).parts(2500.0, 0.5, hub_radius: 100.0)) == "12 of 2641.8"
}

test "a leveled dome's struts are shortened as it stands, and its height and kinds aren't" {
  dome = ball("u3I").dome(5).level()
  expect cut_list(dome.parts(2500.0, 0.5, hub_radius: 40.0))
    == "30 of 790.3, 15 of 926.4, 40 of 927.2, 10 of 938.4, 60 of 949.1, 10 of 960.7"
  expect stance(dome) == "2942.4 high, 0.0 out of level"

  common = dome.panel_kinds(2500.0, 0.5)[0]
  expect common.lengths().map(length => length.to_fixed(1)) == ["1008.9", "1030.9", "1030.9"]

  cuts = dome.parts(2500.0, 0.5, hub_radius: 40.0)
  expect common.struts.map(strut => cuts[strut.index].length().to_fixed(1))
    == ["927.2", "949.1", "949.1"]
}

test "a parts list is refused as the struts' own lengths are" {
  dome = ball("u3I").dome(5)
  first = dome.parts(2500.0, 0.5)[0].edges.min() else panic("a part has struts")
  expect cut_list(dome.parts(2500.0, 0.5, hub_radius: 429.0))
    == "30 of 0.2, 55 of 132.9, 80 of 154.2"
  expect dome.parts(2500.0, 0.5, hub_radius: 430.0) fails NothingLeft { strut } and strut == first
}

test "a part that the hubs would spread past the tolerance is refused" {
  dome = rough("tY8").dome(2)
  lengths = dome.strut_lengths(2500.0, hub_radius: 40.0)
  spreads = dome.parts(2500.0, 0.5).map(part => {
    own = part.edges.map(strut => lengths[strut]).sorted_by(length => length)
    own[own.size - 1] - own[0]
  })

  expect spreads.any(spread => spread.to_fixed(1) == "14.0")
  expect dome.parts(2500.0, 0.5, hub_radius: 40.0) fails PartTooWide { part, spread, .. }
    and spreads.find_where(other => other > 0.5) == part
    and spread == spreads[part]
}

expect "{PartTooWide { part: 2, spread: 0.75, tolerance: 0.5 }}"
  == "the hubs would leave the struts of part 2 up to 0.75 apart, and the tolerance is 0.5"

// What's said of the parts list, and of the struts' own lengths.
fn answers(dome: Dome, hub_radius: HubRadius, tolerance: Tolerance = 0.5) -> (Text, Text) {
  (
    ("{dome.parts(2500.0, tolerance, hub_radius).size} parts") catch e { "{e}" },
    ("{dome.strut_lengths(2500.0, hub_radius).size} lengths") catch e { "{e}" },
  )
}

test "hubs that meet are refused, though no strut joins them" {
  dome = ball("oeI").dome(6).level()
  words = "hubs 0 and 51 would meet, as their centers are within twice the hub radius"
  expect answers(dome, HubRadius(each(3.02, 40.0))) == (words, words)

  // With no tolerance, a part would be too wide as well.
  expect answers(dome, 40.0, tolerance: 0.0) == (words, words)
}

test "hubs that are clear of each other aren't refused, and a strut with nothing left comes first" {
  cut = ball("oeI").dome(6)
  lengths = "{cut.struts.size} lengths"
  expect answers(cut, 40.0) == ("6 parts", lengths)
  expect answers(cut.level(), HubRadius(each(0.0, 3.01))) == ("10 parts", lengths)

  words = "the hubs would leave nothing of strut 0"
  expect answers(cut.level(), 138.0) == (words, words)
}

test "hubs can meet without leveling" {
  dome = ball("jY50").dome(1)
  expect cut_list(dome.parts(2500.0, 0.5)) == "100 of 865.5, 50 of 2949.6"
  expect ((dome.hubs[1].place - dome.hubs[0].place).length() * 2500.0).to_fixed(1) == "299.1"
  expect cut_list(dome.parts(2500.0, 0.5, hub_radius: 140.0)) == "100 of 581.2, 50 of 2602.9"
  expect dome.parts(2500.0, 0.5, hub_radius: 150.0) fails HubsMeet { hub: 0, other: 1 }
  expect dome.strut_lengths(2500.0, hub_radius: 150.0) fails HubsMeet { hub: 0, other: 1 }
}

test "equal struts with different bends are only one part if the tolerance covers their spread" {
  dome = rough("u3T").dome(1)
  expect cut_list(dome.parts(2500.0, 0.5)) == "6 of 1360.8"

  lengths = dome.strut_lengths(2500.0, hub_radius: 40.0)
  struts = List.filled_by(lengths.size, at => {
    "{lengths[at].to_fixed(1)}, bent {bend_pair(dome.bends()[at])}"
  })

  expect struts.sorted()
    == List<Text>.filled(3, "1247.3, bent -25.24 54.74")
      + List<Text>.filled(3, "1272.4, bent 25.24 25.24")
  expect dome.parts(2500.0, 25.0, hub_radius: 40.0) fails PartTooWide { part: 0, spread, .. }
    and spread.to_fixed(2) == "25.06"
  expect cut_list(dome.parts(2500.0, 26.0, hub_radius: 40.0)) == "6 of 1259.9"
}

test "a dome is cut from the shape that its solid was last given" {
  solid = flat("oC").relax(:sphere)
  round = solid.dome(2)
  expect round.height(2500.0).to_fixed(1) == "2500.0"
  expect cut_list(round.parts(2500.0, 0.5, hub_radius: 40.0)) == "12 of 1430.6, 16 of 1826.8"

  flattened = solid.relax(:flat_faces).dome(2)
  expect flattened.height(2500.0).to_fixed(1) == "2706.0"
  expect cut_list(flattened.parts(2500.0, 0.5, hub_radius: 40.0)) == "12 of 1517.6, 16 of 1984.5"
}
