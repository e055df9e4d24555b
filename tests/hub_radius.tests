// Allows for the hubs of well-known domes, as a program that imports the package would.

import polyhedra { Dome, HubRadius, HubsMeet, NothingLeft, PartTooWide, Radius, Tolerance }
import /src/checks { is_near }
import /src/samples { ball, flat, rough }
import /src/summaries { bend_pair, cut_list, stance }

test "each end of a strut loses the hub radius over the cosine of its bend" {
  box = ball("C").dome(2)
  expect box.strut_lengths(2500.0).map(length => length.to_fixed(1)) == List.filled(12, "2886.8")
  expect box.strut_lengths(2500.0, hub_radius: 100.0).map(length => length.to_fixed(1))
    == List.filled(12, "2641.8")
}

test "a strut whose bends differ loses more at one end" {
  dome = flat("oC").dome(2)
  (before, after) = (dome.strut_lengths(1000.0), dome.strut_lengths(1000.0, hub_radius: 30.0))
  for strut in dome.parts(1000.0, 0.5)[0].edges {
    expect is_near(before[strut] - after[strut], 30.76 + 32.47, 0.01)
  }
}

test "hubs that leave nothing of a strut are refused, with the lowest-numbered such strut" {
  dome = ball("u3I").dome(5)
  first = dome.parts(2500.0, 0.5)[0].edges.min() else panic("a part has struts")
  expect dome.strut_lengths(2500.0, hub_radius: 429.0).all(length => length > 0.0)
  expect dome.strut_lengths(2500.0, hub_radius: 430.0) fails NothingLeft { strut }
    and strut == first
  expect dome.strut_lengths(2500.0, hub_radius: each(2500.0, F64.max_value())) fails NothingLeft {
    strut: 0,
  }
}

test "hubs that just touch leave nothing, however the lengths are rounded" {
  dome = ball("O").dome(1)
  radius = Radius(each(1e-100, 1.0, 700.0, 2500.0, 1e100))
  expect dome.strut_lengths(radius, HubRadius(radius / 2.0)) fails NothingLeft { strut: 0 }
  expect dome.strut_lengths(radius, HubRadius(radius * 0.499_999_999_99)).size == 8
}

test "a hub radius is finite and not negative" {
  expect HubRadius.of(each(-1e-9, F64.infinity(), 0.0 / 0.0)) is none
}

expect "{NothingLeft { strut: 7 }}" == "the hubs would leave nothing of strut 7"

test "a parts list allows for the hubs" {
  dome = ball("u3I").dome(5)
  expect cut_list(dome.parts(2500.0, 0.5, hub_radius: 40.0))
    == "30 of 790.3, 55 of 927.2, 80 of 949.3"
  expect cut_list(dome.parts(2500.0, 0.5, hub_radius: 0.0))
    == "30 of 871.5, 55 of 1008.9, 80 of 1031.0"
  expect cut_list(flat("oC").dome(2).parts(1000.0, 0.5, hub_radius: 30.0))
    == "12 of 577.5, 16 of 763.5"
  expect cut_list(ball("C").dome(2).parts(2500.0, 0.5, hub_radius: 100.0)) == "12 of 2641.8"
}

test "a leveled dome's struts are shortened as it stands, and its height and kinds aren't" {
  dome = ball("u3I").dome(5).level()
  expect cut_list(dome.parts(2500.0, 0.5, hub_radius: 40.0))
    == "30 of 790.3, 15 of 926.4, 40 of 927.2, 10 of 938.4, 60 of 949.1, 10 of 960.7"
  expect stance(dome) == "2942.4 high, 0.0 out of level"

  common = dome.panel_kinds(2500.0, 0.5)[0]
  expect common.lengths().map(length => length.to_fixed(1)) == ["1008.9", "1030.9", "1030.9"]

  cuts = dome.parts(2500.0, 0.5, hub_radius: 40.0)
  expect common.struts.map(strut => cuts[strut.index].length().to_fixed(1))
    == ["927.2", "949.1", "949.1"]
}

test "a parts list is refused as the struts' own lengths are" {
  dome = ball("u3I").dome(5)
  first = dome.parts(2500.0, 0.5)[0].edges.min() else panic("a part has struts")
  expect cut_list(dome.parts(2500.0, 0.5, hub_radius: 429.0))
    == "30 of 0.2, 55 of 132.9, 80 of 154.2"
  expect dome.parts(2500.0, 0.5, hub_radius: 430.0) fails NothingLeft { strut } and strut == first
}

test "a part that the hubs would spread past the tolerance is refused" {
  dome = rough("tY8").dome(2)
  lengths = dome.strut_lengths(2500.0, hub_radius: 40.0)
  spreads = dome.parts(2500.0, 0.5).map(part => {
    own = part.edges.map(strut => lengths[strut]).sorted_by(length => length)
    own[own.size - 1] - own[0]
  })

  expect spreads.any(spread => spread.to_fixed(1) == "14.0")
  expect dome.parts(2500.0, 0.5, hub_radius: 40.0) fails PartTooWide { part, spread, .. }
    and spreads.find_where(other => other > 0.5) == part
    and spread == spreads[part]
}

expect "{PartTooWide { part: 2, spread: 0.75, tolerance: 0.5 }}"
  == "the hubs would leave the struts of part 2 up to 0.75 apart, and the tolerance is 0.5"

// What's said of the parts list, and of the struts' own lengths.
fn answers(dome: Dome, hub_radius: HubRadius, tolerance: Tolerance = 0.5) -> (Text, Text) {
  (
    ("{dome.parts(2500.0, tolerance, hub_radius).size} parts") catch e { "{e}" },
    ("{dome.strut_lengths(2500.0, hub_radius).size} lengths") catch e { "{e}" },
  )
}

test "hubs that meet are refused, though no strut joins them" {
  dome = ball("oeI").dome(6).level()
  words = "hubs 0 and 51 would meet, as their centers are within twice the hub radius"
  expect answers(dome, HubRadius(each(3.02, 40.0))) == (words, words)

  // With no tolerance, a part would be too wide as well.
  expect answers(dome, 40.0, tolerance: 0.0) == (words, words)
}

test "hubs that are clear of each other aren't refused, and a strut with nothing left comes first" {
  cut = ball("oeI").dome(6)
  lengths = "{cut.struts.size} lengths"
  expect answers(cut, 40.0) == ("6 parts", lengths)
  expect answers(cut.level(), HubRadius(each(0.0, 3.01))) == ("10 parts", lengths)

  words = "the hubs would leave nothing of strut 0"
  expect answers(cut.level(), 138.0) == (words, words)
}

test "hubs can meet without leveling" {
  dome = ball("jY50").dome(1)
  expect cut_list(dome.parts(2500.0, 0.5)) == "100 of 865.5, 50 of 2949.6"
  expect ((dome.hubs[1].place - dome.hubs[0].place).length() * 2500.0).to_fixed(1) == "299.1"
  expect cut_list(dome.parts(2500.0, 0.5, hub_radius: 140.0)) == "100 of 581.2, 50 of 2602.9"
  expect dome.parts(2500.0, 0.5, hub_radius: 150.0) fails HubsMeet { hub: 0, other: 1 }
  expect dome.strut_lengths(2500.0, hub_radius: 150.0) fails HubsMeet { hub: 0, other: 1 }
}

test "equal struts with different bends are only one part if the tolerance covers their spread" {
  dome = rough("u3T").dome(1)
  expect cut_list(dome.parts(2500.0, 0.5)) == "6 of 1360.8"

  lengths = dome.strut_lengths(2500.0, hub_radius: 40.0)
  struts = List.filled_by(lengths.size, at => {
    "{lengths[at].to_fixed(1)}, bent {bend_pair(dome.bends()[at])}"
  })

  expect struts.sorted()
    == List<Text>.filled(3, "1247.3, bent -25.24 54.74")
      + List<Text>.filled(3, "1272.4, bent 25.24 25.24")
  expect dome.parts(2500.0, 25.0, hub_radius: 40.0) fails PartTooWide { part: 0, spread, .. }
    and spread.to_fixed(2) == "25.06"
  expect cut_list(dome.parts(2500.0, 26.0, hub_radius: 40.0)) == "6 of 1259.9"
}
