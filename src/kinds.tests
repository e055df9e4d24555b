import ./checks { looks_inward }
import ./domes { Dome }
import ./grouping { Grouping, group_values }
import ./samples { ball, domes_of, each_solid, leveled_if_possible }
import ./units { Tolerance }

fn figure(lengths: [F64], openings: [F64]) -> Figure {
  Figure { lengths: lengths.map(it => Length(it)), openings: openings.map(it => Degrees(it)) }
}

fn kinds_of(figures: [Figure], tolerance: Tolerance = 0.0) -> List<Kind> {
  sort(
    figures,
    group_values(figures.flat_map(it => it.lengths), tolerance, 1e-9).groups,
    group_values(figures.flat_map(it => it.openings), tolerance, 1e-9).groups,
  )
}

fn members_of(figures: [Figure]) -> List<List<Size>> { kinds_of(figures).map(kind => kind.members) }

test "a loop matches itself from any start, but not its mirror image" {
  expect members_of([
    figure([3.0, 2.0, 1.0], [20.0, 10.0, 30.0]),
    figure([1.0, 2.0, 3.0], [10.0, 20.0, 30.0]),
    figure([2.0, 3.0, 1.0], [20.0, 30.0, 10.0]),
  ]) == [[1, 2], [0]]
}

test "struts and openings have to match from the same start" {
  expect members_of([
    figure([1.0, 2.0, 3.0], [10.0, 20.0, 30.0]),
    figure([1.0, 2.0, 3.0], [20.0, 30.0, 10.0]),
  ]) == [[0], [1]]
}

test "a rim hub is only read from its first strut, and only matches rim hubs" {
  expect members_of([
    figure([1.0, 1.0, 2.0], [10.0, 10.0, 10.0]),
    figure([1.0, 1.0, 2.0], [10.0, 10.0]),
    figure([1.0, 2.0, 1.0], [10.0, 10.0]),
    figure([1.0, 1.0], [10.0, 10.0]),
    figure([1.0, 2.0, 1.0], [10.0, 10.0]),
  ]) == [[2, 4], [0], [1], [3]]
}

test "what's made is halfway across the whole group, and not just the kind's own members" {
  kinds = kinds_of([figure([1.0, 5.0], [10.0]), figure([2.0, 9.0], [11.0])], tolerance: 1.0)
  expect kinds.map(kind => kind.lengths()) == [[1.5, 5.0], [1.5, 9.0]]
  expect kinds.map(kind => kind.angles()) == [[10.5], [10.5]]
}

// A slow model, from the rules' own words. It takes each opening from a panel's corner, and finds a
// hub's order from the panels around it.
data Corner { hub: Size, panel: Size, arriving: Size, leaving: Size, degrees: Degrees }

fn corners_of(dome: Dome) -> List<Corner> {
  var corners = List<Corner>()
  for index, panel in dome.panels {
    size = panel.hubs.size
    for at, hub in panel.hubs {
      before = (at + size - 1) % size
      back = dome.hubs[panel.hubs[before]].place - dome.hubs[hub].place
      on = dome.hubs[panel.hubs[(at + 1) % size]].place - dome.hubs[hub].place
      (a, b) = (back / back.length(), on / on.length())
      between = 2.0 * (a - b).length().atan2((a + b).length()).to_degrees()
      degrees = Degrees(if looks_inward(dome, panel, at) { 360.0 - between } else { between })
      corners.push(Corner {
        hub,
        panel: index,
        arriving: panel.struts[before],
        leaving: panel.struts[at],
        degrees,
      })
    }
  }

  corners
}

// For each item, the position of the list that has it.
fn labels(lists: [List<Size>]) -> List<Int> {
  var found = List.filled(lists.sum(items => items.size), 0)
  for index, items in lists {
    for item in items { found[item] = index }
  }

  found
}

// A reading is a strut's part, an opening's group, a strut's part, and so on.
fn reads_the_same(a: [Int], b: [Int]) -> Bool {
  if a.size % 2 == 1 { return a == b }
  List.filled_by(a.size / 2, at => a[2 * at..] + a[..2 * at]).any(turned => turned == b)
}

fn expect_kinds(kinds: [Kind], readings: [List<Int>], cuts: [Part], angles: Grouping) {
  var expected = List<List<Size>>()
  for member, reading in readings {
    match expected.find_where(members => reads_the_same(readings[members[0]], reading)) {
      some(at) => expected[at].push(member)
      none => expected.push([member])
    }
  }

  expect kinds.map(kind => kind.members)
    == expected.sorted_by(members => (-members.size, members[0]))
  for kind in kinds {
    var reading = List<Int>()
    for at, strut in kind.struts {
      reading.push(strut.index)
      if kind.openings.get(at) is some(opening) { reading.push(opening.index) }
    }

    expect reads_the_same(reading, readings[kind.members[0]])
    expect kind.lengths() == kind.struts.map(strut => cuts[strut.index].length())
    for at, angle in kind.angles() {
      expect (angle - angles.groups[kind.openings[at].index].middle()).abs() < 1e-9
    }
  }
}

test "the kinds are those of the slow model" {
  (tolerance, angle_tolerance) = each((0.5, 0.1), (123.4, 7.7))
  for cut in domes_of(each_solid()) {
    dome = leveled_if_possible(cut)
    corners = corners_of(dome)
    cuts = dome.parts(2500.0, tolerance)
    rounding = (1e-9 * 2500.0 / cuts[0].shortest).to_degrees()
    angles = group_values(corners.map(corner => corner.degrees), angle_tolerance, rounding)
    (part_of, group_of) = (labels(cuts.map(part => part.edges)), labels(angles.members))

    var panels = List.filled(dome.panels.size, List<Int>())
    for at, corner in corners {
      panels[corner.panel].extend([part_of[corner.arriving], group_of[at]])
    }

    expect_kinds(dome.panel_kinds(2500.0, tolerance, angle_tolerance), panels, cuts, angles)

    var hubs = List<List<Int>>()
    for hub in 0..dome.hubs.size {
      own = List.filled_by(corners.size, at => at).filter(at => corners[at].hub == hub)
      on_rim = own.first_where(at => dome.struts[corners[at].leaving].is_on_rim())
      var strut = corners[on_rim else own[0]].leaving, reading = List<Int>()
      for _ in own {
        at = own.first_where(other => corners[other].leaving == strut) else panic("a gap")
        reading.extend([part_of[strut], group_of[at]])
        strut = corners[at].arriving
      }

      if on_rim is not none { reading.push(part_of[strut]) }
      hubs.push(reading)
    }

    hub_kinds = dome.hub_kinds(2500.0, tolerance, angle_tolerance)
    expect_kinds(hub_kinds, hubs, cuts, angles)
    expect hub_kinds.all(kind => kind.members.all(hub => dome.rim.has(hub) == kind.is_rim_hub()))
  }
}

test "by default, kinds are at radius 1, within a millionth and a tenth of a degree" {
  dome = ball("u20I").dome(12)
  expect dome.hub_kinds() == dome.hub_kinds(1.0, 1e-6, 0.1)
  expect dome.panel_kinds() == dome.panel_kinds(1.0, 1e-6, 0.1)
  other = Tolerance(each(0.09, 0.11))
  expect dome.hub_kinds() != dome.hub_kinds(angle_tolerance: other)
  expect dome.panel_kinds() != dome.panel_kinds(angle_tolerance: other)
}
