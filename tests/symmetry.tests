// A solid's symmetry says which of its pieces are identical, without measuring them. Those have to
// be listed together, even at a tolerance that's exactly the gap between two lengths or openings.

import math { tau }
import polyhedra { Part, Point, Radius, Solid, Tolerance }
import vectors { Vec3, vec2 }
import /src/samples { ball, domes_of, flat, leveled_if_possible }

// Gives a solid, and how many times it repeats around the z axis.
fn each_symmetric() -> (Solid, Int) {
  steps = each("", "k", "t", "n", "p", "ga")
  (seed, repeats) = each(("C", 4), ("I", 5), ("P6", 6), ("Y7", 7))
  (if each(true, false) { flat(steps + seed) } else { ball(steps + seed) }, repeats)
}

// For each place, the one that it lands on when the solid is turned by one repeat.
fn twins_of(places: [Point], repeats: Int) -> List<Int> {
  angle = tau / F64(repeats)
  places.map(place => {
    turned = Vec3.of(place.xy().rotate(vec2(angle.cos(), angle.sin())), place.z)
    places.find_where(other => (other - turned).length() < 1e-7) else panic("it isn't symmetric")
  })
}

fn expect_together(groups: [List<Size>], twins: [Int]) {
  for members in groups {
    expect Set.of(members.map(member => Size(twins[member]))) == Set.of(members)
  }
}

// Each span is the least and the most of some equal values. These tolerances reach from the start
// of one span to the middle of a later one.
fn gaps_among(spans: [(F64, F64)]) -> List<Tolerance> {
  var gaps = List<Tolerance>()
  for at, (start, _) in spans.first_items(4) {
    for (least, most) in spans[at + 1..].first_items(2) {
      gaps.push(Tolerance((least + most) / 2.0 - start))
    }
  }

  gaps
}

fn span(part: Part) -> (F64, F64) { (part.shortest, part.longest) }

fn expect_symmetric_parts(solid: Solid, repeats: Int, radius: Radius) {
  corners = solid.mesh.corners
  twins = twins_of(solid.mesh.edges.map(edge => corners[edge.from] + corners[edge.to]), repeats)
  for gap in gaps_among(solid.parts(radius, Tolerance(radius * 1e-6)).map(span)) {
    expect_together(solid.parts(radius, gap).map(part => part.edges), twins)
  }
}

fn expect_symmetric_kinds(solid: Solid, repeats: Int) {
  for cut in domes_of(solid) {
    dome = leveled_if_possible(cut)
    places = dome.hubs.map(hub => hub.place)
    hubs = twins_of(places, repeats)
    struts = twins_of(dome.struts.map(strut => places[strut.from] + places[strut.to]), repeats)
    panels = twins_of(dome.panels.map(panel => total(panel.hubs.map(hub => places[hub]))), repeats)
    for gap in gaps_among(dome.parts(2500.0, 0.001).map(span)) {
      expect_together(dome.parts(2500.0, gap).map(part => part.edges), struts)
    }

    var angles = dome.panel_kinds(2500.0, 0.5, 0.001)
      .flat_map(kind => kind.openings.map(group => (group.least, group.most)))
      .sorted_by(angle => angle.0)
    angles.dedup()
    for gap in gaps_among(angles) {
      expect_together(dome.hub_kinds(2500.0, 0.5, gap).map(kind => kind.members), hubs)
      expect_together(dome.panel_kinds(2500.0, 0.5, gap).map(kind => kind.members), panels)
    }
  }
}

fn total(places: [Point]) -> Point {
  var sum = Point.zero()
  for place in places { sum += place }
  sum
}

test "a solid's identical struts are in one part, at any radius" {
  (solid, repeats) = each_symmetric()
  expect_symmetric_parts(solid, repeats, Radius(each(1e-100, 1.0, 2500.0, 1e100)))
}

test "a dome's identical struts, hubs and panels are listed together" {
  (solid, repeats) = each_symmetric()
  expect_symmetric_kinds(solid, repeats)
}

test "so are those of a flattened, lopsided solid, whose rounding is far larger" {
  solid = flat(each("pY600", "nP600"))
  expect_symmetric_parts(solid, 600, 2500.0)
  expect_symmetric_kinds(solid, 600)
}
