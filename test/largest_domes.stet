// Cuts domes from solids of about a million edges, and makes all of their lists.

import polyhedra { Dome, HubRadius, HubsMeet }
import ./common { WrongAnswer, sizes }

fn cut(text: Str, rows: Int, row_count: Int) -> Dome {
  solid = polyhedra.build(polyhedra.parse(text)).relax(:sphere)
  if solid.row_count() != row_count { fail WrongAnswer { text, problem: "rows" } }
  solid.dome(rows)
}

// Returns the sizes of the kinds of hubs, and of panels.
fn list_all(text: Str, dome: Dome, tolerance: polyhedra.Tolerance) -> (List<Int>, List<Int>) {
  start = Clock.monotonic()
  hubs = sizes(dome.hub_kinds(2500.0, tolerance))
  panels = sizes(dome.panel_kinds(2500.0, tolerance))
  struts = dome.parts(2500.0, tolerance).sum(part => part.edges.size)
  if (hubs.sum(), struts, panels.sum()) != (dome.hubs.size, dome.bends().size, dome.panels.size) {
    fail WrongAnswer { text, problem: "lists" }
  }

  Console.print(
    "{text}: {dome.height(2500.0).to_fixed(1)} high, with {hubs.size} kinds of hubs and {panels.size} of panels, in {Clock.monotonic() - start}"
  )
  (hubs, panels)
}

// Hubs of radius 40 take 80.0 off every strut of a dome this large.
fn allow_for_hubs(text: Str, dome: Dome) {
  start = Clock.monotonic()
  cuts = dome.parts(100_000.0, 0.5, hub_radius: 40.0)
  before = dome.strut_lengths(100_000.0)
  after = dome.strut_lengths(100_000.0, hub_radius: 40.0)
  if cuts.sum(part => part.edges.size) != dome.struts.size {
    fail WrongAnswer { text, problem: "parts with hubs" }
  }

  for part in cuts {
    for strut in part.edges {
      if (before[strut] - after[strut]).to_fixed(1) != "80.0"
          or not (part.shortest <= after[strut] <= part.longest) {
        fail WrongAnswer { text, problem: "strut {strut} with hubs" }
      }
    }
  }

  Console.print("{text}: {cuts.size} parts with hubs, in {Clock.monotonic() - start}")
}

// At a radius of a million, expects all the struts' lengths or else the two hubs that meet.
fn expect_with_hubs(text: Str, dome: Dome, hub_radius: HubRadius, expected: Str) {
  start = Clock.monotonic()
  answer = ("{dome.strut_lengths(1e6, hub_radius).size} struts") catch HubsMeet(refusal) {
    "hubs {refusal.hub} and {refusal.other}"
  }

  if answer != expected { fail WrongAnswer { text, problem: answer } }
  Console.print("{text}: {answer} at a hub radius of {hub_radius}, in {Clock.monotonic() - start}")
}

fn main() {
  half = cut("u182I", 273, row_count: 546)
  if (half.hubs.size, half.struts.size, half.panels.size, half.rim.size)
      != (166_076, 497_315, 331_240, 910) {
    fail WrongAnswer { text: "u182I", problem: "counts" }
  }

  _ = list_all("u182I", half.level(), 0.5)
  allow_for_hubs("u182I", half)

  // With no tolerance, there are about as many kinds as there can be.
  most = cut("u182I", 545, row_count: 546).level()
  _ = list_all("nearly all of u182I", most, 0.0)
  allow_for_hubs("nearly all of u182I", most)

  cone = cut("Y500000", 1, row_count: 2).level()
  if list_all("Y500000", cone, 0.5) != ([500_000, 1], [500_000])
      or cone.hub_kinds(2500.0, 0.5)[1].struts.size != 500_000 {
    fail WrongAnswer { text: "Y500000", problem: "kinds" }
  }

  expect_with_hubs("Y500000", cone, 1.0, "1000000 struts")

  // These hubs nearly fill the struts, so each has as many near it as it can.
  expect_with_hubs("nearly all of u182I", most, 2400.0, "{most.struts.size} struts")

  // All of these struts are long, but the hubs are crowded into rings.
  expect_with_hubs("jY250000", cut("jY250000", 1, row_count: 2), 100_000.0, "hubs 0 and 1")

  // This has one panel with a third of a million sides.
  _ = list_all("P333333", cut("P333333", 2, row_count: 3).level(), 0.0)
}
