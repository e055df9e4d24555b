// Domes with well-known figures, as a program that imports the package sees them.

import polyhedra { BrokenRim, Dome, RowsOutOfRange }
import /src/samples { ball, flat }

// Hubs, struts, panels and rim hubs.
fn counts(dome: Dome) -> (Int, Int, Int, Int) {
  (dome.hubs.size, dome.struts.size, dome.panels.size, dome.rim.size)
}

test "a dome has the hubs, struts and panels of its rows" {
  expect counts(ball("u3I").dome(5)) == (61, 165, 105, 15)
  expect counts(ball("u3I").dome(4)) == (46, 120, 75, 15)
  expect counts(ball("u2I").dome(3)) == (26, 65, 40, 10)
  expect counts(flat("tI").dome(3)) == (40, 55, 16, 20)
  expect counts(flat("oC").dome(2)) == (17, 28, 12, 8)
  expect counts(ball("C").dome(1)) == (4, 4, 1, 4)
  expect counts(ball("C").dome(2)) == (8, 12, 5, 4)
  expect counts(ball("gaT").dome(2)) == (28, 39, 12, 18)
}

test "a dome's panels can be traced to the seed" {
  solid = ball("u3I")
  families = solid.dome(5).panels.group_by(panel => solid.ancestry(panel.face)[0])
  expect families.keys().all(ancestor => ancestor is :face(_))
  expect families.values().map(panels => panels.size).sorted()
    == [4, 4, 4, 4, 4, 8, 8, 8, 8, 8, 9, 9, 9, 9, 9]
}

test "a cut that takes no rows or leaves none is refused, with how many there are" {
  rows = each(0, 3, 4, -1, Int.min_value(), Int.max_value())
  _ = ball("C").dome(rows) catch RowsOutOfRange(refusal) {
    expect refusal == RowsOutOfRange { rows, row_count: 3 }
    return
  }

  panic("it should have been refused")
}

test "a cut that would leave four holes is refused for its rim" {
  expect ball("cO").dome(2) fails BrokenRim { rows: 2 }
}

expect "{RowsOutOfRange { rows: 4, row_count: 3 }}"
  == "a dome has to take some of the solid's 3 rows and leave some, so it can't have 4"

expect "{BrokenRim { rows: 2 }}"
  == "the rim below row 2 isn't a single loop that passes each hub once"
