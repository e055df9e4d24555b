// Cuts domes with well-known figures, as a program that imports the package would.

import polyhedra { BrokenRim, RowsOutOfRange }
import /src/samples { ball, flat }
import /src/summaries { bend_list, counts, cut_list, stance }

test "a dome has the hubs, struts and panels of its rows" {
  expect counts(ball("u3I").dome(5)) == (61, 165, 105, 15)
  expect counts(ball("u3I").dome(4)) == (46, 120, 75, 15)
  expect counts(ball("u2I").dome(3)) == (26, 65, 40, 10)
  expect counts(flat("tI").dome(3)) == (40, 55, 16, 20)
  expect counts(flat("oC").dome(2)) == (17, 28, 12, 8)
  expect counts(ball("C").dome(1)) == (4, 4, 1, 4)
  expect counts(ball("C").dome(2)) == (8, 12, 5, 4)
  expect counts(ball("gaT").dome(2)) == (28, 39, 12, 18)
}

test "a dome's panels can be traced to the seed" {
  solid = ball("u3I")
  families = solid.dome(5).panels.group_by(panel => solid.ancestry(panel.face)[0])
  expect families.keys().all(ancestor => ancestor is :face(_))
  expect families.values().map(panels => panels.size).sorted()
    == [4, 4, 4, 4, 4, 8, 8, 8, 8, 8, 9, 9, 9, 9, 9]
}

test "a cut that takes no rows or leaves none is refused, with how many there are" {
  rows = each(0, 3, 4, -1, Int.min_value(), Int.max_value())
  _ = ball("C").dome(rows) catch RowsOutOfRange(refusal) {
    expect refusal == RowsOutOfRange { rows, row_count: 3 }
    return
  }

  panic("it should have been refused")
}

test "a cut that would leave four holes is refused for its rim" {
  expect ball("cO").dome(2) fails BrokenRim { rows: 2 }
}

expect "{RowsOutOfRange { rows: 4, row_count: 3 }}"
  == "a dome has to take some of the solid's 3 rows and leave some, so it can't have 4"

expect "{BrokenRim { rows: 2 }}"
  == "the rim below row 2 isn't a single loop that passes each hub once"

test "a dome is measured from its lowest rim hub" {
  expect stance(ball("u3I").dome(5)) == "2969.0 high, 39.9 out of level"
  expect stance(ball("u2I").dome(3)) == "2500.0 high, 0.0 out of level"
  expect stance(flat("tI").dome(3), 1000.0) == "1134.2 high, 350.5 out of level"
  expect stance(ball("C").dome(1)) == "0.0 high, 0.0 out of level"
}

test "a dome's parts list has only its own struts" {
  expect cut_list(ball("u3I").dome(5).parts(2500.0, 0.5))
    == "30 of 871.5, 55 of 1008.9, 80 of 1031.0"
  expect cut_list(ball("u2I").dome(3).parts(2500.0, 0.5)) == "30 of 1366.3, 35 of 1545.1"
  expect cut_list(flat("tI").dome(3).parts(1000.0, 0.5)) == "55 of 412.0"
  expect cut_list(flat("oC").dome(2).parts(1000.0, 0.5)) == "12 of 640.8, 16 of 828.4"
}

test "a strut's bends only differ if its hubs aren't equally far out" {
  expect bend_list(ball("u3I").dome(5)) == ["10.04 10.04", "11.64 11.64", "11.90 11.90"]
  expect bend_list(flat("oC").dome(2)) == ["12.76 22.50", "22.50 22.50"]
}

test "a dome is cut from the shape that its solid was last given" {
  solid = flat("oC").relax(:sphere)
  round = solid.dome(2)
  expect round.height(2500.0).to_fixed(1) == "2500.0"
  expect cut_list(round.parts(2500.0, 0.5, hub_radius: 40.0)) == "12 of 1430.6, 16 of 1826.8"

  flattened = solid.relax(:flat_faces).dome(2)
  expect flattened.height(2500.0).to_fixed(1) == "2706.0"
  expect cut_list(flattened.parts(2500.0, 0.5, hub_radius: 40.0)) == "12 of 1517.6, 16 of 1984.5"
}
