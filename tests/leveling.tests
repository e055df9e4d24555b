// Levels domes with well-known figures, as a program that imports the package would.

import /src/checks { is_near }
import /src/samples { ball }
import /src/summaries { bend_list, counts, cut_list, stance }

test "leveling a five-ninths dome moves its rim, and changes its struts" {
  dome = ball("u3I").dome(5)
  leveled = dome.level()
  for index, hub in leveled.hubs {
    if dome.rim.has(index) {
      expect (hub.place.z * 2500.0).to_fixed(1) == "-442.4" and is_near(hub.place.length(), 1.0)
    } else {
      expect hub == dome.hubs[index]
    }
  }

  expect stance(leveled) == "2942.4 high, 0.0 out of level"
  expect cut_list(leveled.parts(2500.0, 0.5))
    == "30 of 871.5, 15 of 1008.0, 40 of 1008.9, 10 of 1020.1, 60 of 1030.9, 10 of 1042.5"
}

test "leveling changes no figure of a dome that's level already" {
  dome = each(ball("u2I").dome(3), ball("C").dome(1))
  leveled = dome.level()
  expect counts(leveled) == counts(dome) and stance(leveled) == stance(dome)
  expect cut_list(leveled.parts(2500.0, 0.5)) == cut_list(dome.parts(2500.0, 0.5))
    and bend_list(leveled) == bend_list(dome)
}

test "leveling is refused if a panel would fold over" {
  expect ball("gaT").dome(2).level() fails :panel_folds(_)
}
