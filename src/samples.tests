// Solids and domes for tests to try their rules on.

import /polyhedra { BrokenRim, Dome, Solid, Tolerance }

pub fn rough(text: Str) -> Solid { polyhedra.build(polyhedra.parse(text)) }

pub fn ball(text: Str) -> Solid { rough(text).relax(:sphere) }

pub fn flat(text: Str, tolerance: Tolerance = 1e-9) -> Solid {
  rough(text).relax(:flat_faces, tolerance)
}

// Runs the test once for each of many small solids, rough and relaxed.
pub fn each_solid() -> Solid {
  steps = each("", "d", "k", "t", "a", "c", "g", "rp", "w", "s", "ga", "tk", "ec", "uk")
  text = steps + each("T", "O", "P3", "A5", "Y8")
  match each(0..3) {
    0 => rough(text)
    1 => ball(text)
    else => flat(text)
  }
}

pub fn domes_of(solid: Solid) -> List<Dome> {
  var domes = List<Dome>()
  for rows in 1..solid.row_count() {
    domes.push(solid.dome(rows) catch BrokenRim(_) { continue })
  }

  domes
}

// Leveling gives a dome lengths and angles that no solid has, so tests try their rules on those. A
// dome that can't be leveled is still worth trying as it is, and leveling.tests checks the
// refusals.
pub fn leveled_if_possible(dome: Dome) -> Dome {
  dome.level() catch _ { dome }
}
