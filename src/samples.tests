// Solids and domes for tests to try their rules on.

import /polyhedra { BrokenRim, Dome, Solid }

pub fn ball(text: Str) -> Solid { polyhedra.build(polyhedra.parse(text)).relax(:sphere) }

pub fn flat(text: Str) -> Solid { polyhedra.build(polyhedra.parse(text)).relax(:flat_faces) }

// Runs the test once for each of many small solids, rough and relaxed.
pub fn each_solid() -> Solid {
  steps = each("", "d", "k", "t", "a", "c", "g", "rp", "w", "s", "ga", "tk", "ec", "uk")
  rough = polyhedra.build(polyhedra.parse(steps + each("T", "O", "P3", "A5", "Y8")))
  match each(0..3) {
    0 => rough
    1 => rough.relax(:sphere)
    else => rough.relax(:flat_faces)
  }
}

pub fn domes_of(solid: Solid) -> List<Dome> {
  var domes = List<Dome>()
  for rows in 1..solid.row_count() {
    domes.push(solid.dome(rows) catch BrokenRim(_) { continue })
  }

  domes
}
