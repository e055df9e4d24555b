// Writes answers out as a builder would, so that tests can compare them with known figures.

import /polyhedra { Part }

pub fn cut_list(parts: [Part], places: Size = 1) -> Text {
  parts.map(part => "{part.edges.size} of {part.length().to_fixed(places)}").join(", ")
}
