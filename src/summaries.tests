// Writes answers out as a builder would, so that tests can compare them with known figures.

import /polyhedra { Bends, Dome, Part, Radius }

pub fn cut_list(parts: [Part], places: Size = 1) -> Text {
  parts.map(part => "{part.edges.size} of {part.length().to_fixed(places)}").join(", ")
}

// Hubs, struts, panels and rim hubs.
pub fn counts(dome: Dome) -> (Int, Int, Int, Int) {
  (dome.hubs.size, dome.struts.size, dome.panels.size, dome.rim.size)
}

pub fn stance(dome: Dome, radius: Radius = 2500.0) -> Text {
  "{dome.height(radius).to_fixed(1)} high, {dome.out_of_level(radius).to_fixed(1)} out of level"
}

// The bends at a strut's two ends, with the smaller first.
pub fn bend_pair(bends: Bends) -> Text {
  [bends.from, bends.to].sorted_by(bend => bend).map(bend => bend.to_fixed(2)).join(" ")
}

// For each part, the different pairs of bends that its struts have.
pub fn bend_list(dome: Dome) -> List<Text> {
  bends = dome.bends()
  dome.parts(2500.0, 0.5).map(part => {
    Set.of(part.edges.map(strut => bend_pair(bends[strut]))).keys().join(" or ")
  })
}
