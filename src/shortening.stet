// Takes off each strut what its hubs take up. A hub is a pipe that stands along the line from the
// center, and a strut stops at its wall.

import ./domes { Bends }
import ./leveling { rounding }
import ./parts { Length, Part, Radius }
import ./relaxing { Tolerance }

// In the same units as the dome's radius.
pub type HubRadius = F64 where it >= 0.0 and it.is_finite()

// `strut` is the lowest-numbered one that its hubs would take up all of.
pub data NothingLeft { strut: Size }

NothingLeft is Shown {
  fn text(self) -> Text { "the hubs would leave nothing of strut {@strut}" }
}

// The shortened struts of the part at this position would differ by `spread`, which is more than
// the tolerance.
pub data PartTooWide { part: Size, spread: F64, tolerance: Tolerance }

PartTooWide is Shown {
  fn text(self) -> Text {
    "the hubs would leave the struts of part {@part} up to {@spread} apart, and the tolerance is {@tolerance}"
  }
}

// Symmetry can make two hubs just touch, so a strut has to be longer than rounding could make it.
internal fn shorten(
  lengths: [Length],
  bends: [Bends],
  radius: Radius,
  hub_radius: HubRadius,
) -> List<Length> {
  var shortened = List<Length>()
  for strut, length in lengths {
    left = length - loss(bends[strut].from, hub_radius) - loss(bends[strut].to, hub_radius)
    if not (left > rounding * radius) { fail NothingLeft { strut } }
    shortened.push(Length(left))
  }

  shortened
}

fn loss(bend: F64, hub_radius: HubRadius) -> F64 { hub_radius / bend.to_radians().cos() }

// Gives each part the limits of its struts' new lengths. Struts with different bends lose different
// amounts, and if that takes them past the tolerance, no one length to cut would do for them all.
internal fn remeasure(centered: [Part], lengths: [Length], tolerance: Tolerance) -> List<Part> {
  var remeasured = List<Part>()
  for at, part in centered {
    own = part.edges.map(strut => lengths[strut])
    shortest = own.min() else panic("every part has struts")
    longest = own.max() else panic("every part has struts")
    spread = longest - shortest
    if not (spread <= tolerance) { fail PartTooWide { part: at, spread, tolerance } }
    remeasured.push(Part { shortest, longest, edges: part.edges })
  }

  remeasured
}
