// Takes off each strut what its hubs take up. A hub is a pipe that stands along the line from the
// center, and a strut stops at its wall.

import ./domes { Bends }
import ./leveling { rounding }
import ./parts { Length, Radius }

// In the same units as the dome's radius.
pub type HubRadius = F64 where it >= 0.0 and it.is_finite()

// `strut` is the lowest-numbered one that its hubs would take up all of.
pub data NothingLeft { strut: Size }

NothingLeft is Shown {
  fn text(self) -> Text { "the hubs would leave nothing of strut {@strut}" }
}

// Symmetry can make two hubs just touch, so a strut has to be longer than rounding could make it.
internal fn shorten(
  lengths: [Length],
  bends: [Bends],
  radius: Radius,
  hub_radius: HubRadius,
) -> List<Length> {
  var shortened = List<Length>()
  for strut, length in lengths {
    left = length - loss(bends[strut].from, hub_radius) - loss(bends[strut].to, hub_radius)
    if not (left > rounding * radius) { fail NothingLeft { strut } }
    shortened.push(Length(left))
  }

  shortened
}

fn loss(bend: F64, hub_radius: HubRadius) -> F64 { hub_radius / bend.to_radians().cos() }
