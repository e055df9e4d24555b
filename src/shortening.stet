// Takes off each strut what its hubs take up. A hub is a pipe that stands along the line from the
// center, and a strut stops at its wall.

import ./angles { Bends }
import ./margins { tie_margin }
import ./parts { Part }
import ./units { HubRadius, Length, Radius, Tolerance }

// `strut` is the lowest-numbered one that its hubs would take up all of.
pub data NothingLeft { strut: Size }

NothingLeft is Shown {
  fn text(self) -> Text { "the hubs would leave nothing of strut {@strut}" }
}

// The shortened struts of the part at this position would differ by `spread`, which is more than
// the tolerance.
pub data PartTooWide { part: Size, spread: F64, tolerance: Tolerance }

PartTooWide is Shown {
  fn text(self) -> Text {
    "the hubs would leave the struts of part {@part} up to {@spread} apart, and the tolerance is {@tolerance}"
  }
}

// What's left of a strut, once each end has lost the hub radius over the cosine of its bend.
internal spec fn left_of(length: F64, bends: Bends, hub_radius: F64) -> F64 {
  length - hub_radius / bends.from.to_radians().cos() - hub_radius / bends.to.to_radians().cos()
}

// This is the lowest-numbered strut that has no more than 1e-12 of the radius left.
internal spec fn is_first_gone(
  strut: Size,
  lengths: [Length],
  bends: [Bends],
  radius: F64,
  hub_radius: F64,
) -> Bool {
  strut < lengths.size
    and lengths.size == bends.size
    and not (left_of(lengths[strut], bends[strut], hub_radius) > 1e-12 * radius)
    and every at in 0..strut { left_of(lengths[at], bends[at], hub_radius) > 1e-12 * radius }
}

// Symmetry can make two hubs just touch, so a strut has to be longer than rounding could make it.
internal fn shorten(
  lengths: [Length],
  bends: [Bends],
  radius: Radius,
  hub_radius: HubRadius,
) -> List<Length> {
  require bends.size == lengths.size
  claim if succeeds {
    result.size == lengths.size and every at, left in result {
      left > 0.0 and identical(left, left_of(lengths[at], bends[at], hub_radius))
    }
  }

  claim if fails NothingLeft(refusal) {
    is_first_gone(refusal.strut, lengths, bends, radius, hub_radius)
  }

  var shortened = List<Length>()
  for strut, length in lengths {
    invariant shortened.size == strut and every at, left in shortened {
      left > 1e-12 * radius and identical(left, left_of(lengths[at], bends[at], hub_radius))
    }

    left = length - loss(bends[strut].from, hub_radius) - loss(bends[strut].to, hub_radius)
    prove identical(left, left_of(length, bends[strut], hub_radius))
    if not (left > tie_margin * radius) { fail NothingLeft { strut } }
    shortened.push(Length(left))
  }

  shortened
}

fn loss(bend: F64, hub_radius: HubRadius) -> F64 { hub_radius / bend.to_radians().cos() }

// Each of the part's limits is the length of one of its struts.
internal spec fn reaches_limits(part: Part, lengths: [Length]) -> Bool {
  part.edges.any(strut => lengths.get(strut) == part.shortest)
    and part.edges.any(strut => lengths.get(strut) == part.longest)
}

// Two of the part's struts differ by more than the tolerance.
internal spec fn is_too_wide(part: Part, lengths: [Length], tolerance: F64) -> Bool {
  any long in part.edges {
    any short in part.edges {
      long < lengths.size and short < lengths.size and lengths[long] - lengths[short] > tolerance
    }
  }
}

// Gives each part the limits of its struts' new lengths. Struts with different bends lose different
// amounts, and if that takes them past the tolerance, no one length to cut would do for them all.
internal fn remeasure(centered: [Part], lengths: [Length], tolerance: Tolerance) -> List<Part> {
  claim if succeeds {
    result.size == centered.size and every at, part in result { part.edges == centered[at].edges }
  }

  claim if succeeds {
    every strut in 0..lengths.size {
      parts.times_listed(result, strut) == parts.times_listed(centered, strut)
    }
  }

  claim if succeeds {
    every part in result {
      parts.is_sound(part, lengths, tolerance) and reaches_limits(part, lengths)
    }
  }

  claim if fails PartTooWide(refusal) {
    centered.get(refusal.part) is some(part) and is_too_wide(part, lengths, tolerance)
  }

  var remeasured = List<Part>()
  for at, part in centered {
    invariant remeasured.size == at
      and every done, kept in remeasured { kept.edges == centered[done].edges }

    invariant every strut in 0..lengths.size {
      parts.times_listed(remeasured, strut) == parts.times_listed(centered[..at], strut)
    }

    invariant every kept in remeasured {
      parts.is_sound(kept, lengths, tolerance) and reaches_limits(kept, lengths)
    }

    own = part.edges.map(strut => lengths[strut])
    shortest = own.min() else panic("every part has struts")
    longest = own.max() else panic("every part has struts")
    spread = longest - shortest
    if not (spread <= tolerance) { fail PartTooWide { part: at, spread, tolerance } }
    remeasured.push(Part { shortest, longest, edges: part.edges })
  }

  remeasured
}
