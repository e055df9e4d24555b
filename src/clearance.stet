// Finds hubs that are too near each other to both be there, whether or not a strut joins them.

import ./margins { tie_margin }
import ./mesh { Point }
import ./pieces { Hub }
import ./units { HubRadius, Radius }

// `hub` is the lowest-numbered one that meets another, and `other` is the lowest-numbered one that
// it meets.
pub data HubsMeet { hub: Size, other: Size }

HubsMeet is Shown {
  fn text(self) -> Text {
    "hubs {@hub} and {@other} would meet, as their centers are within twice the hub radius"
  }
}

// Their centers are no more than twice the hub radius apart, or 1e-12 of the radius beyond that.
spec fn meet(a: Point, b: Point, radius: F64, hub_radius: F64) -> Bool {
  (b - a).length() * radius - 2.0 * hub_radius <= 1e-12 * radius
}

// This hub meets no other that's numbered below `end`.
spec fn is_clear(hubs: [Hub], hub: Int, end: Int, radius: F64, hub_radius: F64) -> Bool {
  0 <= hub < hubs.size and end <= hubs.size and every other in 0..end {
    other == hub or not meet(hubs[hub].place, hubs[other].place, radius, hub_radius)
  }
}

internal spec fn are_clear(hubs: [Hub], radius: F64, hub_radius: F64) -> Bool {
  every hub in 0..hubs.size { is_clear(hubs, hub, hubs.size, radius, hub_radius) }
}

// These two hubs meet, no lower-numbered hub meets any, and the first meets none below the second.
internal spec fn is_first_meeting(
  named: HubsMeet,
  hubs: [Hub],
  radius: F64,
  hub_radius: F64,
) -> Bool {
  HubsMeet { hub, other } = named
  hub < hubs.size
    and other < hubs.size
    and hub != other
    and meet(hubs[hub].place, hubs[other].place, radius, hub_radius)
    and is_clear(hubs, hub, other, radius, hub_radius)
    and every before in 0..hub { is_clear(hubs, before, hubs.size, radius, hub_radius) }
}

type Coordinate = F64 where it.is_finite()

// Each hub is only compared with those that are near it along the x axis. Taking the hubs by number
// lets it stop at the first that meets another, so it never compares all the pairs in a crowd.
internal fn check(hubs: [Hub], radius: Radius, hub_radius: HubRadius) {
  claim if succeeds { are_clear(hubs, radius, hub_radius) }
  claim if fails HubsMeet(refusal) { is_first_meeting(refusal, hubs, radius, hub_radius) }

  xs = hubs.map(hub => Coordinate(hub.place.x))
  order = List.filled_by(hubs.size, hub => Size(hub)).sorted_by(hub => xs[hub])
  for hub in 0..hubs.size {
    if first_met(hubs, order, hub, radius, hub_radius) is some(other) {
      fail HubsMeet { hub, other }
    }
  }
}

// Returns the lowest-numbered hub that this one meets.
fn first_met(
  hubs: [Hub],
  order: [Size],
  hub: Size,
  radius: Radius,
  hub_radius: HubRadius,
) -> Size? {
  proved require hub < hubs.size
  proved require every other in order { other < hubs.size }
  proved require every other in 0..hubs.size { order.has(other) }
  proved require every at in 0..order.size {
    every before in 0..=at { hubs[order[before]].place.x <= hubs[order[at]].place.x }
  }

  claim is_clear(hubs, hub, result else hubs.size, radius, hub_radius)
  claim if result is some(other) {
    other < hubs.size
      and other != hub
      and meet(hubs[hub].place, hubs[other].place, radius, hub_radius)
  }

  place = hubs[hub].place
  start = order.partition_point(other => {
    hubs[other].place.x < place.x and is_too_far(hubs[other].place.x - place.x, radius, hub_radius)
  })

  end = order.partition_point(other => {
    hubs[other].place.x <= place.x
      or not is_too_far(hubs[other].place.x - place.x, radius, hub_radius)
  })

  prove every at in 0..start { not meet(place, hubs[order[at]].place, radius, hub_radius) } by {
    is_clear_beyond(
      place,
      hubs[order[start - 1]].place.x,
      hubs[order[at]].place,
      radius,
      hub_radius,
    )
  }

  prove every at in end..order.size {
    not meet(place, hubs[order[at]].place, radius, hub_radius)
  } by {
    is_clear_beyond(place, hubs[order[end]].place.x, hubs[order[at]].place, radius, hub_radius)
  }

  var first = hubs.size
  for at in start..end {
    invariant first <= hubs.size
    invariant if first < hubs.size {
      first != hub and meet(place, hubs[first].place, radius, hub_radius)
    }

    invariant every done in start..at {
      order[done] >= first
        or order[done] == hub
        or not meet(place, hubs[order[done]].place, radius, hub_radius)
    }

    other = order[at]
    if other != hub and is_near((hubs[other].place - place).length(), radius, hub_radius) {
      first = min(first, other)
    }
  }

  if first < hubs.size { first } else { none }
}

fn is_near(distance: F64, radius: Radius, hub_radius: HubRadius) -> Bool {
  distance * radius - 2.0 * hub_radius <= tie_margin * radius
}

// Whether this offset along one axis keeps two hubs apart. It's squared as it is in their distance,
// so that both round alike.
fn is_too_far(offset: F64, radius: Radius, hub_radius: HubRadius) -> Bool {
  not is_near((offset * offset).sqrt(), radius, hub_radius)
}

// If `x` is too far from a hub, so is any hub beyond it, since no rounding reverses an order.
proof fn is_clear_beyond(
  place: Point,
  x: F64,
  other: Point,
  radius: Radius,
  hub_radius: HubRadius,
) {
  require other.x <= x < place.x or place.x < x <= other.x
  require is_too_far(x - place.x, radius, hub_radius)
  claim not meet(place, other, radius, hub_radius)

  (near, far) = (x - place.x, other.x - place.x)
  if x < place.x {
    prove far <= near < 0.0
    prove 0.0 <= near * near <= near * far <= far * far
  } else {
    prove 0.0 < near <= far
    prove 0.0 <= near * near <= near * far <= far * far
  }

  prove not ((other - place).length_squared() < far * far)
  prove not ((other - place).length() < (near * near).sqrt())
}
