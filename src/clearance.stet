// Finds hubs that are too near each other to both be there, whether or not a strut joins them.

import ./domes { Hub }
import ./mesh { Point }

// Their centers are no more than twice the hub radius apart, or 1e-12 of the radius beyond that.
spec fn meet(a: Point, b: Point, radius: F64, hub_radius: F64) -> Bool {
  (b - a).length() * radius - 2.0 * hub_radius <= 1e-12 * radius
}

// This hub meets no other that's numbered below `end`.
spec fn is_clear(hubs: [Hub], hub: Int, end: Int, radius: F64, hub_radius: F64) -> Bool {
  0 <= hub < hubs.size and end <= hubs.size and every other in 0..end {
    other == hub or not meet(hubs[hub].place, hubs[other].place, radius, hub_radius)
  }
}

internal spec fn are_clear(hubs: [Hub], radius: F64, hub_radius: F64) -> Bool {
  every hub in 0..hubs.size { is_clear(hubs, hub, hubs.size, radius, hub_radius) }
}
