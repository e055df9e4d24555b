import math { pi }
import ./checks { is_near }

// The angle that a circle of radius `other` covers, seen from the center of one that it crosses.
fn angle_covered(radius: F64, other: F64) -> F64 { 2.0 * (other / radius.hypot(other)).asin() }

test "two circles that have to cover 60 and 120 degrees are in the ratio of the root of 3" {
  logs = log_radii([Crossing { a: 0, b: 1 }], [pi / 3.0, 2.0 * pi / 3.0], [0.0, 0.0])
  expect is_near((logs[0] - logs[1]).exp(), F64(3.0).sqrt(), 1e-14)
}

test "radii are recovered from their angles" (sizes: [u8; 12]) {
  radii = sizes.map(size => F64(1.03).powi(size))
  var crossings = List<Crossing>(), turns = List.filled(12, 0.0)
  for a in 0..12 {
    for b in [(a + 1) % 12, (a + 5) % 12] {
      crossings.push(Crossing { a, b })
      turns[a] += angle_covered(radii[a], radii[b])
      turns[b] += angle_covered(radii[b], radii[a])
    }
  }

  logs = log_radii(crossings, turns, List.filled(12, 0.0))
  for at in 0..12 {
    expect is_near(logs[at] - logs[0], (radii[at] / radii[0]).ln(), 1e-8)
  }
}
