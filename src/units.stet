// The quantities that callers give and get.

// What the unit sphere is scaled to. The upper limit only keeps lengths from overflowing.
pub type Radius = F64 where 0.0 < it <= 1e100

// In the same units as the radius.
pub type Length = F64 where it >= 0.0 and it.is_finite()

// An angle, such as an opening.
internal type Degrees = F64 where it >= 0.0 and it.is_finite()

// The radius of the pipe that a hub is made of, in the same units as the dome's.
pub type HubRadius = F64 where it >= 0.0 and it.is_finite()

// How far values may differ, in the same units as those values.
pub type Tolerance = F64 where it >= 0.0 and it.is_finite()
