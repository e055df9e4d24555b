// Measures the angles at a hub: how far a strut bends, and how wide two struts open.

import ./margins { tie_margin }
import ./mesh { Point }
import ./units { Degrees }

// At each end of a strut, the degrees by which it dips inward from the plane that's square to the
// line from the center to that hub. It's negative if the strut rises outward.
pub data Bends { from: F64, to: F64 }

// Returns the bends of a strut whose hubs are at these places.
internal fn bends(from: Point, to: Point) -> Bends {
  Bends {
    from: 90.0 - degrees_between(-from, to - from),
    to: 90.0 - degrees_between(-to, from - to),
  }
}

// The angle across a panel's corner at `place`. `from` and `to` lead away from it along its two
// struts, and the corner goes counterclockwise from one to the other.
internal fn opening(place: Point, from: Point, to: Point) -> Degrees {
  between = degrees_between(from, to)
  Degrees(if turns_inward(place, from, to) { 360.0 - between } else { between })
}

// This looks along the line through the corner and the center. Symmetry can make a corner straight
// from there, so it has to turn by more than rounding could make it.
fn turns_inward(place: Point, from: Point, to: Point) -> Bool {
  doubt = tie_margin * (from.length() + to.length()) * place.length()
  from.cross(to).dot(place) < -doubt
}

// Unlike an arc cosine, this stays accurate near 0 and 180.
fn degrees_between(a: Point, b: Point) -> F64 { a.cross(b).length().atan2(a.dot(b)).to_degrees() }
