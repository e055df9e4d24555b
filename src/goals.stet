// What it means for a mesh to meet a goal. `relax` promises this, so it's written out here without
// any of the code that does the measuring, and a slip there can't change it.

import ./mesh { Edge, Face, Mesh, Point }

// With `flat_faces`, every face is flat and every edge touches the unit sphere. With `sphere`,
// every corner is on it.
pub type Goal = flat_faces | sphere

pub spec fn meets(mesh: Mesh, goal: Goal, tolerance: F64) -> Bool {
  has_no_folds(mesh) and match goal {
    :flat_faces => (every face in mesh.faces { is_flat(mesh, face, tolerance) })
      and (every edge in mesh.edges { touches_sphere(mesh, edge, tolerance) })
    :sphere => every corner in mesh.corners { is_on_sphere(corner, tolerance) }
  }
}

// Some plane is within the tolerance of all the face's corners, on whichever side they lie.
pub spec fn is_flat(mesh: Mesh, face: Face, tolerance: F64) -> Bool {
  any plane: Plane { lies_in(mesh, face, plane, tolerance) }
}

pub data Plane { through: Point, facing: Point }

pub spec fn lies_in(mesh: Mesh, face: Face, plane: Plane, tolerance: F64) -> Bool {
  plane.facing.normalize() is some(normal) and every corner in face.corners {
    -tolerance <= (place(mesh, corner) - plane.through).dot(normal) <= tolerance
  }
}

// The point of the edge that's nearest to the origin is on the sphere.
pub spec fn touches_sphere(mesh: Mesh, edge: Edge, tolerance: F64) -> Bool {
  from = mesh.corners[edge.from]
  along = mesh.corners[edge.to] - from
  fraction = (-from.dot(along) / along.length_squared()).clamp(0.0, 1.0)
  is_on_sphere(from + along * fraction, tolerance)
}

pub spec fn is_on_sphere(point: Point, tolerance: F64) -> Bool {
  -tolerance <= point.length() - 1.0 <= tolerance
}

pub spec fn has_no_folds(mesh: Mesh) -> Bool {
  every face in mesh.faces { faces_outward(mesh, face) }
}

// Seen from the origin, every side goes counterclockwise around the mean of the face's corners.
pub spec fn faces_outward(mesh: Mesh, face: Face) -> Bool {
  every at in 0..face.corners.size { goes_around(mesh, face, at) }
}

// This is about the side that ends at position `at` of the face's corners.
pub spec fn goes_around(mesh: Mesh, face: Face, at: Int) -> Bool {
  size = face.corners.size
  middle = total(mesh, face.corners) / F64(size)
  from = place(mesh, face.corners[if at == 0 { size - 1 } else { at - 1 }]) - middle
  to = place(mesh, face.corners[at]) - middle
  from.cross(to).dot(middle) > 0.0
}

pub spec fn total(mesh: Mesh, corners: [Size]) -> Point {
  last = corners.last() else return Point.zero()
  total(mesh, corners[..corners.size - 1]) + place(mesh, last)
}

// A spec needs a value for every number, though a mesh's own faces only name corners that exist.
spec fn place(mesh: Mesh, corner: Size) -> Point { mesh.corners.get(corner) else Point.zero() }
