// Moves a solid's corners toward a goal, and then measures whether they got there. The measuring
// takes nothing on trust from the moving.

import ./folds { is_folded, open_folds }
import ./goals { Goal, Plane, is_flat, is_on_sphere, lies_in, meets, touches_sphere }
import ./mesh { Edge, Face, Mesh, Point }
import ./units { Tolerance }

// `deviation` is how far from the goal the shape ended up. It's infinite if a face was folded over.
pub data NotRelaxed { deviation: F64, tolerance: Tolerance }

NotRelaxed is Shown {
  fn text(self) -> Text {
    if not @deviation.is_finite() {
      return "the shape couldn't be relaxed without folding a face"
    }

    "the shape is {@deviation} from its goal, and the tolerance is {@tolerance}"
  }
}

// Moves every corner out to the sphere, and opens any fold that this makes.
pub fn to_sphere(take mesh: Mesh, tolerance: Tolerance) -> Mesh {
  claim if succeeds {
    meets(result, :sphere, tolerance) and is_joined_alike(result, old mesh)
  }

  mesh.push_to_sphere()
  open_folds(edit mesh)
  check(mesh, :sphere, tolerance)
  mesh
}

// Moves the corners to the places that `canonical_corners` found for them.
pub fn to_flat_faces(take mesh: Mesh, take corners: List<Point>, tolerance: Tolerance) -> Mesh {
  claim if succeeds {
    meets(result, :flat_faces, tolerance) and is_joined_alike(result, old mesh)
  }

  mesh.move_corners(corners)
  check(mesh, :flat_faces, tolerance)
  mesh
}

spec fn is_joined_alike(a: Mesh, b: Mesh) -> Bool {
  a.corners.size == b.corners.size and a.edges == b.edges and a.faces == b.faces
}

fn check(mesh: Mesh, goal: Goal, tolerance: Tolerance) {
  claim if succeeds { meets(mesh, goal, tolerance) }

  reached = deviation(mesh, goal)
  if not (reached <= tolerance) { fail NotRelaxed { deviation: reached, tolerance } }
}

// Returns the smallest tolerance that the mesh meets, or infinity if there's none.
pub fn deviation(mesh: Mesh, goal: Goal) -> F64 {
  claim result >= 0.0
  claim every tolerance: Tolerance {
    if result <= tolerance { meets(mesh, goal, tolerance) }
  }

  if mesh.faces.any(face => is_folded(mesh, face)) { return F64.infinity() }
  match goal {
    :flat_faces => max(
      largest(mesh.faces.map(face => warp(mesh, face))),
      largest(mesh.edges.map(edge => gap(mesh, edge))),
    )
    :sphere => largest(mesh.corners.map(distance_from_sphere))
  }
}

// How far a face's furthest corner is from the plane through its middle.
fn warp(mesh: Mesh, face: Face) -> F64 {
  claim every tolerance: Tolerance {
    if result <= tolerance { is_flat(mesh, face, tolerance) }
  }

  middle = mesh.middle(face)
  offsets = face.corners.map(corner => mesh.corners[corner] - middle)
  var area = Point.zero()
  for at, offset in offsets { area += offset.cross(offsets[(at + 1) % offsets.size]) }
  normal = area.normalize() else return F64.infinity()
  furthest = largest(offsets.map(offset => offset.dot(normal).abs()))
  prove every tolerance: Tolerance {
    if furthest <= tolerance {
      lies_in(mesh, face, Plane { through: middle, facing: area }, tolerance)
    }
  }

  furthest
}

// How far an edge is from just touching the sphere.
fn gap(mesh: Mesh, edge: Edge) -> F64 {
  claim every tolerance: Tolerance {
    (result <= tolerance) == touches_sphere(mesh, edge, tolerance)
  }

  from = mesh.corners[edge.from]
  along = mesh.corners[edge.to] - from
  nearest = from + along * (-from.dot(along) / along.length_squared()).clamp(0.0, 1.0)
  distance_from_sphere(nearest)
}

fn distance_from_sphere(point: Point) -> F64 {
  claim every tolerance: Tolerance { (result <= tolerance) == is_on_sphere(point, tolerance) }

  (point.length() - 1.0).abs()
}

// A NaN counts as infinite, since skipping it would let a broken shape pass.
fn largest(distances: [F64]) -> F64 {
  claim result >= 0.0 and (not result.is_finite() or distances.all(distance => distance <= result))

  var most = 0.0
  for distance in distances {
    if distance.is_nan() { return F64.infinity() }
    if distance > most { most = distance }
  }

  most
}
