// Moves a solid's corners toward a goal, and then measures whether they got there. The measuring
// takes nothing on trust from the moving.

import ./canonical { canonical_corners }
import ./folds { is_folded, open_folds }
import ./goals { Goal, Plane, is_flat, is_on_sphere, lies_in, meets, touches_sphere }
import ./mesh { Edge, Face, Mesh, Point }
import ./units { Tolerance }

// `deviation` is how far from the goal the shape ended up. It's infinite if a face was folded over.
pub data NotRelaxed { deviation: F64, tolerance: Tolerance }

NotRelaxed is Shown {
  fn text(self) -> Text {
    if not @deviation.is_finite() {
      return "the shape couldn't be relaxed without folding a face"
    }

    "the shape is {@deviation} from its goal, and the tolerance is {@tolerance}"
  }
}

// `flat_corners` are the canonical form's, if an earlier call found them.
pub fn relax(
  take mesh: Mesh,
  goal: Goal,
  tolerance: Tolerance,
  flat_corners: List<Point>? = none,
) -> Mesh {
  claim if succeeds { meets(result, goal, tolerance) }
  claim if succeeds {
    result.edges == old mesh.edges and result.faces == old mesh.faces
  }

  claim if succeeds { result.corners.size == old mesh.corners.size }

  match goal {
    :flat_faces => mesh.move_corners(flat_corners else canonical_corners(mesh))
    :sphere => {
      mesh.push_to_sphere()
      open_folds(edit mesh)
    }
  }

  reached = deviation(mesh, goal)
  if not (reached <= tolerance) { fail NotRelaxed { deviation: reached, tolerance } }
  mesh
}

// Returns the smallest tolerance that the mesh meets, or infinity if there's none.
pub fn deviation(mesh: Mesh, goal: Goal) -> F64 {
  claim result >= 0.0
  claim every tolerance: Tolerance {
    if result <= tolerance { meets(mesh, goal, tolerance) }
  }

  if mesh.faces.any(face => is_folded(mesh, face)) { return F64.infinity() }
  match goal {
    :flat_faces => max(
      largest(mesh.faces.map(face => warp(mesh, face))),
      largest(mesh.edges.map(edge => gap(mesh, edge))),
    )
    :sphere => largest(mesh.corners.map(distance_from_sphere))
  }
}

// How far a face's furthest corner is from the plane through its middle.
fn warp(mesh: Mesh, face: Face) -> F64 {
  claim every tolerance: Tolerance {
    if result <= tolerance { is_flat(mesh, face, tolerance) }
  }

  middle = mesh.middle(face)
  offsets = face.corners.map(corner => mesh.corners[corner] - middle)
  var area = Point.zero()
  for at, offset in offsets { area += offset.cross(offsets[(at + 1) % offsets.size]) }
  normal = area.normalize() else return F64.infinity()
  furthest = largest(offsets.map(offset => offset.dot(normal).abs()))
  prove every tolerance: Tolerance {
    if furthest <= tolerance {
      lies_in(mesh, face, Plane { through: middle, facing: area }, tolerance)
    }
  }

  furthest
}

// How far an edge is from just touching the sphere.
fn gap(mesh: Mesh, edge: Edge) -> F64 {
  claim every tolerance: Tolerance {
    (result <= tolerance) == touches_sphere(mesh, edge, tolerance)
  }

  from = mesh.corners[edge.from]
  along = mesh.corners[edge.to] - from
  nearest = from + along * (-from.dot(along) / along.length_squared()).clamp(0.0, 1.0)
  distance_from_sphere(nearest)
}

fn distance_from_sphere(point: Point) -> F64 {
  claim every tolerance: Tolerance { (result <= tolerance) == is_on_sphere(point, tolerance) }

  (point.length() - 1.0).abs()
}

// A NaN counts as infinite, since skipping it would let a broken shape pass.
fn largest(distances: [F64]) -> F64 {
  claim result >= 0.0 and (not result.is_finite() or distances.all(distance => distance <= result))

  var most = 0.0
  for distance in distances {
    if distance.is_nan() { return F64.infinity() }
    if distance > most { most = distance }
  }

  most
}
