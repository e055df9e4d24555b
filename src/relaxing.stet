// Moves a solid's corners toward a goal, and then measures whether they got there. The measuring
// takes nothing on trust from the moving.

import ./mesh { Mesh, Point }
import ./rounding { is_folded, open_folds, round_off }

pub type Goal =
  // Every corner is on the unit sphere.
  | sphere

// A distance, in the same units as the lengths that it applies to.
pub type Tolerance = F64 where it >= 0.0 and it.is_finite()

// `deviation` is how far from the goal the shape ended up. It's infinite if a face was folded over.
pub data NotRelaxed { deviation: F64, tolerance: Tolerance }

NotRelaxed is Shown {
  fn text(self) -> Text {
    if not @deviation.is_finite() {
      return "the shape couldn't be relaxed without folding a face"
    }

    "the shape is {@deviation} from its goal, and the tolerance is {@tolerance}"
  }
}

pub spec fn meets(mesh: Mesh, goal: Goal, tolerance: F64) -> Bool {
  (every face in mesh.faces { not is_folded(mesh, face) }) and match goal {
    :sphere => every corner in mesh.corners { (corner.length() - 1.0).abs() <= tolerance }
  }
}

pub fn relax(take mesh: Mesh, goal: Goal, tolerance: Tolerance) -> Mesh {
  claim if succeeds { meets(result, goal, tolerance) }
  claim if succeeds {
    result.edges == old mesh.edges and result.faces == old mesh.faces
  }

  claim if succeeds { result.corners.size == old mesh.corners.size }

  match goal {
    :sphere => {
      round_off(edit mesh)
      open_folds(edit mesh)
    }
  }

  reached = deviation(mesh, goal)
  if not (reached <= tolerance) { fail NotRelaxed { deviation: reached, tolerance } }
  mesh
}

// Returns the smallest tolerance that the mesh meets, or infinity if there's none.
pub fn deviation(mesh: Mesh, goal: Goal) -> F64 {
  claim result >= 0.0 and (not result.is_finite() or meets(mesh, goal, result))

  if mesh.faces.any(face => is_folded(mesh, face)) { return F64.infinity() }
  match goal {
    :sphere => largest(mesh.corners.map(distance_from_sphere))
  }
}

fn distance_from_sphere(point: Point) -> F64 { (point.length() - 1.0).abs() }

// A NaN counts as infinite, since skipping it would let a broken shape pass.
fn largest(distances: [F64]) -> F64 {
  claim result >= 0.0 and (not result.is_finite() or distances.all(distance => distance <= result))

  var most = 0.0
  for distance in distances {
    if distance.is_nan() { return F64.infinity() }
    if distance > most { most = distance }
  }

  most
}
