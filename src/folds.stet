// Finds faces that are folded over their neighbors, and opens them out.

import ./canonical { canonical_corners }
import ./goals { faces_outward, goes_around }
import ./mesh { Face, Mesh, Point, onto_sphere }

// Most folds open in a few rounds, but those from a long run of cuts may take far more.
const max_smoothing_rounds = 200

// Whether, seen from the origin, any side fails to go counterclockwise around the face's middle.
internal fn is_folded(mesh: Mesh, face: Face) -> Bool {
  claim result != faces_outward(mesh, face)

  middle = mesh.middle(face)
  var from = mesh.corners[face.corners[face.corners.size - 1]] - middle
  for at, corner in face.corners {
    invariant identical(
      from,
      mesh.corners[face.corners[if at == 0 { face.corners.size - 1 } else { at - 1 }]] - middle,
    )

    to = mesh.corners[corner] - middle

    // Taking one side at a time keeps the search short.
    prove goes_around(mesh, face, at) == (from.cross(to).dot(middle) > 0.0)
    if not (from.cross(to).dot(middle) > 0.0) { return true }
    from = to
  }

  false
}

// A step can fold the thin faces of a lopsided solid. This pulls their corners toward their
// neighbors until they open out, and leaves a mesh with no folds as it is. If that takes too long,
// it starts again from the canonical form, which is slow to find but convex, and so has no folds.
internal fn open_folds(edit mesh: Mesh) {
  claim mesh.corners.size == old mesh.corners.size
  claim mesh.edges == old mesh.edges and mesh.faces == old mesh.faces

  var is_loose = List.filled(mesh.corners.size, false)
  for _ in 0..max_smoothing_rounds {
    var has_folds = false
    for face in mesh.faces {
      if not is_folded(mesh, face) { continue }
      has_folds = true
      for corner in face.corners { is_loose[corner] = true }
    }

    if not has_folds { return }
    mesh.move_corners(smoothed(mesh, is_loose))
  }

  // If the form is too fine for floats, the folds stay. `grow` and `relax` both check for them.
  corners = canonical_corners(mesh).filter_map(corner => corner.normalize())
  if corners.size == mesh.corners.size { mesh.move_corners(corners) }
}

// All the corners move at once, so that the solid keeps its symmetry.
fn smoothed(mesh: Mesh, is_loose: [Bool]) -> List<Point> {
  var pulls = List.filled(mesh.corners.size, Point.zero())
  for edge in mesh.edges {
    sum = mesh.corners[edge.from] + mesh.corners[edge.to]
    pulls[edge.from] += sum
    pulls[edge.to] += sum
  }

  List.filled_by(pulls.size, at => if is_loose[at] {
    onto_sphere(pulls[at])
  } else {
    mesh.corners[at]
  })
}
