// The two steps that add nothing to a solid. Both keep its numbering, which ancestry relies on.

import vectors { vec3 }
import ./mesh { Face, Mesh, assemble }
import ./sides { all_sides, sides_by_corner }

// Swaps faces with corners. Face i becomes corner i, corner i becomes face i, and each edge turns
// to cross the one that it replaces.
internal fn dual(parent: Mesh) -> Mesh {
  claim result.corners.size == parent.faces.size
  claim result.edges.size == parent.edges.size
  claim result.faces.size == parent.corners.size

  sides = all_sides(parent)
  faces = sides_by_corner(parent, sides).map(fan => Face {
    corners: fan.map(at => sides[at].face),
    edges: fan.map(at => sides[sides[at].previous].edge),
  })

  assemble(parent.faces.map(face => parent.middle(face)), parent.edges.size, faces)
}

// Makes the mirror image. Each face's order is reversed, so that it still faces outward.
internal fn reflect(parent: Mesh) -> Mesh {
  claim result.counts() == parent.counts()

  faces = parent.faces.map(face => {
    n = face.corners.size
    Face {
      corners: List.filled_by(n, at => face.corners[(n - at) % n]),
      edges: face.edges.reversed(),
    }
  })

  assemble(parent.corners.map(point => vec3(point.x, -point.y, point.z)), parent.edges.size, faces)
}
