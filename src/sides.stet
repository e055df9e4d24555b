// Walks over a mesh. Each edge has two sides, one for each of its faces, and a side leads
// counterclockwise around its face.

import ./mesh { Mesh }

// `index`, `twin`, `next` and `previous` are positions in the list of sides. The twin is the other
// side of the same edge, and the next and previous sides belong to the same face.
internal data Side {
  index: Size,
  from: Size,
  to: Size,
  edge: Size,
  face: Size,
  twin: Size,
  next: Size,
  previous: Size,
}

// Whether the side leads the same way as its edge.
internal fn Side.is_forward(self) -> Bool { @index < @twin }

// Lists every side. Those of edge e are at 2e and 2e + 1.
internal fn all_sides(mesh: Mesh) -> List<Side> {
  claim result.size == 2 * mesh.edges.size
  claim every side in result { side.edge < mesh.edges.size and side.face < mesh.faces.size }

  // Each side is filled in when its face is reached.
  blank = Side { index: 0, from: 0, to: 0, edge: 0, face: 0, twin: 0, next: 0, previous: 0 }
  var sides = List.filled(2 * mesh.edges.size, blank)
  for face in 0..mesh.faces.size {
    for side in sides_of_face(mesh, face) { sides[side.index] = side }
  }

  sides
}

// Returns a face's sides, in the order of its corners.
internal fn sides_of_face(mesh: Mesh, face: Size) -> List<Side> {
  claim every side in result { side.edge < mesh.edges.size and side.face == face }

  corners = mesh.faces[face].corners
  edges = mesh.faces[face].edges
  List.filled_by(edges.size, at => {
    after = if at + 1 == edges.size { 0 } else { at + 1 }
    before = if at == 0 { edges.size - 1 } else { at - 1 }
    index = side_index(mesh, edges[at], face)
    Side {
      index,
      from: corners[at],
      to: corners[after],
      edge: edges[at],
      face,
      twin: index ^ 1,
      next: side_index(mesh, edges[after], face),
      previous: side_index(mesh, edges[before], face),
    }
  })
}

fn side_index(mesh: Mesh, edge: Size, face: Size) -> Size {
  2 * edge + Int(mesh.edges[edge].left != face)
}

// For each corner, lists the positions of the sides that leave it, counterclockwise. A side's face
// lies between it and the next one in the list.
internal fn sides_by_corner(mesh: Mesh, sides: [Side]) -> List<List<Size>> {
  claim result.size == mesh.corners.size

  var fans = List.filled(mesh.corners.size, List<Size>())
  for first in sides {
    edit fan = fans[first.from]
    if not fan.is_empty() { continue }

    var at = first.index
    loop {
      fan.push(at)
      at = sides[sides[at].previous].twin
      if at == first.index { break }
    }
  }

  fans
}
