// A solid that a step is still drawing, with a record of where each new part came from.

import ./mesh { Face, Mesh, Point, assemble }
import ./sides { sides_of_face }

// A corner, an edge or a face of some solid, by its position in that solid's mesh.
pub type Element = corner(Size) | edge(Size) | face(Size)

// For each part of a new solid, the part of its parent that it came from. That's the one that it
// replaces, or else the edge or the face that it was drawn on.
internal data Origins {
  corners: List<Element> = [],
  edges: List<Element> = [],
  faces: List<Element> = [],
}

internal data Child { mesh: Mesh, origins: Origins }

internal data Draft {
  corners: List<Point> = [],
  faces: List<Face> = [],
  origins: Origins = Origins {},
}

// Starts with the parent's corners, under the same numbers.
internal fn Draft.keeping_corners(parent: Mesh) -> Draft {
  var draft = Draft {}
  _ = draft.add_corners(parent.corners.size, index => (:corner(index), parent.corners[index]))
  draft
}

// Adds a run of corners, and returns the number of the first.
internal fn Draft.add_corners(edit self, count: Size, make: fn(Size) -> (Element, Point)) -> Size {
  first = @corners.size
  for index in 0..count {
    (origin, point) = make(index)
    @origins.corners.push(origin)
    @corners.push(point)
  }

  first
}

// Sets aside numbers for a run of edges, and returns the first. The faces say where they lead.
internal fn Draft.add_edges(edit self, count: Size, origin: fn(Size) -> Element) -> Size {
  first = @origins.edges.size
  for index in 0..count { @origins.edges.push(origin(index)) }
  first
}

internal fn Draft.add_face(edit self, origin: Element, take face: Face) {
  @origins.faces.push(origin)
  @faces.push(face)
}

// How far to move a corner toward the middle of its face, to make room for a ring of hexagons. It's
// a half in a honeycomb, and goes down as the sides get more, so that the hexagons keep their
// shape.
internal fn inset_fraction(face: Face) -> F64 { 1.0 - F64(0.5).pow(6.0 / F64(face.corners.size)) }

// Adds a smaller copy of each of the parent's faces, from runs that have a corner and an edge for
// each of the parent's sides.
internal fn Draft.add_inner_faces(edit self, parent: Mesh, first_corner: Size, first_edge: Size) {
  for face in 0..parent.faces.size {
    border = sides_of_face(parent, face)
    @add_face(:face(face), Face {
      corners: border.map(side => first_corner + side.index),
      edges: border.map(side => first_edge + side.index),
    })
  }
}

internal fn Draft.finish(take self) -> Child {
  proved require @corners.size - @origins.edges.size + @faces.size == 2

  Draft { corners, faces, origins } = take self
  Child { mesh: assemble(corners, origins.edges.size, faces), origins }
}
