// A solid that a step is still drawing, with a record of where each new element came from.

import ./mesh { Counts, Face, Mesh, Point, assemble }
import ./sides { sides_of_face }

// A corner, an edge or a face of some solid, by its position in that solid's mesh.
pub type Element = corner(Size) | edge(Size) | face(Size)

// Whether a solid with these counts has such an element.
pub spec fn is_element_of(element: Element, counts: Counts) -> Bool {
  match element {
    :corner(index) => index < counts.corners
    :edge(index) => index < counts.edges
    :face(index) => index < counts.faces
  }
}

// For each element of a new solid, the element of its parent that it came from. That's the one that
// it replaces, or else the edge or the face that it was drawn on.
internal data Origins {
  corners: List<Element> = [],
  edges: List<Element> = [],
  faces: List<Element> = [],
}

internal spec fn Origins.are_in(self, parent: Counts) -> Bool {
  (every origin in @corners { is_element_of(origin, parent) })
    and (every origin in @edges { is_element_of(origin, parent) })
    and (every origin in @faces { is_element_of(origin, parent) })
}

// Whether there's one origin for each element of a solid with these counts.
internal spec fn Origins.cover(self, child: Counts) -> Bool {
  @corners.size == child.corners and @edges.size == child.edges and @faces.size == child.faces
}

internal data Child { mesh: Mesh, origins: Origins }

// Every element of the child has an origin, and the parent has that element.
internal spec fn Child.descends_from(self, parent: Mesh) -> Bool {
  @origins.cover(@mesh.counts()) and @origins.are_in(parent.counts())
}

internal type Draft {
  internal readonly corners: List<Point> = [],
  internal readonly faces: List<Face> = [],
  internal readonly origins: Origins = Origins {},
  internal readonly parent: ProofOnly<Counts>,
}
  claim @origins.corners.size == @corners.size and @origins.faces.size == @faces.size
  claim @origins.are_in(@parent)

internal fn Draft.new(parent: Mesh) -> Draft { Draft { parent: proof_only(parent.counts()) } }

// Starts with the parent's corners, under the same numbers.
internal fn Draft.keeping_corners(parent: Mesh) -> Draft {
  var draft = Draft(parent)
  _ = draft.add_corners(parent.corners.size, index => (:corner(index), parent.corners[index]))
  draft
}

// Adds a run of corners, and returns the number of the first.
internal fn Draft.add_corners(edit self, count: Size, make: fn(Size) -> (Element, Point)) -> Size {
  proved require every index in 0..count {
    if make(index) returns made { is_element_of(made.0, @parent) }
  }

  first = @corners.size
  for index in 0..count {
    (origin, point) = make(index)
    @origins.corners.push(origin)
    @corners.push(point)
  }

  first
}

// Sets aside numbers for a run of edges, and returns the first. The faces say where they lead.
internal fn Draft.add_edges(edit self, count: Size, origin: fn(Size) -> Element) -> Size {
  proved require every index in 0..count {
    if origin(index) returns element { is_element_of(element, @parent) }
  }

  first = @origins.edges.size
  for index in 0..count { @origins.edges.push(origin(index)) }
  first
}

internal fn Draft.add_face(edit self, origin: Element, take face: Face) {
  proved require is_element_of(origin, @parent)

  @origins.faces.push(origin)
  @faces.push(face)
}

// How far to move a corner toward the middle of its face, to make room for a ring of hexagons. It's
// a half in a honeycomb, and goes down as the sides get more, so that the hexagons keep their
// shape.
internal fn inset_fraction(face: Face) -> F64 { 1.0 - F64(0.5).pow(6.0 / F64(face.corners.size)) }

// Adds a smaller copy of each of the parent's faces, from runs that have a corner and an edge for
// each of the parent's sides.
internal fn Draft.add_inner_faces(edit self, parent: Mesh, first_corner: Size, first_edge: Size) {
  proved require @parent == parent.counts()

  for face in 0..parent.faces.size {
    border = sides_of_face(parent, face)
    @add_face(:face(face), Face {
      corners: border.map(side => first_corner + side.index),
      edges: border.map(side => first_edge + side.index),
    })
  }
}

internal fn Draft.finish(take self) -> Child {
  proved require @corners.size - @origins.edges.size + @faces.size == 2
  claim result.origins.cover(result.mesh.counts()) and result.origins.are_in(old @parent)

  Draft { corners, faces, origins, .. } = take self
  Child { mesh: assemble(corners, origins.edges.size, faces), origins }
}
