// The steps that give a solid new faces with no twist, by cutting it or by building on it. Each
// expects its parent's corners on the unit sphere.

import ./draft { Child, Draft, inset_fraction }
import ./mesh { Face, Mesh, onto_sphere }
import ./sides { all_sides, sides_by_corner, sides_of_face }

// Raises a pyramid on each face, with its tip on the sphere.
internal fn kis(parent: Mesh) -> Child {
  claim result.mesh.corners.size == parent.corners.size + parent.faces.size
  claim result.mesh.edges.size == 3 * parent.edges.size
  claim result.mesh.faces.size == 2 * parent.edges.size
  claim result.descends_from(parent)

  sides = all_sides(parent)
  var draft = Draft.keeping_corners(parent)
  tip = draft.add_corners(parent.faces.size, face => {
    (:face(face), onto_sphere(parent.middle(parent.faces[face])))
  })

  base = draft.add_edges(parent.edges.size, edge => :edge(edge))
  slope = draft.add_edges(sides.size, at => :face(sides[at].face))

  for side in sides {
    draft.add_face(:face(side.face), Face {
      corners: [side.from, side.to, tip + side.face],
      edges: [base + side.edge, slope + side.next, slope + side.index],
    })
  }

  draft.finish()
}

// Cuts off each corner, a third of the way along its edges. Each side gets a corner near its start.
internal fn truncate(parent: Mesh) -> Child {
  claim result.mesh.corners.size == 2 * parent.edges.size
  claim result.mesh.edges.size == 3 * parent.edges.size
  claim result.mesh.faces.size == parent.faces.size + parent.corners.size
  claim result.descends_from(parent)

  sides = all_sides(parent)
  var draft = Draft(parent)
  third = draft.add_corners(sides.size, at => {
    side = sides[at]
    (:edge(side.edge), parent.corners[side.from].mix(parent.corners[side.to], 1.0 / 3.0))
  })

  remnant = draft.add_edges(parent.edges.size, edge => :edge(edge))
  cut = draft.add_edges(sides.size, at => :face(sides[at].face))

  for face in 0..parent.faces.size {
    border = sides_of_face(parent, face)
    draft.add_face(:face(face), Face {
      corners: border.flat_map(side => [third + side.index, third + side.twin]),
      edges: border.flat_map(side => [remnant + side.edge, cut + side.next]),
    })
  }

  for corner, fan in sides_by_corner(parent, sides) {
    draft.add_face(:corner(corner), Face {
      corners: fan.map(at => third + at),
      edges: fan.map(at => cut + at),
    })
  }

  draft.finish()
}

// Cuts off each corner so deeply that the cuts meet at the middles of the edges.
internal fn ambo(parent: Mesh) -> Child {
  claim result.mesh.corners.size == parent.edges.size
  claim result.mesh.edges.size == 2 * parent.edges.size
  claim result.mesh.faces.size == parent.faces.size + parent.corners.size
  claim result.descends_from(parent)

  sides = all_sides(parent)
  var draft = Draft(parent)
  middle = draft.add_corners(parent.edges.size, index => {
    edge = parent.edges[index]
    (:edge(index), parent.corners[edge.from].mix(parent.corners[edge.to], 0.5))
  })

  cut = draft.add_edges(sides.size, at => :face(sides[at].face))

  for face in 0..parent.faces.size {
    border = sides_of_face(parent, face)
    draft.add_face(:face(face), Face {
      corners: border.map(side => middle + side.edge),
      edges: border.map(side => cut + side.next),
    })
  }

  for corner, fan in sides_by_corner(parent, sides) {
    draft.add_face(:corner(corner), Face {
      corners: fan.map(at => middle + sides[at].edge),
      edges: fan.map(at => cut + at),
    })
  }

  draft.finish()
}

// Shrinks each face, and replaces each edge with a hexagon.
internal fn chamfer(parent: Mesh) -> Child {
  claim result.mesh.corners.size == parent.corners.size + 2 * parent.edges.size
  claim result.mesh.edges.size == 4 * parent.edges.size
  claim result.mesh.faces.size == parent.faces.size + parent.edges.size
  claim result.descends_from(parent)

  sides = all_sides(parent)
  middles = parent.faces.map(face => parent.middle(face))
  var draft = Draft.keeping_corners(parent)
  inset = draft.add_corners(sides.size, at => {
    side = sides[at]
    fraction = inset_fraction(parent.faces[side.face])
    (:face(side.face), onto_sphere(parent.corners[side.from].mix(middles[side.face], fraction)))
  })

  spoke = draft.add_edges(sides.size, at => :face(sides[at].face))
  rim = draft.add_edges(sides.size, at => :face(sides[at].face))

  draft.add_inner_faces(parent, inset, rim)
  for edge in 0..parent.edges.size {
    left = sides[2 * edge]
    right = sides[left.twin]
    draft.add_face(:edge(edge), Face {
      corners: [
        left.from,
        inset + right.next,
        inset + right.index,
        right.from,
        inset + left.next,
        inset + left.index,
      ],
      edges: [
        spoke + right.next,
        rim + right.index,
        spoke + right.index,
        spoke + left.next,
        rim + left.index,
        spoke + left.index,
      ],
    })
  }

  draft.finish()
}
