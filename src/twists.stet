// The steps that twist a solid, and so make it differ from its mirror image. Each bends the
// parent's edges into zigzags, and they differ in how they fill the faces.

import ./draft { Child, Draft, inset_fraction }
import ./mesh { Face, Mesh, onto_sphere }
import ./sides { Side, all_sides }

// The first numbers of the elements that replace the edges. A side's `stub` leads from its start to
// its `bend`, and an edge's `bridge` joins the bends of its two sides.
data Zigzags { bend: Size, stub: Size, bridge: Size }

fn add_zigzags(edit draft: Draft, parent: Mesh, sides: [Side]) -> Zigzags {
  proved require draft.parent == parent.counts()
  proved require every side in sides { side.edge < parent.edges.size }

  middles = parent.faces.map(face => parent.middle(face))
  bend = draft.add_corners(sides.size, at => {
    side = sides[at]
    third = parent.corners[side.from].mix(parent.corners[side.to], 1.0 / 3.0)
    (:edge(side.edge), onto_sphere(third.mix(middles[side.face], 0.25)))
  })

  stub = draft.add_edges(sides.size, at => :edge(sides[at].edge))
  bridge = draft.add_edges(parent.edges.size, edge => :edge(edge))
  Zigzags { bend, stub, bridge }
}

// The path from a side's bend, through the corner that the side leads to, to the next side's bend.
fn Zigzags.corners_after(self, side: Side) -> List<Size> {
  [@bend + side.index, @bend + side.twin, side.to, @bend + side.next]
}

fn Zigzags.edges_after(self, side: Side) -> List<Size> {
  [@bridge + side.edge, @stub + side.twin, @stub + side.next]
}

// Splits each face into pentagons that meet at its middle.
internal fn gyro(parent: Mesh) -> Child {
  claim result.mesh.corners.size == parent.corners.size + 2 * parent.edges.size + parent.faces.size
  claim result.mesh.edges.size == 5 * parent.edges.size
  claim result.mesh.faces.size == 2 * parent.edges.size
  claim result.descends_from(parent)

  sides = all_sides(parent)
  var draft = Draft.keeping_corners(parent)
  zigzags = add_zigzags(edit draft, parent, sides)
  hub = draft.add_corners(parent.faces.size, face => {
    (:face(face), onto_sphere(parent.middle(parent.faces[face])))
  })

  spoke = draft.add_edges(sides.size, at => :face(sides[at].face))

  for side in sides {
    draft.add_face(:face(side.face), Face {
      corners: zigzags.corners_after(side) + [hub + side.face],
      edges: zigzags.edges_after(side) + [spoke + side.next, spoke + side.index],
    })
  }

  draft.finish()
}

// Turns each face, and surrounds it with four-sided blades.
internal fn propeller(parent: Mesh) -> Child {
  claim result.mesh.corners.size == parent.corners.size + 2 * parent.edges.size
  claim result.mesh.edges.size == 5 * parent.edges.size
  claim result.mesh.faces.size == parent.faces.size + 2 * parent.edges.size
  claim result.descends_from(parent)

  sides = all_sides(parent)
  var draft = Draft.keeping_corners(parent)
  zigzags = add_zigzags(edit draft, parent, sides)
  rim = draft.add_edges(sides.size, at => :face(sides[at].face))

  draft.add_inner_faces(parent, zigzags.bend, rim)
  for side in sides {
    draft.add_face(:face(side.face), Face {
      corners: zigzags.corners_after(side),
      edges: zigzags.edges_after(side) + [rim + side.index],
    })
  }

  draft.finish()
}

// Shrinks and turns each face, and surrounds it with hexagons.
internal fn whirl(parent: Mesh) -> Child {
  claim result.mesh.corners.size == parent.corners.size + 4 * parent.edges.size
  claim result.mesh.edges.size == 7 * parent.edges.size
  claim result.mesh.faces.size == parent.faces.size + 2 * parent.edges.size
  claim result.descends_from(parent)

  sides = all_sides(parent)
  middles = parent.faces.map(face => parent.middle(face))
  var draft = Draft.keeping_corners(parent)
  zigzags = add_zigzags(edit draft, parent, sides)
  insets = sides.map(side => {
    bend = draft.corners[zigzags.bend + side.index]
    bend.mix(middles[side.face], inset_fraction(parent.faces[side.face]))
  })

  inset = draft.add_corners(sides.size, at => (:face(sides[at].face), onto_sphere(insets[at])))
  spoke = draft.add_edges(sides.size, at => :face(sides[at].face))
  rim = draft.add_edges(sides.size, at => :face(sides[at].face))

  draft.add_inner_faces(parent, inset, rim)
  for side in sides {
    draft.add_face(:face(side.face), Face {
      corners: zigzags.corners_after(side) + [inset + side.next, inset + side.index],
      edges: zigzags.edges_after(side) + [spoke + side.next, rim + side.index, spoke + side.index],
    })
  }

  draft.finish()
}
