fn tetrahedron_faces() -> List<Face> {
  [
    Face { corners: [0, 1, 3], edges: [0, 4, 3] },
    Face { corners: [1, 2, 3], edges: [1, 5, 4] },
    Face { corners: [2, 0, 3], edges: [2, 3, 5] },
    Face { corners: [2, 1, 0], edges: [1, 0, 2] },
  ]
}

test "each edge learns its ends and its two faces" {
  mesh = assemble(List.filled(4, Point.zero()), 6, tetrahedron_faces())
  expect mesh.counts() == Counts { corners: 4, edges: 6, faces: 4 }
  expect mesh.edges[0] == Edge { from: 0, to: 1, left: 0, right: 3 }
  expect mesh.edges[5] == Edge { from: 2, to: 3, left: 1, right: 2 }
}

test "a hole is caught" {
  var faces = tetrahedron_faces()
  _ = faces.remove(each(0..4))
  expect find_edges(4, 6, faces) is none
}

test "a third face on an edge is caught" {
  faces = tetrahedron_faces()
  expect find_edges(4, 6, faces + [faces[each(0..4)]]) is none
}

test "a face that's inside out is caught" {
  var faces = tetrahedron_faces()
  faces[3] = Face { corners: [0, 1, 2], edges: [0, 1, 2] }
  expect find_edges(4, 6, faces) is none
}

test "any one wrong corner or edge is caught" {
  var faces = tetrahedron_faces()
  edit face = faces[each(0..4)]
  edit numbers = if each(true, false) { face.corners } else { face.edges }
  at = each(0..3)
  numbers[at] = (numbers[at] + each(1..7)) % 7
  expect find_edges(4, 6, faces) is none
}

test "a corner that doesn't exist is caught" {
  expect find_edges(3, 6, tetrahedron_faces()) is none
}
