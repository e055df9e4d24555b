// A closed surface of corners, edges and faces. Only this module can make one, so its claims hold
// of every mesh that a caller sees.

import vectors { Vec3 }
import ./goals

pub type Point = Vec3<F64>

// Seen from outside, `left` is the face on the left as you go from one corner to the other.
pub data Edge { from: Size, to: Size, left: Size, right: Size }

// The corners go counterclockwise, seen from outside. Edge i leads from corner i to the next one.
pub data Face { corners: List<Size>, edges: List<Size> }

pub data Counts { corners: Size, edges: Size, faces: Size }

pub type Mesh {
  pub readonly corners: List<Point>,
  pub readonly edges: List<Edge>,
  pub readonly faces: List<Face>,
}
  claim @corners.size - @edges.size + @faces.size == 2
  claim every edge in @edges { edge.from < @corners.size and edge.to < @corners.size }
  claim edges_have_two_faces(@edges, @faces)
  claim faces_follow_edges(@edges, @faces)

// Each edge joins two different corners, and two different faces list it.
spec fn edges_have_two_faces(edges: [Edge], faces: [Face]) -> Bool {
  every index, edge in edges {
    edge.from != edge.to
      and edge.left != edge.right
      and edge.left < faces.size
      and edge.right < faces.size
      and faces[edge.left].edges.any(listed => listed == index)
      and faces[edge.right].edges.any(listed => listed == index)
  }
}

// Each face is a closed loop of three or more edges, and each of those names it as one of its two.
spec fn faces_follow_edges(edges: [Edge], faces: [Face]) -> Bool {
  every index, face in faces { follows_edges(edges, face, index) }
}

spec fn follows_edges(edges: [Edge], face: Face, index: Int) -> Bool {
  face.corners.size == face.edges.size >= 3 and every at, edge in face.edges {
    from = face.corners[at]
    to = face.corners[if at + 1 == face.corners.size { 0 } else { at + 1 }]
    edge < edges.size
      and ((edges[edge].left == index and edges[edge].from == from and edges[edge].to == to)
        or (edges[edge].right == index and edges[edge].from == to and edges[edge].to == from))
  }
}

// Where an edge appears in a face's list.
data Place { face: Size, at: Size }

// Joins faces along the edges that they share. Only this package's own code supplies the faces, so
// it panics if they don't close up.
internal fn assemble(take corners: List<Point>, edge_count: Size, take faces: List<Face>) -> Mesh {
  proved require corners.size - edge_count + faces.size == 2
  claim result.corners.size == old corners.size
  claim result.edges.size == edge_count
  claim result.faces.size == old faces.size

  edges = find_edges(corners.size, edge_count, faces) else panic("the faces don't close up")
  Mesh { corners, edges, faces }
}

// Returns the ends and the faces of each edge, or none if the faces don't form a closed surface.
fn find_edges(corner_count: Size, edge_count: Size, faces: [Face]) -> List<Edge>? {
  claim if result is some(edges) {
    edges.size == edge_count
      and edges.all(edge => edge.from < corner_count and edge.to < corner_count)
      and edges_have_two_faces(edges, faces)
      and faces_follow_edges(edges, faces)
  }

  var lefts: List<Place?> = List.filled(edge_count, none)
  var rights: List<Place?> = List.filled(edge_count, none)
  for index, face in faces {
    for at, edge in face.edges {
      place = Place { face: index, at }
      if (try lefts.get(edge)) is none { lefts[edge] = place } else { rights[edge] = place }
    }
  }

  var edges = List<Edge>()
  for index in 0..edge_count {
    edge = try edge_between(faces, index, try lefts[index], try rights[index])
    if edge.from >= corner_count or edge.to >= corner_count { return none }
    edges.push(edge)
  }

  for index, face in faces {
    if not is_loop(edges, face, index) { return none }
  }

  edges
}

fn edge_between(faces: [Face], index: Size, left: Place, right: Place) -> Edge? {
  left_face = try faces.get(left.face)
  right_face = try faces.get(right.face)
  if left_face.edges.get(left.at) != index or right_face.edges.get(right.at) != index {
    return none
  }

  from = try left_face.corners.get(left.at)
  to = try right_face.corners.get(right.at)
  if from == to or left.face == right.face { return none }
  Edge { from, to, left: left.face, right: right.face }
}

fn is_loop(edges: [Edge], face: Face, index: Size) -> Bool {
  claim if result { follows_edges(edges, face, index) }

  size = face.corners.size
  if size < 3 or face.edges.size != size { return false }
  for at, listed in face.edges {
    edge = edges.get(listed) else return false
    ends = (face.corners[at], face.corners[if at + 1 == size { 0 } else { at + 1 }])
    is_left = edge.left == index and ends == (edge.from, edge.to)
    is_right = edge.right == index and ends == (edge.to, edge.from)
    if not (is_left or is_right) { return false }
  }

  true
}

pub fn Mesh.counts(self) -> Counts {
  Counts { corners: @corners.size, edges: @edges.size, faces: @faces.size }
}

// The rule that the type's claims add up to: of all the faces, exactly two border each edge.
pub proof fn each_edge_borders_two_faces(mesh: Mesh, edge: Size, face: Size) {
  require edge < mesh.edges.size, face < mesh.faces.size
  claim mesh.edges[edge].left != mesh.edges[edge].right
  claim mesh.edges[edge].left < mesh.faces.size and mesh.edges[edge].right < mesh.faces.size
  claim mesh.faces[face].edges.has(edge)
    == (face == mesh.edges[edge].left or face == mesh.edges[edge].right)
}

// Moves the corners, and leaves them connected as they were.
internal fn Mesh.move_corners(edit self, take corners: List<Point>) {
  require corners.size == @corners.size

  @corners = corners
}

// Moves every corner straight out to the unit sphere.
internal fn Mesh.push_to_sphere(edit self) { @move_corners(@corners.map(onto_sphere)) }

pub fn Mesh.length(self, edge: Edge) -> F64 { (@corners[edge.to] - @corners[edge.from]).length() }

// The mean of a face's corners.
pub fn Mesh.middle(self, face: Face) -> Point {
  claim identical(result, goals.total(self, face.corners) / F64(face.corners.size))

  var sum = Point.zero()
  for at, corner in face.corners {
    invariant identical(sum, goals.total(self, face.corners[..at]))

    sum += @corners[corner]
  }

  sum / F64(face.corners.size)
}

// Moves a point straight out from the origin, or in, until it's on the unit sphere.
internal fn onto_sphere(point: Point) -> Point {
  point.normalize() else panic("every solid surrounds the origin, and none of it touches it")
}
