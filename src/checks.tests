// Checks that the tests share. They work from the faces' corners, as a program that loads the mesh
// would, and use none of the package's own logic.

import math { pi }
import ./domes { Dome }
import ./mesh { Face, Mesh, Point }
import ./pieces { Panel }

// Expects one surface with no holes, fins, doubled edges or pinched corners, shaped like a ball.
pub fn expect_closed(mesh: Mesh) {
  // For each two corners in a row around a face, the corner that comes after them.
  var following = Map<(Size, Size), Size>(), neighbors = Map<Size, List<Size>>()
  for face in mesh.faces {
    n = face.corners.size
    expect n >= 3 and Set.of(face.corners).size == n
    for at, from in face.corners {
      to = face.corners[(at + 1) % n]
      expect not following.has((from, to))
      following[(from, to)] = face.corners[(at + 2) % n]
      neighbors.get_or_insert(from, []).push(to)
    }
  }

  for (from, to), _ in following { expect following.has((to, from)) }
  expect following.size == 2 * mesh.edges.size and neighbors.size == mesh.corners.size
  expect neighbors.size - following.size / 2 + mesh.faces.size == 2

  // Stepping from face to face around a corner has to reach all of its edges.
  for corner, others in neighbors {
    var reached = Set<Size>(), other = others[0]
    for _ in others {
      reached.add(other)
      other = following.get((other, corner)) else panic("it was checked above")
    }

    expect reached.size == others.size and others.size >= 3
  }

  var connected = Set.of<Size>([0]), waiting: List<Size> = [0]
  while waiting.pop() is some(corner) {
    for other in (neighbors.get(corner) else panic("every corner is used")) {
      if not connected.has(other) { waiting.push(other) }
      connected.add(other)
    }
  }

  expect connected.size == mesh.corners.size
}

// Expects every face to go counterclockwise, as seen from outside.
pub fn expect_outward(mesh: Mesh) {
  for face in mesh.faces { expect area(mesh, face).dot(middle(mesh, face)) > 0.0 }
}

pub fn middle(mesh: Mesh, face: Face) -> Point {
  var sum = Point.zero()
  for corner in face.corners { sum += mesh.corners[corner] }
  sum / F64(face.corners.size)
}

// A vector at right angles to the face, whose length is its area.
pub fn area(mesh: Mesh, face: Face) -> Point {
  points = face.corners.map(corner => mesh.corners[corner])
  var sum = Point.zero()
  for at in 2..points.size {
    sum += (points[at - 1] - points[0]).cross(points[at] - points[0])
  }

  sum / 2.0
}

pub fn edge_lengths(mesh: Mesh) -> List<F64> {
  mesh.edges.map(edge => (mesh.corners[edge.from] - mesh.corners[edge.to]).length())
}

pub fn is_near(a: F64, b: F64, tolerance: F64 = 1e-9) -> Bool { (a - b).abs() <= tolerance }

pub fn expect_same_corners(a: Mesh, b: Mesh) {
  for index, corner in a.corners { expect is_near((corner - b.corners[index]).length(), 0.0) }
}

pub fn has_equal_edges(mesh: Mesh) -> Bool {
  lengths = edge_lengths(mesh)
  lengths.all(length => is_near(length, lengths[0]))
}

// Describes the faces as pairs of a number of sides and how many faces have that many.
pub fn faces_by_sides(mesh: Mesh) -> List<(Int, Int)> {
  var counts = Map<Int, Int>()
  for face in mesh.faces { counts.increment(face.corners.size) }
  counts.map((sides, count) => (sides, count)).sorted()
}

// Expects the faces, as seen from the origin, to cover the sky exactly once.
pub fn expect_single_cover(mesh: Mesh) {
  var total = 0.0
  for face in mesh.faces {
    c = middle(mesh, face).normalize_or_zero()
    for at, corner in face.corners {
      a = mesh.corners[corner].normalize_or_zero()
      b = mesh.corners[face.corners[(at + 1) % face.corners.size]].normalize_or_zero()
      solid_angle = 2.0 * a.dot(b.cross(c)).atan2(1.0 + a.dot(b) + b.dot(c) + c.dot(a))
      expect solid_angle > 0.0
      total += solid_angle
    }
  }

  expect is_near(total, 4.0 * pi)
}

// No recipe builds this, and it can't be relaxed, since its corners are all in one place.
pub fn collapsed(take mesh: Mesh) -> Mesh {
  mesh.move_corners(List.filled(mesh.corners.size, mesh.corners[0]))
  mesh
}

// Whether a walk around the panel turns right at this corner, seen along the line through its hub
// and the center. A turn of under a billionth of a radian is straight.
pub fn looks_inward(dome: Dome, panel: Panel, at: Size) -> Bool {
  size = panel.hubs.size
  places = [at + size - 1, at, at + 1].map(step => dome.hubs[panel.hubs[step % size]].place)
  up = places[1].normalize_or_zero()
  left = up.cross(places[1] - places[0]).normalize_or_zero()
  onward = places[2] - places[1]
  onward.dot(left).atan2(onward.dot(left.cross(up))) < -1e-9
}
