// The shapes that recipes start from. Their corners are on the unit sphere, around the z axis.

import math { pi, tau }
import vectors { vec3 }
import ./mesh { Counts, Face, Mesh, Point, assemble }

// The number of sides that a seed's base has.
pub type Sides = Int where it >= 3

// A base that's a third of the way down makes the three-sided pyramid regular, and keeps the origin
// inside every pyramid.
internal fn pyramid(n: Sides) -> Mesh {
  claim result.corners.size == n + 1 and result.edges.size == 2 * n and result.faces.size == n + 1

  apex = n
  slope = n  // The base's edges are numbered first, and then the sloping ones.
  walls = List.filled_by(n, i => {
    next = (i + 1) % n
    Face { corners: [i, next, apex], edges: [i, slope + next, slope + i] }
  })

  assemble(ring(n, -1.0 / 3.0) + [vec3(0.0, 0.0, 1.0)], 2 * n, walls + [floor(n)])
}

// Two regular polygons that are joined by squares.
internal fn prism(n: Sides) -> Mesh {
  claim result.corners.size == 2 * n and result.edges.size == 3 * n and result.faces.size == n + 2

  half_side = (pi / F64(n)).sin()
  height = half_side / (1.0 + half_side * half_side).sqrt()

  top = n
  upright = 2 * n
  walls = List.filled_by(n, i => {
    next = (i + 1) % n
    Face {
      corners: [i, next, top + next, top + i],
      edges: [i, upright + next, top + i, upright + i],
    }
  })

  assemble(ring(n, -height) + ring(n, height), 3 * n, walls + [floor(n), roof(n)])
}

// Two regular polygons that are joined by equilateral triangles.
internal fn antiprism(n: Sides) -> Mesh {
  claim result.corners.size == 2 * n and result.edges.size == 4 * n
  claim result.faces.size == 2 * n + 2

  assemble(staggered_rings(n), 4 * n, zigzag_band(n) + [floor(n), roof(n)])
}

// A five-sided antiprism with a pyramid on each end, so that it has a corner on top as a dome does.
internal fn icosahedron() -> Mesh {
  claim result.counts() == Counts { corners: 12, edges: 30, faces: 20 }

  (top, south_pole, north_pole) = (5, 10, 11)
  (south_spoke, north_spoke) = (20, 25)
  south_cap = List.filled_by(5, i => {
    next = (i + 1) % 5
    Face { corners: [next, i, south_pole], edges: [i, south_spoke + i, south_spoke + next] }
  })

  north_cap = List.filled_by(5, i => {
    next = (i + 1) % 5
    Face {
      corners: [top + i, top + next, north_pole],
      edges: [top + i, north_spoke + next, north_spoke + i],
    }
  })

  corners = staggered_rings(5) + [vec3(0.0, 0.0, -1.0), vec3(0.0, 0.0, 1.0)]
  assemble(corners, 30, zigzag_band(5) + south_cap + north_cap)
}

// Points around the sphere at height z, starting `offset` places past the x axis.
fn ring(n: Sides, z: F64, offset: F64 = 0.0) -> List<Point> {
  radius = (1.0 - z * z).sqrt()
  List.filled_by(n, i => {
    angle = tau * (F64(i) + offset) / F64(n)
    vec3(radius * angle.cos(), radius * angle.sin(), z)
  })
}

fn staggered_rings(n: Sides) -> List<Point> {
  // On rings of radius 1, this is half the gap that makes the triangles equilateral.
  half_gap = ((1.5 * pi / F64(n)).sin() * (0.5 * pi / F64(n)).sin()).sqrt()
  height = half_gap / (1.0 + half_gap * half_gap).sqrt()
  ring(n, -height) + ring(n, height, offset: 0.5)
}

fn zigzag_band(n: Sides) -> List<Face> {
  (top, rising, falling) = (n, 2 * n, 3 * n)
  upward = List.filled_by(n, i => {
    Face { corners: [i, (i + 1) % n, top + i], edges: [i, falling + i, rising + i] }
  })

  downward = List.filled_by(n, i => {
    next = (i + 1) % n
    Face { corners: [next, top + next, top + i], edges: [rising + next, top + i, falling + i] }
  })

  upward + downward
}

// The lower ring has the first n corners and edges, and the upper ring has the next n.
fn floor(n: Sides) -> Face {
  Face { corners: List.filled_by(n, i => (n - i) % n), edges: List.filled_by(n, i => n - 1 - i) }
}

fn roof(n: Sides) -> Face {
  Face { corners: List.filled_by(n, i => n + i), edges: List.filled_by(n, i => n + i) }
}
