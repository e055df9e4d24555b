// Splits each triangle into a grid of smaller ones, as a geodesic dome does.

import ./draft { Child, Draft }
import ./mesh { Face, Mesh }
import ./sides { Side, sides_of_face }

// The number of pieces that each edge is split into.
pub type Frequency = Int where it >= 1

// A point of a triangle's grid, by its steps from the first corner toward the second and the third.
data Cell { along: Size, up: Size }

// One of the parent's triangles, with the first numbers of the runs that its grid uses.
data Grid {
  frequency: Frequency,
  border: List<Side>,
  edge_corners: Size,
  inner_corners: Size,
  edge_pieces: Size,
  inner_edges: Size,
}

// The new corners lie in the parent's flat faces. Relaxing moves them out to the sphere.
internal fn subdivide(parent: Mesh, n: Frequency) -> Child {
  // A face has at least three sides, so this means that they're all triangles.
  proved require 2 * parent.edges.size == 3 * parent.faces.size
  claim 2 * result.mesh.corners.size == 2 * parent.corners.size + (n * n - 1) * parent.faces.size
  claim result.mesh.edges.size == n * n * parent.edges.size
  claim result.mesh.faces.size == n * n * parent.faces.size
  claim result.descends_from(parent)

  upright = cells(n)
  inverted = cells(n - 1)
  inner = cells(max(n - 2, 0))

  var draft = Draft.keeping_corners(parent)
  edge_corners = draft.add_corners(parent.edges.size * (n - 1), at => {
    edge = parent.edges[at / (n - 1)]
    fraction = F64(at % (n - 1) + 1) / F64(n)
    (:edge(at / (n - 1)), parent.corners[edge.from].mix(parent.corners[edge.to], fraction))
  })

  inner_corners = draft.add_corners(parent.faces.size * inner.size, at => {
    face = at / inner.size
    cell = inner[at % inner.size]
    [a, b, c] = parent.faces[face].corners else panic("every face is a triangle")
    toward_b = (parent.corners[b] - parent.corners[a]) * F64(cell.along + 1)
    toward_c = (parent.corners[c] - parent.corners[a]) * F64(cell.up + 1)
    (:face(face), parent.corners[a] + (toward_b + toward_c) / F64(n))
  })

  // Each edge inside a grid belongs to exactly one of its inverted triangles.
  edges_per_grid = 3 * inverted.size
  edge_pieces = draft.add_edges(parent.edges.size * n, at => :edge(at / n))
  inner_edges =
    draft.add_edges(parent.faces.size * edges_per_grid, at => :face(at / edges_per_grid))

  for face in 0..parent.faces.size {
    invariant draft.faces.size == face * (upright.size + inverted.size)

    grid = Grid {
      frequency: n,
      border: sides_of_face(parent, face),
      edge_corners,
      inner_corners: inner_corners + face * inner.size,
      edge_pieces,
      inner_edges: inner_edges + face * edges_per_grid,
    }

    for cell in upright { draft.add_face(:face(face), grid.upright_triangle(cell)) }
    for cell in inverted { draft.add_face(:face(face), grid.inverted_triangle(cell)) }
  }

  draft.finish()
}

// Lists a triangle of cells a row at a time, starting with the longest row.
fn cells(rows: Size) -> List<Cell> {
  claim 2 * result.size == rows * (rows + 1)

  var list = List<Cell>()
  for up in 0..rows {
    invariant 2 * list.size == up * (2 * rows - up + 1)

    list.append(List.filled_by(rows - up, along => Cell { along, up }))
  }

  list
}

// Returns a cell's position in `cells(rows)`.
fn position(along: Int, up: Int, rows: Int) -> Size { up * (2 * rows - up + 1) / 2 + along }

fn Grid.upright_triangle(self, cell: Cell) -> Face {
  Cell { along, up } = cell
  last = @frequency - 1
  Face {
    corners: [@corner(along, up), @corner(along + 1, up), @corner(along, up + 1)],
    edges: [
      if up == 0 { @piece(@border[0], along) } else { @first_edge(along, up - 1) + 1 },
      if along + up == last { @piece(@border[1], up) } else { @first_edge(along, up) + 2 },
      if along == 0 { @piece(@border[2], last - up) } else { @first_edge(along - 1, up) },
    ],
  }
}

fn Grid.inverted_triangle(self, cell: Cell) -> Face {
  Cell { along, up } = cell
  first = @first_edge(along, up)
  Face {
    corners: [@corner(along + 1, up), @corner(along + 1, up + 1), @corner(along, up + 1)],
    edges: [first, first + 1, first + 2],
  }
}

// The first of an inverted triangle's three edges.
fn Grid.first_edge(self, along: Int, up: Int) -> Size {
  @inner_edges + 3 * position(along, up, @frequency - 1)
}

fn Grid.corner(self, along: Int, up: Int) -> Size {
  if up == 0 { return @corner_on(@border[0], along) }
  if along + up == @frequency { return @corner_on(@border[1], up) }
  if along == 0 { return @corner_on(@border[2], @frequency - up) }
  @inner_corners + position(along - 1, up - 1, @frequency - 2)
}

// An edge's corners and pieces are numbered in its own direction, so that both its faces agree.
fn Grid.corner_on(self, side: Side, steps: Int) -> Size {
  if steps == 0 { return side.from }
  if steps == @frequency { return side.to }
  steps_on_edge = if side.is_forward() { steps } else { @frequency - steps }
  @edge_corners + side.edge * (@frequency - 1) + steps_on_edge - 1
}

fn Grid.piece(self, side: Side, steps: Int) -> Size {
  @edge_pieces
    + side.edge * @frequency
    + if side.is_forward() { steps } else { @frequency - 1 - steps }
}
