import ./checks { middle }
import ./samples { ball, flat, rough }

fn row_sizes(text: Str) -> List<Int> { find_rows(rough(text).mesh).map(row => row.size) }

test row_sizes {
  "T"   => [3, 1]
  "C"   => [1, 4, 1]
  "I"   => [5, 10, 5]
  "Y9"  => [9, 1]
  "dY9" => [1, 9]
  "oC"  => [4, 8, 8, 4]
  "tI"  => [1, 5, 10, 10, 5, 1]
  "u2I" => [5, 15, 20, 20, 15, 5]
  "u3I" => [5, 15, 25, 30, 30, 30, 25, 15, 5]
}

fn is_on_top(point: Point) -> Bool { point.z > 0.0 and point.xy().length() < 1e-9 }

// Follows the rule for rows word for word, and slowly.
fn plain_rows(mesh: Mesh) -> List<List<Size>> {
  var remaining: List<Size> = List.filled_by(mesh.faces.size, face => face)
  var rows = List<List<Size>>()
  var row = remaining.filter(face => {
    is_on_top(middle(mesh, mesh.faces[face]))
      or mesh.faces[face].corners.any(corner => is_on_top(mesh.corners[corner]))
  })

  while not row.is_empty() {
    rows.push(row)
    remaining.retain(face => not row.has(face))
    corners = Set.of(row.flat_map(face => mesh.faces[face].corners))
    row = remaining.filter(face => mesh.faces[face].corners.any(corner => corners.has(corner)))
  }

  expect remaining.is_empty()
  rows
}

test "rows start on the z axis and spread by corners, however the solid is shaped" {
  steps = each("", "d", "k", "t", "a", "c", "g", "rp", "w", "s", "kt", "dwk")
  text = steps + each("T", "O", "P3", "A7", "Y12")
  for solid in [rough(text), ball(text), flat(text)] {
    expect find_rows(solid.mesh).map(row => row.sorted()) == plain_rows(solid.mesh)
  }
}

test "the first row is on the axis even if other corners are higher" {
  var mesh = rough("u2I").mesh
  rows = find_rows(mesh)
  mesh.move_corners(mesh.corners.map(point => if is_on_top(point) { point * 0.7 } else { point }))
  expect find_rows(mesh) == rows
}
