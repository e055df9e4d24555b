// Divides a solid's faces into rows, from the top down, as dome builders count them.

import ./mesh { Mesh, Point }
import ./sides { all_sides, sides_by_corner }

// Lists the faces of each row. After the first, a row is the remaining faces that share a corner
// with the row before.
pub fn find_rows(mesh: Mesh) -> List<List<Size>> {
  sides = all_sides(mesh)
  faces_around = sides_by_corner(mesh, sides).map(fan => fan.map(at => sides[at].face))

  var rows = List<List<Size>>(), row = first_row(mesh, faces_around)
  var is_taken = List.filled(mesh.faces.size, false)
  for face in row { is_taken[face] = true }

  // A pyramid's apex is a corner of nearly every face, so each corner is only visited once.
  var is_visited = List.filled(mesh.corners.size, false)
  while not row.is_empty() {
    var next = List<Size>()
    for corner in row.flat_map(face => mesh.faces[face].corners) {
      if replace(edit is_visited[corner], true) { continue }
      for face in faces_around[corner] {
        if not replace(edit is_taken[face], true) { next.push(face) }
      }
    }

    rows.push(replace(edit row, next))
  }

  rows
}

// The z axis leaves every solid through a corner or the middle of a face, apart from rounding. That
// needn't be its highest point, since the top may be in a dent.
fn first_row(mesh: Mesh, faces_around: [List<Size>]) -> List<Size> {
  points = mesh.corners + mesh.faces.map(face => mesh.middle(face))
  top = points.find_min_by(angle_from_top) else panic("every solid has corners")
  if top < mesh.corners.size { faces_around[top] } else { [top - mesh.corners.size] }
}

fn angle_from_top(point: Point) -> F64 { point.xy().length().atan2(point.z) }
