// Cuts the top rows from a solid, and joins them up as hubs, struts and panels.

import ./domes { Dome, is_only_rim, is_rim_link }
import ./loops { starting_at }
import ./mesh { Edge, Mesh }
import ./pieces { Hub, Panel, Strut }
import ./rows { find_rows }
import ./selection { Selection }
import ./sides { Side, all_sides, sides_by_corner }

// The cut would take no rows, or leave none. `row_count` is how many the solid has.
pub data RowsOutOfRange { rows: Int, row_count: Size }

RowsOutOfRange is Shown {
  fn text(self) -> Text {
    "a dome has to take some of the solid's {@row_count} rows and leave some, so it can't have {@rows}"
  }
}

// The cut would leave several holes, or a rim that passes some hub twice.
pub data BrokenRim { rows: Int }

BrokenRim is Shown {
  fn text(self) -> Text {
    "the rim below row {@rows} isn't a single loop that passes each hub once"
  }
}

// Each hub, strut and panel is one of the mesh's corners, edges and faces, placed and joined as it
// is.
pub spec fn is_cut_from(dome: Dome, mesh: Mesh) -> Bool {
  (every hub in dome.hubs {
    hub.corner < mesh.corners.size and identical(hub.place, mesh.corners[hub.corner])
  })
    and (every strut in dome.struts { lies_on_edge(strut, dome.hubs, mesh) })
    and (every panel in dome.panels { lies_on_face(panel, dome.hubs, dome.struts, mesh) })
}

spec fn lies_on_edge(strut: Strut, hubs: [Hub], mesh: Mesh) -> Bool {
  mesh.edges.get(strut.edge) is some(edge)
    and hubs.get(strut.from) is some(from)
    and hubs.get(strut.to) is some(to)
    and ((from.corner == edge.from and to.corner == edge.to)
      or (from.corner == edge.to and to.corner == edge.from))
}

spec fn lies_on_face(panel: Panel, hubs: [Hub], struts: [Strut], mesh: Mesh) -> Bool {
  mesh.faces.get(panel.face) is some(face)
    and panel.hubs.size == face.corners.size
    and panel.struts.size == face.edges.size
    and (every at, hub in panel.hubs { hub < hubs.size and hubs[hub].corner == face.corners[at] })
    and (every at, strut in panel.struts {
      strut < struts.size and struts[strut].edge == face.edges[at]
    })
}

pub fn cut(mesh: Mesh, rows: Int) -> Dome {
  claim if succeeds { is_cut_from(result, mesh) }
  claim (fails RowsOutOfRange(_)) == (rows <= 0 or rows >= find_rows(mesh).size)
  claim if fails RowsOutOfRange(refusal) { refusal.row_count == find_rows(mesh).size }

  all_rows = find_rows(mesh)
  if not (0 < rows < all_rows.size) { fail RowsOutOfRange { rows, row_count: all_rows.size } }

  var is_panel = List.filled(mesh.faces.size, false)
  for row in all_rows[..rows] {
    for face in row { is_panel[face] = true }
  }

  dome_of(mesh, is_panel) else fail BrokenRim { rows }
}

// Returns none if these faces don't have a single rim.
fn dome_of(mesh: Mesh, is_panel: [Bool]) -> Dome? {
  claim if result is some(dome) { is_cut_from(dome, mesh) }

  sides = all_sides(mesh)
  fans = sides_by_corner(mesh, sides)
  faces = Selection(is_panel)
  edges = Selection(mesh.edges.map(edge => is_panel[edge.left] or is_panel[edge.right]))
  corners = Selection(fans.map(fan => fan.any(at => is_panel[sides[at].face])))

  hubs = corners.chosen.map(corner => Hub {
    corner,
    place: mesh.corners[corner],
    struts: struts_around(fans[corner].map(at => sides[at]), faces, edges),
  })

  struts = edges.chosen.map(edge => strut_on(mesh, edge, corners, faces))
  panels = faces.chosen.map(face => Panel {
    face,
    hubs: mesh.faces[face].corners.map(corner => corners.number(corner)),
    struts: mesh.faces[face].edges.map(edge => edges.number(edge)),
  })

  domes.assemble(hubs, struts, panels, try find_rim(hubs.size, struts))
}

// Takes the sides that leave a corner, counterclockwise. If there's a gap among the panels between
// them, the struts start after it.
fn struts_around(fan: [Side], faces: Selection, edges: Selection) -> List<Size> {
  start = if fan.find_last_where(side => faces.find(side.face) is none) is some(gap) {
    gap + 1
  } else {
    0
  }

  starting_at(fan, start).filter_map(side => edges.find(side.edge))
}

// A strut leads the same way as its edge, unless that would leave no panel on its left.
fn strut_on(mesh: Mesh, edge: Size, corners: Selection, faces: Selection) -> Strut {
  Edge { from, to, left, right } = mesh.edges[edge]
  (start, end) = (corners.number(from), corners.number(to))
  match faces.find(left) {
    some(panel) => Strut { edge, from: start, to: end, left: panel, right: faces.find(right) }
    none => Strut { edge, from: end, to: start, left: faces.number(right), right: none }
  }
}

// Follows the rim struts around from the lowest-numbered hub. Returns none unless they form a
// single loop that passes no hub twice.
fn find_rim(hub_count: Size, struts: [Strut]) -> List<Size>? {
  claim if result is some(rim) { is_only_rim(rim, struts) }

  rim_struts = struts.filter(strut => strut.is_on_rim())
  var next: List<Size?> = List.filled(hub_count, none)
  for strut in rim_struts {
    invariant every from, link in next {
      if link is some(to) { is_rim_link(struts, from, to) }
    }

    next[strut.from] = strut.to
  }

  // Each link is used up as it's followed, so a loop that misses some struts runs out too soon.
  first = try next.find_where(link => link is not none)
  var rim = List<Size>(), hub: Size = first
  for count in 0..rim_struts.size {
    invariant every from, link in next {
      if link is some(to) { is_rim_link(struts, from, to) }
    }

    invariant rim.size == count and (rim.first() else hub) == first
    invariant every passed in rim { passed < next.size and next[passed] is none }
    invariant every at, passed in rim {
      every before in 0..at { rim[before] != passed }
    }

    invariant every at, passed in rim { is_rim_link(struts, passed, rim.get(at + 1) else hub) }

    rim.push(hub)
    hub = try next[hub].take()
  }

  if hub == first { rim } else { none }
}
