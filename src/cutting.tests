import math { tau }
import ./checks { is_near }
import ./samples { ball, domes_of, each_solid }

// Whether the edges that border just one of these faces are all joined up, two at each corner.
fn has_one_rim(mesh: Mesh, faces: [Size]) -> Bool {
  rim = mesh.edges.filter(edge => faces.has(edge.left) != faces.has(edge.right))
  ends = rim.flat_map(edge => [edge.from, edge.to])
  var reached = Set.of([ends[0]])
  for _ in rim {
    for edge in rim {
      if reached.has(edge.from) or reached.has(edge.to) { reached.extend([edge.from, edge.to]) }
    }
  }

  ends.all(corner => ends.count(other => other == corner) == 2 and reached.has(corner))
}

test "a dome has its rows' faces, edges and corners, and is refused only for its rim" {
  mesh = each_solid().mesh
  all_rows = find_rows(mesh)
  for rows in 1..all_rows.size {
    faces = all_rows[..rows].flat_map(row => row).sorted()
    if not has_one_rim(mesh, faces) {
      expect cut(mesh, rows) fails BrokenRim { .. }
      continue
    }

    dome = cut(mesh, rows)
    edges = Set.of(faces.flat_map(face => mesh.faces[face].edges))
    corners = Set.of(faces.flat_map(face => mesh.faces[face].corners))
    expect dome.panels.map(panel => panel.face) == faces
    expect dome.struts.map(strut => strut.edge) == edges.keys().sorted()
    expect dome.hubs.map(hub => hub.corner) == corners.keys().sorted()
    expect dome.hubs.all(hub => hub.place == mesh.corners[hub.corner])
    for panel in dome.panels {
      expect panel.hubs.map(hub => dome.hubs[hub].corner) == mesh.faces[panel.face].corners
      expect panel.struts.map(strut => dome.struts[strut].edge) == mesh.faces[panel.face].edges
    }
  }
}

test "a dome is one piece, and each strut knows its hubs and its panels" {
  for dome in domes_of(each_solid()) {
    expect dome.hubs.size - dome.struts.size + dome.panels.size == 1

    // For each two hubs in a row around a panel, that panel and the strut between them.
    var borders = Map<(Size, Size), (Size, Size)>()
    for index, panel in dome.panels {
      for at, from in panel.hubs {
        borders[(from, panel.hubs[(at + 1) % panel.hubs.size])] = (index, panel.struts[at])
      }
    }

    expect borders.size == 2 * dome.struts.size - dome.rim.size
    for index, strut in dome.struts {
      expect borders.get((strut.from, strut.to)) == (strut.left, index)
      expect borders.get((strut.to, strut.from)) == strut.right.map(panel => (panel, index))
    }

    var reached = Set.of<Size>([0]), waiting: List<Size> = [0]
    while waiting.pop() is some(panel) {
      for strut in dome.panels[panel].struts.map(at => dome.struts[at]) {
        for other in [strut.left, strut.right else panel] {
          if not reached.has(other) { waiting.push(other) }
          reached.add(other)
        }
      }
    }

    expect reached.size == dome.panels.size
  }
}

test "the rim follows its struts once around, counterclockwise from above" {
  for dome in domes_of(each_solid()) {
    rim = dome.rim
    links = List.filled_by(rim.size, at => (rim[at], rim[(at + 1) % rim.size]))
    rim_struts = dome.struts.filter(strut => strut.is_on_rim())
    expect links.sorted() == rim_struts.map(strut => (strut.from, strut.to)).sorted()
    expect Set.of(rim).size == rim.size and rim.min() == rim[0]

    var turn = 0.0
    for (from, to) in links {
      (a, b) = (dome.hubs[from].place.xy(), dome.hubs[to].place.xy())
      turn += a.cross(b).atan2(a.dot(b))
    }

    expect is_near(turn, tau)
  }
}

test "a hub lists its struts counterclockwise, from rim to rim" {
  for dome in domes_of(each_solid()) {
    for index, hub in dome.hubs {
      // Looking along each strut from the hub, the panels on its right and on its left.
      panels = hub.struts.map(at => dome.struts[at]).map(strut => {
        expect strut.from == index or strut.to == index
        left: Size? = strut.left
        if strut.from == index { (strut.right, left) } else { (left, strut.right) }
      })

      expect panels.size == dome.struts.count(strut => strut.from == index or strut.to == index)
      expect (panels[0].0 is none) == dome.rim.has(index)
      for at, (_, left) in panels { expect left == panels[(at + 1) % panels.size].0 }
    }
  }
}

test "two panels that only touch at a hub, or not at all, have no single rim" {
  mesh = ball("aC").mesh
  (a, b) = (each(0..mesh.faces.size), each(0..mesh.faces.size))
  is_joined = mesh.faces[a].edges.any(edge => mesh.faces[b].edges.has(edge))
  is_panel = List.filled_by(mesh.faces.size, face => face == a or face == b)
  expect (dome_of(mesh, is_panel) is not none) == is_joined
}
