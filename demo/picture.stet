// Prints an SVG picture of a recipe. Each face's color says what it grew from: blue for one of the
// seed's faces, yellow for an edge and red for a corner.

import markup
import polyhedra { Element, Point }
import vectors { vec3 }

table hue(ancestor: Element) -> Int {
  :corner(_) => 8
  :edge(_)   => 42
  :face(_)   => 205
}

// Turns the solid a little, and tips its top toward the viewer, who looks down the z axis.
fn view(point: Point) -> Point {
  turned = vec3(0.96 * point.x - 0.28 * point.y, 0.28 * point.x + 0.96 * point.y, point.z)
  vec3(turned.x, 0.352 * turned.y + 0.936 * turned.z, 0.352 * turned.z - 0.936 * turned.y)
}

fn main() {
  solid = polyhedra.build(polyhedra.parse(Env.args().first().map(arg => "{arg}") else "wtI"))
    .relax(:flat_faces)
  reach = solid.mesh.corners.map(corner => corner.length()).max() else panic("a solid has corners")
  points = solid.mesh.corners.map(corner => view(corner) * 480.0 / reach)

  var polygons = List<Html>()
  for index, face in solid.mesh.faces {
    outline = face.corners.map(corner => points[corner])
    normal = (outline[1] - outline[0]).cross(outline[2] - outline[0]).normalize_or_zero()
    if normal.z <= 0.0 { continue }  // The solid is convex, so only its far side is hidden.

    lightness = 48.0 + 24.0 * normal.dot(vec3(-0.48, 0.6, 0.64))
    fill = "hsl({hue(solid.ancestry(index)[0])} 70% {lightness.round()}%)"
    path = outline.map(point => "{point.x.to_fixed(1)},{(-point.y).to_fixed(1)}").join(" ")
    polygons.push("<polygon points='{path}' fill='{fill}'/>")
  }

  picture: Html = """
    <svg xmlns="http://www.w3.org/2000/svg" viewBox="-500 -500 1000 1000">
    <g stroke="#223" stroke-width="2" stroke-linejoin="round">{polygons}</g>
    </svg>
    """
  Console.print(picture.text())
}
