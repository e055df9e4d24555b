import vectors { vec3 }
import /polyhedra
import ./checks {
  area, edge_lengths, expect_same_corners, expect_single_cover, has_equal_edges, is_near, middle,
}
import ./recipes { Recipe, Seed, Step }
import ./samples { flat, rough }

fn with_corner(take mesh: Mesh, index: Size, point: Point) -> Mesh {
  var corners = copy mesh.corners
  corners[index] = point
  mesh.move_corners(corners)
  mesh
}

test "relaxing to a sphere puts every corner on it, with no overlaps" {
  text = each("T", "tC", "du4I", "wwT", "dtwO", "kY9", "dttgA7", "twcY40", "sP100")
  mesh = rough(text).relax(:sphere, 1e-12).mesh
  expect mesh.corners.all(corner => is_near(corner.dot(corner), 1.0, 1e-12))
  expect_single_cover(mesh)
}

test "domes have their known chord factors" {
  (text, factors) = each(
    ("u2I", "0.54653 0.61803"),
    ("u3I", "0.34862 0.40355 0.41241"),
    ("u4I", "0.25318 0.29453 0.29524 0.29859 0.31287 0.32492"),
    // This dome is rounded between its two subdivisions, so its struts aren't those of u4I.
    ("u2u2I", "0.27590 0.28547 0.31287 0.32124 0.32492"),
  )

  lengths = edge_lengths(rough(text).relax(:sphere, 1e-9).mesh).map(length => length.to_fixed(5))
  expect Set.of(lengths).keys().sorted().join(" ") == factors
}

test "a tolerance that rounding can't meet is reported, with how near the shape got" {
  _ = rough("u9I").relax(:sphere, 0.0) catch NotRelaxed(e) {
    expect 0.0 < e.deviation < 1e-15
    _ = rough("u9I").relax(:sphere, e.deviation)
    return
  }

  panic("it should have failed")
}

test "the deviation from a sphere is that of the worst corner" {
  cube = rough("C").mesh
  index = each(0..8)
  moved = with_corner(cube, index, cube.corners[index] * each(0.875, 1.125))
  expect is_near(deviation(moved, :sphere), 0.125)
}

test "a folded or broken shape meets no tolerance" {
  cube = rough("C").mesh
  point = each(cube.corners[6], cube.corners[1], vec3(0.0 / 0.0, 0.0, 0.0))
  expect deviation(with_corner(cube, 0, point), each(Goal.all)) == F64.infinity()
}

// Small solids flatten far more exactly than the default asks.
const fine_tolerance: Tolerance = 1e-12

// Each face's corners are in its plane, every other corner is below it, and the nearest point of
// each edge's line is on the sphere. Those points balance at the origin.
fn expect_canonical(mesh: Mesh) {
  for face in mesh.faces {
    normal = area(mesh, face).normalize_or_zero()
    for index, corner in mesh.corners {
      height = (corner - mesh.corners[face.corners[0]]).dot(normal)
      expect if face.corners.has(index) { is_near(height, 0.0) } else { height < 0.0 }
    }
  }

  var total = Point.zero()
  for edge in mesh.edges {
    (from, to) = (mesh.corners[edge.from], mesh.corners[edge.to])
    expect is_near(from.cross(to).length() / (to - from).length(), 1.0)
    total += (to - from).cross(from.cross(to)).normalize_or_zero()
  }

  expect is_near(total.length() / F64(mesh.edges.size), 0.0)
}

test "relaxing to flat faces gives a convex solid whose edges touch the sphere" {
  expect_canonical(
    flat(
      each("T", "Y4", "Y30", "P50", "kkkC", "tttT", "dtwO", "du4I", "pcA5", "rgY7"),
      fine_tolerance,
    ).mesh
  )
}

test "any short recipe relaxes to either goal" (seed: Seed, steps: [Step; 2]) {
  solid = polyhedra.build(Recipe { seed, steps }, 600) catch _ { return }
  expect_canonical(solid.relax(:flat_faces, 1e-9).mesh)
  expect_single_cover(solid.relax(:sphere, 1e-9).mesh)
}

const archimedean: List<Text> = [
  "tT", "aC", "tC", "tO", "eC", "bC", "sC", "aD", "tD", "tI", "eD", "bD", "sD",
]

test "the Archimedean solids come out with equal edges, and their duals as fair dice" {
  text = each(archimedean)
  expect has_equal_edges(flat(text, fine_tolerance).mesh)

  die = flat("d{text}", fine_tolerance).mesh
  areas = die.faces.map(face => area(die, face).length())
  expect areas.all(size => is_near(size, areas[0]))
}

test "the snub cube has its published proportions" {
  // Its edges touch a sphere whose radius is 1.24722317 edges.
  expect is_near(1.0 / edge_lengths(flat("sC", fine_tolerance).mesh)[0], 1.24722317, 1e-8)
}

test "a solid isn't turned or mirrored as it's flattened" {
  text = each("C", "I", "aD", "P7", "Y5")
  before = rough(text).mesh
  for index, corner in flat(text, fine_tolerance).mesh.corners {
    expect corner.normalize_or_zero().dot(before.corners[index].normalize_or_zero()) > 0.9
  }

  expect is_near(flat("Y5", fine_tolerance).mesh.corners[5].xy().length(), 0.0)
  mirrored = flat("rgD", fine_tolerance).mesh.corners
  for index, corner in flat("gD", fine_tolerance).mesh.corners {
    expect is_near((vec3(corner.x, -corner.y, corner.z) - mirrored[index]).length(), 0.0)
  }
}

test "the deviation from flat faces counts warped faces, and edges that miss the sphere" {
  cube = flat("C", fine_tolerance).mesh
  var larger = copy cube
  larger.move_corners(cube.corners.map(corner => corner * 1.25))
  expect is_near(deviation(larger, :flat_faces), 0.25)

  // Lifting one corner of a square leaves each a quarter as far from the plane between them.
  lifted = with_corner(cube, 0, cube.corners[0] + vec3(0.0, 0.0, 1e-4))
  expect is_near(warp(lifted, lifted.faces[4]), 0.25e-4)
  expect deviation(lifted, :flat_faces) >= 0.25e-4
  expect rough("gD").relax(:flat_faces, 0.0) fails NotRelaxed { .. }
}

test "a corner counts as much below its face's plane as above it" {
  // A many-sided face hardly follows one corner, which is left (n - 3) / n as far from it.
  drum = flat("P12", fine_tolerance).mesh
  height = each(1e-6, -1e-6)
  dented = with_corner(drum, 0, drum.corners[0] + vec3(0.0, 0.0, height))
  expect is_near(warp(dented, dented.faces[12]), 0.75e-6, 1e-12)
  expect deviation(dented, :flat_faces) > 0.74e-6
}

test "an edge whose line touches the sphere beyond its end doesn't touch it" {
  cube = flat("C", fine_tolerance).mesh
  edge = cube.edges[0]
  (from, to) = (cube.corners[edge.from], cube.corners[edge.to])
  (end, fraction) = each((edge.from, 0.75), (edge.to, 0.25))
  shortened = with_corner(cube, end, from.mix(to, fraction))

  // The nearest point is now that end, which is a quarter of the root of 2 from where it touched.
  expect is_near(gap(shortened, edge), F64(1.125).sqrt() - 1.0)
}

// The deviation by other formulas, for a mesh that's near its goal.
fn plain_deviation(mesh: Mesh, goal: Goal) -> F64 {
  var distances = List<F64>()
  match goal {
    :sphere => for corner in mesh.corners { distances.push(corner.dot(corner).sqrt() - 1.0) }
    :flat_faces => {
      for face in mesh.faces {
        normal = area(mesh, face).normalize_or_zero()
        heights = face.corners.map(corner => mesh.corners[corner].dot(normal))
        for height in heights { distances.push(height - middle(mesh, face).dot(normal)) }
      }

      for edge in mesh.edges {
        (from, to) = (mesh.corners[edge.from], mesh.corners[edge.to])
        distances.push(from.cross(to).length() / (to - from).length() - 1.0)
      }
    }
  }

  distances.map(distance => distance.abs()).max() else panic("a solid has corners")
}

type Sample = Int where 0 <= it < 4

test "the deviation of a solid with any corners nudged is what a plain measure gives" (
  sample: Sample,
  goal: Goal,
  nudges: [(u8, i8, i8, i8)],
) {
  var mesh = rough(["P8", "Y6", "tT", "gT"][sample]).relax(goal, 1e-9).mesh
  for (corner, x, y, z) in nudges.first_items(20) {
    index = Int(corner) % mesh.corners.size
    mesh = with_corner(mesh, index, mesh.corners[index] + vec3(F64(x), F64(y), F64(z)) * 1e-5)
  }

  expect is_near(deviation(mesh, goal), plain_deviation(mesh, goal), 1e-13)
}

test "relaxing to a sphere moves each corner straight out" {
  before = rough(each("u3I", "tY4", "dgP5")).mesh
  for index, corner in to_sphere(before, 1e-9).corners {
    expect is_near((corner - before.corners[index].normalize_or_zero()).length(), 0.0)
  }
}

test "relaxing to a sphere opens a fold, and leaves the corners of the other faces where they are" {
  dome = rough("u4I").relax(:sphere, 1e-9).mesh
  edge = dome.edges[0]
  overshoot = dome.corners[edge.from].mix(dome.corners[edge.to], 1.25)
  folded = with_corner(dome, edge.from, overshoot)
  expect deviation(folded, :sphere) == F64.infinity()

  opened = to_sphere(folded, 1e-9)
  expect_single_cover(opened)
  for index, corner in dome.corners {
    if (corner - overshoot).length() > 0.7 {
      expect is_near((opened.corners[index] - corner).length(), 0.0)
    }
  }
}

// The last two tests take a caller's path, on which a solid remembers its flat shape.
// canonical.tests asks the same of a search that starts again each time.

test "flattening a flat solid again doesn't move it" {
  solid = flat(each("dwY6", "pY9"), fine_tolerance)
  expect solid.relax(:flat_faces).mesh == solid.mesh
}

type Base = Int where 3 <= it <= 12

test "however often a solid is relaxed, each goal leaves it where it did before" (
  base: Base,
  steps: [Step; 2],
  later_goals: [Goal; 3],
) {
  var solid = polyhedra.build(Recipe { seed: :pyramid(base), steps }, 600) catch _ { return }
  solid = solid.relax(:flat_faces)
  (flattened, ball) = (copy solid.mesh, solid.relax(:sphere).mesh)
  for goal in later_goals {
    solid = solid.relax(goal)
    match goal {
      :flat_faces => expect solid.mesh == flattened
      :sphere => expect_same_corners(solid.mesh, ball)
    }
  }
}
