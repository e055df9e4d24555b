import vectors { vec3 }
import ./checks { edge_lengths, expect_single_cover, is_near }
import ./growing { grow }
import ./notation { parse }

fn rough(text: Str) -> Mesh { grow(parse(text), 100_000).mesh }

fn with_corner(take mesh: Mesh, index: Size, point: Point) -> Mesh {
  var corners = copy mesh.corners
  corners[index] = point
  mesh.move_corners(corners)
  mesh
}

test "relaxing to a sphere puts every corner on it, with no overlaps" {
  text = each("T", "tC", "du4I", "wwT", "dtwO", "kY9", "dttgA7", "twcY40", "sP100")
  mesh = relax(rough(text), :sphere, 1e-12)
  expect mesh.corners.all(corner => is_near(corner.dot(corner), 1.0, 1e-12))
  expect_single_cover(mesh)
}

test "domes have the chord factors of the published tables" {
  (text, factors) = each(
    ("u2I", "0.54653 0.61803"),
    ("u3I", "0.34862 0.40355 0.41241"),
    ("u4I", "0.25318 0.29453 0.29524 0.29859 0.31287 0.32492"),
  )

  lengths = edge_lengths(relax(rough(text), :sphere, 1e-9)).map(length => length.to_fixed(5))
  expect Set.of(lengths).keys().sorted().join(" ") == factors
}

test "a tolerance that rounding can't meet is reported, with how near the shape got" {
  _ = relax(rough("u9I"), :sphere, 0.0) catch NotRelaxed(e) {
    expect 0.0 < e.deviation < 1e-15
    _ = relax(rough("u9I"), :sphere, e.deviation)
    return
  }

  panic("it should have failed")
}

test "the deviation from a sphere is that of the worst corner" {
  cube = rough("C")
  index = each(0..8)
  moved = with_corner(cube, index, cube.corners[index] * each(0.875, 1.125))
  expect is_near(deviation(moved, :sphere), 0.125)
}

test "a folded or broken shape meets no tolerance" {
  cube = rough("C")
  point = each(cube.corners[6], cube.corners[1], vec3(0.0 / 0.0, 0.0, 0.0))
  expect deviation(with_corner(cube, 0, point), each(Goal.all)) == F64.infinity()
}
