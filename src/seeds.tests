import ./checks { expect_closed, expect_outward, faces_by_sides, has_equal_edges, is_near }

test "every seed is closed, faces outward and has its corners on the unit sphere" {
  n = each(3, 4, 5, 6, 17, 200)
  for seed in [pyramid(n), prism(n), antiprism(n), icosahedron()] {
    expect_closed(seed)
    expect_outward(seed)
    expect seed.corners.all(corner => is_near(corner.length(), 1.0))
  }
}

test "the seeds have the faces that their names promise" {
  expect faces_by_sides(pyramid(7)) == [(3, 7), (7, 1)]
  expect faces_by_sides(prism(7)) == [(4, 7), (7, 2)]
  expect faces_by_sides(antiprism(7)) == [(3, 14), (7, 2)]
  expect faces_by_sides(icosahedron()) == [(3, 20)]
}

test "prisms, antiprisms, the tetrahedron and the icosahedron have equal edges" {
  n = each(3..9)
  expect [prism(n), antiprism(n), pyramid(3), icosahedron()].all(seed => has_equal_edges(seed))
}
