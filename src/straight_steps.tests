import ./checks { expect_closed, expect_outward, faces_by_sides, has_equal_edges }
import ./seeds { antiprism, icosahedron, prism, pyramid }

test "every straight step leaves a closed solid that faces outward" {
  n = each(3, 4, 9)
  for seed in [pyramid(n), prism(n), antiprism(n)] {
    for child in [kis(seed), truncate(seed), ambo(seed), chamfer(seed)] {
      expect_closed(child.mesh)
      expect_outward(child.mesh)
    }
  }
}

test "the straight steps give a cube their well-known faces" {
  expect faces_by_sides(kis(prism(4)).mesh) == [(3, 24)]
  expect faces_by_sides(truncate(prism(4)).mesh) == [(3, 8), (8, 6)]
  expect faces_by_sides(ambo(prism(4)).mesh) == [(3, 8), (4, 6)]
  expect faces_by_sides(chamfer(prism(4)).mesh) == [(4, 6), (6, 12)]
}

test "a truncated icosahedron is a football" {
  ball = truncate(icosahedron()).mesh
  expect faces_by_sides(ball) == [(5, 12), (6, 20)] and has_equal_edges(ball)
}

test "a truncated cube's triangles come from corners, and its octagons from faces" {
  child = truncate(prism(4))
  for index, face in child.mesh.faces {
    expect (child.origins.faces[index] is :corner(_)) == (face.corners.size == 3)
    expect (child.origins.faces[index] is :face(_)) == (face.corners.size == 8)
  }
}
