import ./checks { area, expect_closed, expect_outward, faces_by_sides, has_equal_edges, is_near }
import ./seeds { icosahedron, prism, pyramid }
import ./straight_steps { kis }

test "each triangle becomes n times n triangles" {
  n = each(1..8)
  for seed in [pyramid(3), icosahedron(), kis(prism(5)).mesh] {
    child = subdivide(seed, n).mesh
    expect_closed(child)
    expect_outward(child)
    expect faces_by_sides(child) == [(3, n * n * seed.faces.size)]
  }
}

test "the small triangles are all alike, and cover the face that they came from" {
  n = each(1..6)
  seed = icosahedron()
  child = subdivide(seed, n)
  expect has_equal_edges(child.mesh)
  for index, face in child.mesh.faces {
    :face(origin) = child.origins.faces[index] else panic("it should come from a face")
    missing = area(seed, seed.faces[origin]) - area(child.mesh, face) * F64(n * n)
    expect is_near(missing.length(), 0.0)
  }
}
