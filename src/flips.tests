import ./checks { expect_closed, expect_outward, faces_by_sides, has_equal_edges }
import ./seeds { antiprism, icosahedron, prism, pyramid }

test "the duals of the cube and the icosahedron are the octahedron and the dodecahedron" {
  expect faces_by_sides(dual(prism(4))) == [(3, 8)] and has_equal_edges(dual(prism(4)))
  expect faces_by_sides(dual(icosahedron())) == [(5, 12)] and has_equal_edges(dual(icosahedron()))
}

test "duals and mirror images are closed and face outward" {
  n = each(3, 4, 9)
  for seed in [pyramid(n), prism(n), antiprism(n)] {
    for child in [dual(seed), reflect(seed)] {
      expect_closed(child)
      expect_outward(child)
    }
  }
}

test "each edge of a dual joins the two faces that the edge with its number separated" {
  seed = antiprism(5)
  for index, edge in dual(seed).edges {
    expect Set.of([edge.from, edge.to]) == Set.of([seed.edges[index].left, seed.edges[index].right])
    expect Set.of([edge.left, edge.right]) == Set.of([seed.edges[index].from, seed.edges[index].to])
  }
}

test "two reflections change nothing" {
  expect reflect(antiprism(5)).corners != antiprism(5).corners
  expect reflect(reflect(antiprism(5))) == antiprism(5)
}
