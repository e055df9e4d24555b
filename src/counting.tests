fn counts_of(seed: Seed, take steps: List<Step>) -> (Int, Int, Int) {
  counts = predict(Recipe { seed, steps })
  (counts.corners, counts.edges, counts.faces)
}

expect counts_of(:prism(7), []) == (14, 21, 9)
expect counts_of(:icosahedron, [:truncate]) == (60, 90, 32)
expect counts_of(:cube, [:gyro, :dual]) == (24, 60, 38)
expect counts_of(:dodecahedron, [:whirl]) == (140, 210, 72)
expect counts_of(:icosahedron, [:subdivide(3)]) == (92, 270, 180)

test "a solid that no machine could build is still counted exactly" {
  expect counts_of(:icosahedron, [:subdivide(10_000_000)])
    == (1_000_000_000_000_002, 3_000_000_000_000_000, 2_000_000_000_000_000)
}

test "counts never wrap around" {
  huge = each(1 << 56, (1 << 62) + 1, Int.max_value())
  expect counts_of(:antiprism(huge), []) fails TooLarge { edges: none, .. }
  expect counts_of(:icosahedron, [:subdivide(huge)]) fails TooLarge { edges: none, .. }
  expect counts_of(:icosahedron, [:subdivide(1 << 31)]) fails TooLarge { edges: none, .. }
  expect counts_of(:cube, List.filled(100, :whirl)) fails TooLarge { edges: none, .. }
}

test "the most edges that can be counted are 2^56" {
  expect counts_of(:pyramid(1 << 55), []) == ((1 << 55) + 1, 1 << 56, (1 << 55) + 1)
  expect counts_of(:pyramid((1 << 55) + 1), []) fails TooLarge {
    edges: none,
    max_edges: 72_057_594_037_927_936,
  }
}

test "only triangles can be subdivided" {
  expect counts_of(:cube, [:subdivide(2)]) fails NotTriangles { step: 0 }
  expect counts_of(:icosahedron, [:reflect, :dual, :subdivide(2)]) fails NotTriangles { step: 2 }
  expect counts_of(:cube, [:kis, :subdivide(2)]) == (50, 144, 96)
}

test "any recipe is either counted or refused" (recipe: Recipe) {
  counts = predict(recipe) catch _ { return }
  expect counts.corners - counts.edges + counts.faces == 2
}
