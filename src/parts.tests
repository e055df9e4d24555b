fn edges_of(lengths: [Length], tolerance: Tolerance) -> List<List<Size>> {
  group(lengths, tolerance).map(part => part.edges)
}

expect edges_of([], 1.0) == []
expect edges_of([3.0, 1.0, 3.0, 2.0, 1.0], 0.0) == [[1, 4], [3], [0, 2]]
expect group([2.0, 1.0, 1.25], 1.0).map(part => part.length()) == [1.5]

test "a run of nearly equal lengths isn't one part" {
  expect edges_of([1.0, 1.5, 2.0, 2.5, 3.0], 0.5) == [[0, 1], [2, 3], [4]]
}

test "the parts are in order, and there couldn't be fewer" (sizes: [u8], slack: u8) {
  parts = group(sizes.map(size => Length(F64(size))), F64(slack))
  expect parts.flat_map(part => part.edges).sorted() == List.filled_by(sizes.size, at => at)
  for part in parts {
    own = part.edges.map(edge => F64(sizes[edge]))
    expect own.min() == part.shortest and own.max() == part.longest
    expect own.all(length => (length - part.length()).abs() <= F64(slack) / 2.0)
  }

  // No two of the parts' shortest struts could share a part.
  for at in 1..parts.size {
    expect parts[at].shortest - parts[at - 1].shortest > F64(slack)
  }
}
