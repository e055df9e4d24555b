// A part is a group of lengths, so these also test the rule in grouping.stet.

fn edges_of(lengths: [Length], tolerance: Tolerance) -> List<List<Size>> {
  list(lengths, tolerance, radius: 1.0).map(part => part.edges)
}

expect edges_of([], 1.0) == []
expect edges_of([3.0, 1.0, 3.0, 2.0, 1.0], 0.0) == [[1, 4], [3], [0, 2]]
expect list([2.0, 1.0, 1.25], 1.0, radius: 1.0).map(part => part.length()) == [1.5]

test "a run of nearly equal lengths isn't one part" {
  expect edges_of([1.0, 1.5, 2.0, 2.5, 3.0], 0.5) == [[0, 1], [2, 3], [4]]
}

test "the parts are in order, and there couldn't be fewer" (sizes: [u8], slack: u8) {
  parts = list(sizes.map(size => Length(F64(size))), F64(slack), radius: 1.0)
  expect parts.flat_map(part => part.edges).sorted() == List.filled_by(sizes.size, at => at)
  for part in parts {
    own = part.edges.map(edge => F64(sizes[edge]))
    expect own.min() == part.shortest and own.max() == part.longest
    expect own.all(length => (length - part.length()).abs() <= F64(slack) / 2.0)
  }

  // No two of the parts' shortest struts could share a part.
  for at in 1..parts.size {
    expect parts[at].shortest - parts[at - 1].shortest > F64(slack)
  }
}

test "lengths that differ only by rounding all join a part, or all stay out" {
  expect edges_of([1.0, 2.0 - 2e-15, 2.0 - 1e-15, 2.0], 1.0) == [[0, 1, 2, 3]]
  expect edges_of([1.0, 2.0 - 1e-15, 2.0, 2.0 + 1e-15, 2.5], 1.0) == [[0], [1, 2, 3, 4]]
}

test "a gap isn't rounding if it's over a billionth of the radius, or a hundredth of the tolerance" {
  expect edges_of([1.0, 2.0, 2.0 + 0.9e-9], 1.0) == [[0], [1, 2]]
  expect edges_of([1.0, 2.0, 2.0 + 1.1e-9], 1.0) == [[0, 1], [2]]
  expect edges_of([0.0, 1e-10, 1.009e-10], 1e-10) == [[0], [1, 2]]
  expect edges_of([0.0, 1e-10, 1.011e-10], 1e-10) == [[0, 1], [2]]
}

test "a run that's wider than the tolerance is split, into as few parts as it can be" {
  lengths = List.filled_by(1000, at => Length(F64(at) * 1e-12))
  expect edges_of(lengths, 399.5e-12).map(edges => edges.size) == [400, 400, 200]
}

test "however equal lengths are rounded, they share a part" (struts: [(u8, i8)], slack: u8) {
  lengths = struts.map(((size, error)) => Length(F64(size % 8 + 1) + F64(error) * 1e-14))
  found = edges_of(lengths, F64(slack % 4 + 1))
  for size in 0..8 {
    expect found.count(edges => edges.any(edge => struts[edge].0 % 8 == size)) <= 1
  }
}
