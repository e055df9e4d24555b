expect starting_at([1, 2, 3, 4], 1) == [2, 3, 4, 1]

test "every short loop is read from the start that sorts first" {
  size = each(1..=8)
  for code in 0..Int(3).pow(size) {
    items = List.filled_by(size, at => code / Int(3).pow(at) % 3)
    readings = List.filled_by(size, start => starting_at(items, start))
    expect readings[least_start(items)] == readings.min()
  }
}

test "a long loop that's nearly all alike doesn't take quadratic time" {
  var items = List.filled(200_000, 1)
  expect least_start(items) == 0
  items[150_000] = each(0, 2)
  expect least_start(items) == if items[150_000] == 0 { 150_000 } else { 150_001 }
}
