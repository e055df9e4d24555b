// parts.tests tries the rest of the rule, on lengths.

test "an opening's rounding is the angle that a billionth makes across the shortest strut" {
  angle = F64(1e-9 / 0.25).to_degrees()
  expect of_openings([1.0, 2.0, Degrees(2.0 + 0.9 * angle)], 1.0, 0.25).members == [[0], [1, 2]]
  expect of_openings([1.0, 2.0, Degrees(2.0 + 1.1 * angle)], 1.0, 0.25).members == [[0, 1], [2]]
}
