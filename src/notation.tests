expect parse("C") == Recipe { seed: :cube }
expect parse("tkP12") == Recipe { seed: :prism(12), steps: [:kis, :truncate] }
expect parse(" d u10 A3\n") == Recipe { seed: :antiprism(3), steps: [:subdivide(10), :dual] }
expect parse("uI") == parse("u2I")

test "each letter names its own seed or step" {
  expect ["T", "C", "O", "D", "I", "Y4"].map(text => parse(text).seed)
    == [:tetrahedron, :cube, :octahedron, :dodecahedron, :icosahedron, :pyramid(4)]
  expect parse("smboeznjwpgcatkrdC").steps.map(step => "{step}").join(" ")
    == "dual reflect kis truncate ambo chamfer gyro propeller whirl join needle zip expand ortho "
      + "bevel meta snub"
}

expect parse("") fails BadNotation { at: 0, problem: :no_seed }
expect parse("tk") fails BadNotation { at: 2, problem: :no_seed }
expect parse("Ct") fails BadNotation { at: 1, problem: :after_seed }
expect parse("txC") fails BadNotation { at: 1, problem: :unknown_letter }
expect parse("tX") fails BadNotation { at: 1, problem: :unknown_letter }
expect parse("téC") fails BadNotation { at: 1, problem: :unknown_letter }
expect parse("3C") fails BadNotation { at: 0, problem: :unknown_letter }
expect parse("tP") fails BadNotation { at: 1, problem: :too_few_sides }
expect parse("Y2") fails BadNotation { at: 0, problem: :too_few_sides }
expect parse("A-5") fails BadNotation { at: 0, problem: :too_few_sides }
expect parse("P 5") fails BadNotation { at: 0, problem: :too_few_sides }
expect parse("u 3I") fails BadNotation { at: 2, problem: :unknown_letter }
expect parse("u0I") fails BadNotation { at: 0, problem: :zero_frequency }
expect parse("P9223372036854775808") fails BadNotation { at: 0, problem: :number_too_large }
expect parse("k5D") fails BadNotation { at: 0, problem: :unexpected_number }
expect parse("C4") fails BadNotation { at: 0, problem: :unexpected_number }

test "any text is read or refused, at a position inside it" (text: Text) {
  _ = parse(text) catch e { expect e.at <= text.size }
}
