fn at(x: Int, y: Int) -> Spot {
  Spot { x: x * units_per_millimeter, y: y * units_per_millimeter }
}

test "a tape reads the length as far as each spot, whichever way the line heads" {
  tape = Tape([at(0, 0), at(3000, 4000), at(3000, 4000), at(-9000, -1000)])
  expect [0, 1, 2, 3].map(spot => tape.millimeters_to(spot)) == [0, 5000, 5000, 18_000]
}

test "a line that's the least bit short of a millimeter doesn't get it" {
  almost = Spot { ..at(3000, 4000), x: 3000 * units_per_millimeter - 1 }
  expect Tape([at(0, 0), almost]).millimeters_to(1) == 4999
  expect Tape([almost, at(0, 0)]).millimeters_to(1) == 4999
}

test "parts of a millimeter carry over from stretch to stretch" {
  // The diagonal of a 10 m square is 14,142.135 62 mm.
  diagonals = Tape(List.filled_by(1001, i => at(i % 2 * 10_000, i % 2 * 10_000)))
  expect diagonals.millimeters_to(1000) == 14_142_135
}
