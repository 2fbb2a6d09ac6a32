fn gate(left_x: Coordinate, left_y: Coordinate, right_x: Coordinate, right_y: Coordinate) -> Gate {
  Gate { left: Post { x: left_x, y: left_y }, right: Post { x: right_x, y: right_y } }
}

test "a line crosses each gate at its share, and ends partway along the last cell" {
  roadway = Roadway.through([gate(0, 0, 0, 100), gate(200, 0, 200, 100), gate(600, 0, 600, 100)])
    else panic("it's straight")
  line = roadway.line([0, 2500, 10_000], Station { cell: 1, along: 7500 })
  expect line.map(spot => (spot.x / units_per_millimeter, spot.y / units_per_millimeter))
    == [(0, 0), (200, 25), (500, 100)]
}

test "gates that don't enclose a roadway are refused" {
  first = gate(0, 0, 0, 100)
  expect Roadway.through([first]) is none
  expect Roadway.through([first, first]) is none
  expect Roadway.through([first, gate(200, 100, 200, 0)]) is none
  expect Roadway.through([first, gate(-200, 0, -200, 100)]) is none
  expect Roadway.through([first, gate(200, 0, 20, 20)]) is none
}
