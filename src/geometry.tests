fn three_by_two(turn: Turn) -> Panel { Panel { x: 10, y: -5, columns: 3, rows: 2, turn } }

test "the top left cell goes clockwise around the corners" {
  corner = Cell { column: 0, row: 0 }
  expect three_by_two(:upright).bolt_at(corner) == Bolt { x: 10, y: -4 }
  expect three_by_two(:quarter).bolt_at(corner) == Bolt { x: 11, y: -3 }
  expect three_by_two(:half).bolt_at(corner) == Bolt { x: 12, y: -5 }
  expect three_by_two(:three_quarters).bolt_at(corner) == Bolt { x: 10, y: -5 }
}

test "directions turn clockwise" {
  expect Turn.all.map(turn => turn.to_wall(:north).label) == ["N", "E", "S", "W"]
  expect Turn.all.map(turn => turn.to_wall(:north_west).label) == ["NW", "NE", "SE", "SW"]
}

test "panels that touch don't overlap, but a turn can make them" {
  above = Panel { x: 10, y: -3, columns: 1, rows: 1, turn: :upright }
  expect not three_by_two(:upright).overlaps(above)
  expect three_by_two(:quarter).overlaps(above)
}

test "the largest panel fits at the farthest position" (turn: Turn) {
  panel = Panel { x: max_number, y: max_number, columns: max_length, rows: max_length, turn }
  far = Bolt { x: max_number + max_length - 1, y: max_number + max_length - 1 }
  expect panel.bolt_at(panel.cell_at(far)) == far
}
