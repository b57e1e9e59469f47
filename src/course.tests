const drawing = """
  +-+-+-+-+-+ +
  |           |
  + + + + + + +
  |           |
  + + + + + + +
  |           |
  + + + + + + +
  |           |
  + + + + + + +
  |           |
  + + + + +*+ +
  |a a|~ ~|B B|
  +-+-+-+-+-+-+
  """

fn corkscrew() -> Course { Course.new(drawing, List.filled(4, Turn.clockwise)) }

test "a drawing gives the walls, the lemonade, the cups and the dividers" {
  course = corkscrew()
  expect course.walls.size == 23 + 2 and course.filled.size == 4
  expect course.cups.map(cup => cup.label) == ['A', 'B']
  expect course.cups[1].squares == [Square { column: 5, row: 6 }, Square { column: 6, row: 6 }]
  expect dividers_in(drawing) == [Square { column: 5, row: 6 }.edge(:top)]
}

test "a divider can't stand on a wall or plug a gap" {
  course = corkscrew()
  expect course.slots().size == 60 - 2
  expect not course.is_slot(Square { column: 2, row: 6 }.edge(:right))
  expect not course.is_slot(Square { column: 6, row: 1 }.edge(:top))
}

test "with no dividers, everything is lost once the gap is at floor level" {
  stops = corkscrew().ride([])
  expect stops.map(stop => stop.amount_spilled()) == [0, 16, 16, 16, 16]
  expect stops.map(stop => stop.tilt().quarters) == [0, 1, 2, 3, 0]
}

test "a cup with a lid keeps its lemonade" {
  lid = corkscrew().cups[0].squares.map(square => square.edge(:top))
  expect corkscrew().served(lid) == [8, 0]
}
