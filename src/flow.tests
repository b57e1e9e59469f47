fn at(column: grid.Coordinate, row: grid.Coordinate) -> Square { Square { column, row } }

// A ledge under the second and third squares of row 3.
fn ledge() -> Set<Edge> { Set.of([at(2, 3).edge(:bottom), at(3, 3).edge(:bottom)]) }

// Pours units into a square one by one, and returns where the first move of each one ends.
fn pour(walls: Set<Edge>, square: Square, units: Size) -> List<(Square, Bool)> {
  var flow = Flow.new(Tilt {}), ends = List<(Square, Bool)>()
  for _ in 0..units {
    move = flow.next_move(walls, square)
    ends.push((move.route[move.route.size - 1], move.comes_to_rest))
  }

  ends
}

test "a unit falls toward the bottom of the screen" {
  var flow = Flow.new(Tilt { quarters: 1 })
  expect flow.next_move(ledge(), at(3, 3))
    == Move { route: [at(3, 3), at(4, 3)], comes_to_rest: false }
}

test "units take turns off a ledge's ends, wherever they land" {
  expect pour(ledge(), at(each(2, 3), 3), 3)
    == [(at(1, 3), false), (at(4, 3), false), (at(1, 3), false)]
}

test "a lip sends everything the other way" {
  var walls = ledge()
  walls.add(at(2, 3).edge(:left))
  expect pour(walls, at(2, 3), 2) == [(at(4, 3), false), (at(4, 3), false)]
}

test "a pocket fills evenly, and then overflows on both sides" {
  var walls = ledge()
  walls.extend([at(2, 3).edge(:left), at(3, 3).edge(:right)])
  ends = pour(walls, at(3, 3), 10)
  for unit in 0..8 { expect ends[unit] == (at(2 + unit % 2, 3), true) }
  expect ends[8..] == [(at(1, 2), false), (at(4, 2), false)]
}
