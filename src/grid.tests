test "a wall stops a step from both of its sides, and no other" {
  here = Square { column: 3, row: 4 }
  side = each(Side.all)
  walls = Set.of([here.edge(side)])
  there = here.beside(side)
  expect Side.all.filter(way => step(walls, here, way) is none) == [side]
  expect Side.all.filter(way => step(walls, there, way) is none).map(way => there.beside(way))
    == [here]
}

test "a clockwise turn brings the right wall to the bottom" {
  tilt = Tilt {}.after(:clockwise)
  expect tilt.facing(:bottom) == :right
  expect tilt.on_screen(Square { column: 1, row: 1 }) == Square { column: 6, row: 1 }
  expect tilt.after(:counterclockwise) == Tilt {}
}

test "a step toward a side of the screen is drawn on that side" {
  tilt = Tilt { quarters: each(0..4) }
  side = each(Side.all)
  for square in inside_squares() {
    expect tilt.on_screen(square.beside(tilt.facing(side))) == tilt.on_screen(square).beside(side)
    expect tilt.edge_on_screen(square.edge(tilt.facing(side))) == tilt.on_screen(square).edge(side)
  }
}

test "an edge is inside if both of its squares are" {
  side = each(Side.all)
  for square in inside_squares() {
    expect square.edge(side).is_inside() == square.beside(side).is_inside()
  }
}
