import ./rides

const dry_drawing = """
  +-+-+-+-+-+-+
  |           |
  + + + + + + +
  |           |
  + + + + + + +
  |         |B|
  + + + + + + +
  |         |B|
  + + + + + +*+
  |A A A|   |B|
  + + + + + + +
  |A A A|   |B|
  +-+-+-+-+-+-+
  """

test "a tank with no lemonade has no new order" {
  track = Course.new(dry_drawing, rides.all()[0].puzzle.course.turns)
  expect not track.slots().any(edge => Puzzle.new(track, [edge]).is_worth_dealing(1))
}

test "an order isn't dealt if an empty tank fills it, or its layout is the wrong size" {
  house = rides.all()[0].puzzle
  expect house.is_worth_dealing(1) and not house.is_worth_dealing(2)
  idle = Puzzle.new(house.course, [Edge { x: 4, y: 3 }])
  expect idle.order == [16, 0] and not idle.is_worth_dealing(1)
}
