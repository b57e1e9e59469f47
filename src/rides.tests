import /test/choices { layouts }
import ./grid

// A test that calls either of these runs once for every ride.
pub fn each_ride_index() -> Size { each(0..all().size) }

pub fn each_ride() -> Ride { all()[each_ride_index()] }

test "the orders are the ones that the rides were designed for" {
  expect all().map(ride => ride.puzzle.order)
    == [[8, 8], [12], [0, 12, 12], [12, 12], [8, 4, 8], [8, 8], [4, 16, 4], [4, 12, 16], [7, 5, 4]]
}

test "every ride goes upside down, ends upright, and has a digit key for each turn" {
  track = each_ride().puzzle.course
  tilts = track.ride([]).map(stop => stop.tilt().quarters)
  expect tilts.has(2) and tilts.last() == 0 and track.turns.size <= 9
}

test "the lemonade starts where it's drawn, wherever a divider is put" {
  track = each_ride().puzzle.course
  for edge in track.slots() {
    station = track.ride([edge])[0]
    expect track.filled.all(square => station.amount_in([square]) == 4)
  }
}

test "every cup is walled in below and at its sides" {
  track = each_ride().puzzle.course
  for cup in track.cups {
    for square in cup.squares {
      for side in [grid.Side.left, grid.Side.right, grid.Side.bottom] {
        expect track.walls.has(square.edge(side)) or cup.squares.has(square.beside(side))
      }
    }
  }
}

test "no ride can be won with a divider to spare" {
  set_time_limit(120s)
  riddle = each_ride().puzzle
  smaller = layouts(riddle.course.slots(), riddle.allowance() - 1)
  expect not smaller.any(layout => riddle.course.served(layout) == riddle.order)
}
