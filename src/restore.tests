import ./grid { Edge }
import ./save { played }

fn is_accepted(saved: Save) -> Bool { park_from(saved, 1) is not none }

const open_edge = Edge { x: 4, y: 3 }
const other_open_edge = Edge { x: 6, y: 3 }
const wall = Edge { x: 7, y: 10 }

fn position(order: [Size], dividers: [Edge], turn: Size = 0, furthest_turn: Size = 0) -> Position {
  Position { order, dividers, turn, furthest_turn }
}

const start = position([8, 8], [])

// Returns a save in which this ride has been through these positions.
fn through(positions: [Position], ride: Size = 0) -> Save {
  var saved = App.new(1).to_save()
  saved.attempts[ride].history = copy positions[..positions.size - 1]
  saved.attempts[ride].present = positions[positions.size - 1]
  saved
}

test "a position that the rules forbid is refused, now or in an undo step" {
  fair = position([8, 8], [open_edge], turn: 3, furthest_turn: 4)
  after: List<Position> = each([], [start])
  expect is_accepted(through([start, fair] + after))

  forbidden: List<List<Position>> = [
    [position([8, 8], [wall])],
    [position([8, 8], [Edge { x: 1, y: 2 }])],
    [position([8, 8], [Edge { x: 4, y: 4 }])],
    [position([8, 8], [Edge { x: Int.max_value(), y: Int.max_value() }])],
    [fair, position([8, 8], [open_edge, other_open_edge])],
    [Position { ..fair, furthest_turn: 5 }],
    [Position { ..fair, turn: 5, furthest_turn: 5 }],
    [Position { ..fair, furthest_turn: 2 }],
    [position([7, 9], [])],
    [position([16, 0], [])],
    [position([], [])],
  ]
  for positions in forbidden { expect not is_accepted(through([start] + positions + after)) }
}

test "two dividers on one edge are refused" {
  empty = App.new(1).to_save().attempts[5].present
  one = position(empty.order, [open_edge])
  for second in [open_edge, other_open_edge] {
    saved = through([empty, one, position(empty.order, [open_edge, second])], ride: 5)
    expect is_accepted(saved) == (second != open_edge)
  }
}

test "undo steps that no keys could have left are refused" {
  placed = position([8, 8], [open_edge])
  expect not is_accepted(through([placed]))
  expect not is_accepted(through([position([0, 16], [])]))
  expect not is_accepted(through([start, start]))
  expect not is_accepted(through([start, placed, placed]))
  expect not is_accepted(through([start, placed, position([8, 8], [other_open_edge])]))
  expect not is_accepted(through([start, position([0, 16], [open_edge])]))
}

test "a ride, a cursor or a filled special that the park doesn't have is refused" {
  fair = played()
  expect is_accepted(fair)
  expect not is_accepted(Save { ..fair, current: 9 })
  expect not is_accepted(Save { ..fair, cursor: Edge { x: 1, y: 2 } })
  expect not is_accepted(Save { ..fair, attempts: fair.attempts[..8] })
  expect not is_accepted(Save { ..fair, attempts: fair.attempts + fair.attempts })
  var saved = copy fair
  saved.attempts[0].filled_specials.add(if each(true, false) { start.order } else { [7, 9] })
  expect not is_accepted(saved)
}

test "no save crashes the game" (ride: u8, forged: SavedAttempt, step: Position, cursor: Edge) {
  for part in 0..4 {
    var saved = played()
    edit attempt = saved.attempts[ride % 9]
    match part {
      0 => attempt = forged
      1 => attempt.present = Position { ..step, order: attempt.present.order }
      2 => attempt.history.push(step)
      else => saved.cursor = cursor
    }

    if park_from(saved, 1) is some(opened) { expect opened.to_save() == saved }
  }
}
