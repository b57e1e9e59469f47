import ./puzzle { Puzzle }
import ./rides { each_ride_index }

// It's on this ride, at turn 2, with one divider placed.
fn under_way(ride: Size) -> App {
  var state = App.new(1)
  state.change_ride(ride)
  state.give_tip()
  state.toggle_divider()
  state.go_to(2)
  state.notice.clear()
  state
}

test "every special can be asked for, in one step, and has the layout that o deals it with" {
  before = under_way(each_ride_index())
  ride = before.attempt().ride
  for special in specials.for_ride(ride) {
    var state = copy before
    state.take_order(special.order)
    expect state.game().puzzle.order == special.order and state.notice == ""
    expect state.game() == Game.new(Puzzle.new(ride.puzzle.course, special.layout))
    state.undo()
    expect state.attempts == before.attempts
  }
}

test "asking for the house order is the same as O, and asking for the present order is no step" {
  var before = under_way(each_ride_index())
  if each(false, true) {
    before.take_new_order()
    before.toggle_divider()
  }

  var asked = copy before, pressed = copy before
  asked.take_order(before.game().puzzle.order)
  expect asked.attempts == before.attempts and asked.notice == ""
  asked.take_order(before.attempt().ride.puzzle.order)
  pressed.take_house_order()
  expect asked.attempts == pressed.attempts and asked.notice == ""
}

test "an order is refused if no layout fills it, or one with a divider to spare does" {
  before = under_way(each_ride_index())
  track = before.game().puzzle.course
  too_easy = [track.served([])]
    + if before.game().puzzle.allowance() > 1 {
      track.slots().map(edge => track.served([edge]))
    } else {
      []
    }

  for order in too_easy + [List.filled(track.cups.size, Size(99))] {
    var state = copy before
    state.take_order(order)
    expect state.attempts == before.attempts and state.notice == no_such_order
  }
}
