// The orders that o and O bring, and the stars and specials that they count toward.
import extra/term_ui as ui
import /src/keyboard { press }
import /src/rides { each_ride_index }
import /src/specials
import ./player { first_solution, order_row, render, screen_after, state_after }

// Presses o this many times on a ride, and returns the orders that it deals.
fn orders_dealt(ride: Size, presses: Size) -> List<List<Size>> {
  var state = state_after("n".repeat(ride)), orders = List<List<Size>>()
  for _ in 0..presses {
    press(edit state, :char('o'))
    orders.push(state.game().puzzle.order)
  }

  orders
}

test "a new order can be won, but only the house order earns the star" {
  screen = screen_after("ot 4")
  expect screen.contains("A special order") and screen.contains("Order filled")
  expect not screen.contains("order    8   8") and not screen.contains("★")
  expect screen_after("oO") == screen_after("")
  expect screen_after(" O") == screen_after(" ")
}

test "the second ride's new orders alternate between 4 and 8" {
  orders = orders_dealt(1, 20)
  expect Set.of(orders) == Set.of([[4], [8]])
  for at in 1..orders.size { expect orders[at] != orders[at - 1] }
}

test "the new orders are all those that take every divider, but for the house order" {
  expect Set.of(orders_dealt(0, 60)) == Set.of([[0, 16], [4, 12], [12, 4]])
  expect Set.of(orders_dealt(5, 60)) == Set.of([[2, 0], [3, 0], [6, 0], [4, 8], [8, 2], [12, 4]])
}

test "each ride shows how many specials it has, with nothing cut off" {
  (ride, total) = each((0, 3), (1, 2), (2, 6), (3, 10), (4, 10), (5, 6), (6, 46), (7, 30), (8, 76))
  expect screen_after("n".repeat(ride)).contains("Specials filled: 0 of {total}")
  screen = screen_after("n".repeat(ride) + "ot t t " + ".".repeat(9))
  expect screen.contains("Specials filled: ") and screen.contains("in tank +")
  expect not screen.contains("…")
}

test "a special counts once, is marked as done, and outlasts undo" {
  expect screen_after("not 3").contains("Specials filled: 0 of 2")
  first = order_row(screen_after("no"))
  second = if first == "4" { "8" } else { "4" }
  for (keys, row) in [
    ("", "{first} done"),
    ("04", "{first} done"),
    ("04o", second),
    ("04oo", "{first} done"),
    ("04oouuuu", "12"),
    ("04oouuuuo", second),
  ] {
    screen = screen_after("not 4{keys}")
    expect screen.contains("Specials filled: 1 of 2") and order_row(screen) == row
    expect not screen.contains("★")
  }

  expect screen_after("not 404oouuuuu").contains("Nothing to undo.")
}

test "neither the house order nor a wrong ending counts as a special" {
  screen = screen_after(each("{first_solution}4", "o4", "ot 4n"))
  expect screen.contains("Specials filled: 0 of") and not screen.contains("done")
}

test "o deals each special once before any that's filled, and then goes on as before" {
  set_time_limit(120s)
  var state = state_after("n".repeat(each_ride_index()))
  total = specials.for_ride(state.attempt().ride).size
  for count in 1..=total {
    press(edit state, :char('o'))
    for key in "t ".repeat(state.game().spare_dividers()).chars { press(edit state, :char(key)) }
    state.go_to(state.game().last_turn())
    expect state.attempt().filled_specials.size == count
  }

  var session = ui.Session.new((80, 24))
  last = order_row(render(edit session, edit state))
  session.send_keys("o")
  screen = render(edit session, edit state)
  expect screen.contains("Specials filled: {total} of {total}") and not screen.contains("★")
  expect order_row(screen).ends_with(" done") and order_row(screen) != last
}

test "o leaves the only unfilled special for a filled one, and then comes back to it" {
  keys = "ot 4ot 4o"
  unfilled = order_row(screen_after(keys))
  expect not unfilled.contains("done") and order_row(screen_after("{keys}o")).ends_with(" done")
  expect order_row(screen_after("{keys}oo")) == unfilled
}

test "a star is kept through a new order, and on going back to the house order" {
  keys = each("o", "oO", "O", "ot 4O", "oO4", "c4", "0 ")
  expect screen_after("{first_solution}4{keys}").contains("[★] 2")
}

test "changing the order clears the dividers, and starts the ride again" {
  expect screen_after(" 2o") == screen_after("o")
  expect screen_after("o 2O") == screen_after("")
}
