// What t says, and where following it leads.
import random
import /src/app { App }
import /src/keyboard { press }
import /src/rides { each_ride_index }
import ./player { screen_after, state_after, steer_to }

const ride_tip = "Tip: your dividers are right. Ride to the end."
const pick_up_tip = "Tip: pick up the divider at the cursor."

test "following the tips wins" {
  to_ride = "n".repeat(each_ride_index())
  var keys = to_ride
  for _ in 0..3 {
    if not screen_after("{keys}t").contains("dividers are right") { keys.add("t ") }
  }

  expect screen_after(keys + "\r".repeat(9)).contains("Order filled")
}

test "a tip accepts a layout that wins, though it isn't the order's own" {
  expect screen_after("nnlj t").contains(ride_tip)
  expect state_after("nnlj t").cursor == state_after("nnlj ").cursor
  screen = screen_after("nnlj t4")
  expect screen.contains("▸ 4 ↻      0  12  12") and screen.contains("Order filled")
}

test "with no divider left, a tip says which to pick up" {
  expect screen_after(" ht").contains(pick_up_tip)
  expect state_after(" ht").cursor == state_after("").cursor
  expect screen_after(" ht t 4").contains("Order filled")
}

test "from any layout, each tip can be followed, and they end just when the order is filled" (
  seed: u64,
) {
  var rng = random.new(seed), state = App.new(seed)
  state.change_ride(rng.below(9))
  if rng.chance(0.5) { press(edit state, :char('o')) }
  riddle = copy state.game().puzzle

  // Random dividers seldom do much, so some of them are the order's own.
  for _ in 0..rng.below(6) {
    edges = if rng.chance(0.4) { riddle.solution } else { riddle.course.slots() }
    steer_to(edit state, rng.choice(edges) else panic("there are edges"))
    press(edit state, :char(' '))
  }

  state.go_to(rng.below(5))

  // At worst, each divider is picked up and put down again.
  for _ in 0..=2 * riddle.allowance() {
    before = copy state
    press(edit state, :char('t'))
    expect state.attempts == before.attempts
    fills_order = riddle.course.served(before.game().dividers) == riddle.order
    expect (state.notice == ride_tip) == fills_order
    if fills_order {
      expect state.cursor == before.cursor
      break
    }

    expect (state.notice == pick_up_tip) == before.game().dividers.has(state.cursor)
    press(edit state, :char(' '))
    expect state.game().dividers != before.game().dividers
  }

  expect state.notice == ride_tip
  state.go_to(state.game().last_turn())
  expect state.game().is_won()
}
