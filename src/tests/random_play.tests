// Plays long runs of random keys, and checks what has to hold after each.
import random
import extra/term_ui as ui
import /src/app { App }
import /src/attempt { Attempt }
import /src/game { Game }
import /src/keyboard { press }
import /src/restore
import /src/save
import ./account { Account, Progress }
import ./player { key_for, render, settled }

const all_keys = "hjklr ctu.,npoOe?0123456789\r\x1b\x7f"

test "no keys lose the cursor or overflow the screen" (choices: List<u8>) {
  var state = App.new(1), session = ui.Session.new((80, 24))
  for choice in choices {
    press(edit state, key_for(Char(all_keys[choice % all_keys.size])))
    expect state.cursor.is_inside()
  }

  expect not render(edit session, edit state).contains("…")
}

// Random keys would seldom win, so these lean toward following tips and riding to the end.
const key_runs: List<Str> = [
  "t ", "t t ", "4", "4", "6", "8", ".", "..", ",", "0", "2", " ", "l ", "rj ", "c", "o", "O", "n",
  "p", "u", "u", "uu",
]

// Each ride has one of these orders, and refuses most.
const typed_orders: List<Str> = [
  "8 8", "4 12", " 012  4", "16 0", "8", "12", "0 12 0", "0 4 8", "4 0 8", "12,4", "0\t4, 8",
]

fn random_typing(edit rng: random.Rng) -> Text {
  ending = ["\r", "\r", "\r", "u7\x7f\r", "\x7f\r", "\x1b"][rng.below(6)]
  "e{typed_orders[rng.below(typed_orders.size)]}{ending}"
}

fn random_keys(edit rng: random.Rng) -> Text {
  List
    .filled_by(40, _ => {
      key_runs[rng.below(key_runs.size)]
        + if rng.chance(0.15) { random_typing(edit rng) } else { "" }
    })
    .join("")
}

test "quitting and starting again, at any point, changes nothing" (seed: u64) {
  var rng = random.new(seed), straight = App.new(seed)
  straight.change_ride(rng.below(9))
  for key in random_keys(edit rng).chars {
    saved = save.decode(settled(straight).to_save().encode()) else panic("it can't be read")
    var again = restore.park_from(saved, seed) else panic("it was refused")
    expect again.attempts == settled(straight).attempts

    // A half-typed line isn't saved, so it's typed again.
    expect again.order_line is none
    again.order_line = straight.order_line
    press(edit straight, key_for(key))

    // A new order is random, so it needn't be the same one.
    if key == 'o' { continue }
    press(edit again, key_for(key))
    expect again.attempts == straight.attempts and again.current == straight.current
    expect again.cursor == straight.cursor and again.notice == straight.notice
  }
}

fn progress_of(attempt: Attempt) -> Progress {
  Progress {
    order: attempt.game.puzzle.order,
    dividers: Set.of(attempt.game.dividers),
    turn: attempt.game.turn,
    furthest_turn: attempt.game.furthest_turn,
    has_star: attempt.has_star,
    filled_specials: attempt.filled_specials,
  }
}

test "the keys play as a plain account of the rules does" (seed: u64) {
  var rng = random.new(seed), state = App.new(seed)
  var expected = Account.new(current: rng.below(9))
  state.change_ride(expected.current)

  // For each ride, the whole game just before each step, which an undo has to bring back.
  var earlier_games = List.filled(9, List<Game>())
  for key in random_keys(edit rng).chars {
    (before, cursor) = (copy settled(state).game(), state.cursor)
    press(edit state, key_for(key))
    order = state.game().puzzle.order
    if key == 'o' {
      expect not [before.puzzle.order, state.attempt().ride.puzzle.order].has(order)
    }

    edit games = earlier_games[state.current]
    match expected.follow(key, cursor, dealt: order) {
      :took_step => games.push(before)
      :undid_step => expect games.pop() == state.game() and state.cursor == cursor
      :had_nothing_to_undo => expect state.notice == "Nothing to undo." and state.game() == before
      :left_steps_alone => {}
    }

    expect settled(state).attempts.map(attempt => progress_of(attempt)) == expected.progress
    expect state.current == expected.current and state.order_line?.text == expected.line
  }
}
