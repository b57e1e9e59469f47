// Plays long runs of random keys, and checks what has to hold after each.
import random
import extra/term_ui as ui
import /src/app { App }
import /src/game { Game }
import /src/grid { Edge }
import /src/keyboard { press }
import /src/save
import /src/specials
import ./player { key_for, render, settled }

const all_keys = "hjklr ctu.,npoOe?0123456789\r\x1b\x7f"

test "no keys lose the cursor or overflow the screen" (choices: List<u8>) {
  var state = App.new(1), session = ui.Session.new((80, 24))
  for choice in choices {
    press(edit state, key_for(Char(all_keys[choice % all_keys.size])))
    expect state.cursor.is_inside()
  }

  expect not render(edit session, edit state).contains("…")
}

// Random keys would seldom win, so these lean toward following tips and riding to the end.
const key_runs: List<Str> = [
  "t ", "t t ", "4", "4", "6", "8", ".", "..", ",", "0", "2", " ", "l ", "rj ", "c", "o", "O", "n",
  "p", "u", "u", "uu",
]

// Each ride has one of these orders, and refuses most.
const typed_orders: List<Str> = [
  "8 8", "4 12", " 012  4", "16 0", "8", "12", "0 12 0", "0 4 8", "4 0 8", "12,4", "0\t4, 8",
]

fn random_typing(edit rng: random.Rng) -> Text {
  ending = ["\r", "\r", "\r", "u7\x7f\r", "\x7f\r", "\x1b"][rng.below(6)]
  "e{typed_orders[rng.below(typed_orders.size)]}{ending}"
}

fn random_keys(edit rng: random.Rng) -> Text {
  List
    .filled_by(40, _ => {
      key_runs[rng.below(key_runs.size)]
        + if rng.chance(0.15) { random_typing(edit rng) } else { "" }
    })
    .join("")
}

test "quitting and starting again, at any point, changes nothing" (seed: u64) {
  var rng = random.new(seed), straight = App.new(seed)
  straight.change_ride(rng.below(9))
  for key in random_keys(edit rng).chars {
    saved = save.decode(settled(straight).to_save().encode()) else panic("it can't be read")
    var again = App.from_save(saved, seed) else panic("it was refused")
    expect again.attempts == settled(straight).attempts

    // A half-typed line isn't saved, so it's typed again.
    expect again.order_line is none
    again.order_line = straight.order_line
    press(edit straight, key_for(key))

    // A new order is random, so it needn't be the same one.
    if key == 'o' { continue }
    press(edit again, key_for(key))
    expect again.attempts == straight.attempts and again.current == straight.current
    expect again.cursor == straight.cursor and again.notice == straight.notice
  }
}

// What the keys should have done to one ride.
data Progress {
  dividers: Set<Edge> = Set(),
  turn: Int = 0,
  furthest_turn: Int = 0,
  has_star: Bool = false,
  filled_specials: Set<List<Size>> = Set(),
}

fn Progress.restart(edit self, take dividers: Set<Edge>) {
  self = Progress { dividers, has_star: @has_star, filled_specials: @filled_specials }
}

// Follows a key on the order line, and returns the amounts that it enters, if any.
fn type_into(edit line: Text?, sent: Char) -> List<Size>? {
  edit text = line else return none
  if sent is '0'..='9' | ' ' and text.size < 20 { text.push_char(sent) }
  if sent is ',' | '\t' and text.size < 20 { text.push(' ') }
  if sent == '\x7f' { _ = text.pop() }
  amounts = text.split(' ').filter_map(word => Size.of(try word.to_int()))
  if sent is '\r' | '\x1b' { line = none }
  if sent == '\r' { amounts } else { none }
}

fn progress_of(attempt: app.Attempt) -> Progress {
  Progress {
    dividers: Set.of(attempt.game.dividers),
    turn: attempt.game.turn,
    furthest_turn: attempt.game.furthest_turn,
    has_star: attempt.was_won,
    filled_specials: attempt.filled_specials,
  }
}

test "the keys play as a plain account of the rules does" (seed: u64) {
  var rng = random.new(seed), state = App.new(seed)
  var park = List.filled(9, Progress {}), current = rng.below(9)
  var steps = List.filled(9, List<(Progress, Game)>())
  var line: Text? = none
  state.change_ride(current)
  for sent in random_keys(edit rng).chars {
    (before, cursor) = (state.game().puzzle, state.cursor)
    (track, house_order) = (before.course, state.attempt().ride.puzzle.order)
    game_before = copy settled(state).game()
    press(edit state, key_for(sent))

    // On the order line a key is like x, which does nothing, unless it takes an order.
    key = if line is none { sent } else { 'x' }
    entered = type_into(edit line, sent)
    is_taken = entered is some(order)
      and order != before.order
      and specials.listed_for(state.attempt().ride.name).any(listed => listed.order == order)
    edit progress = park[current]
    progress_before = copy progress
    match key {
      ' ' => if progress.dividers.has(cursor) {
        progress.restart(progress.dividers.difference(Set.of([cursor])))
      } else if not track.walls.has(cursor) and progress.dividers.size < before.solution.size {
        progress.restart(progress.dividers.union(Set.of([cursor])))
      }
      'c' | 'o' => progress.restart(Set())
      'e' => line = ""
      'x' => if is_taken { progress.restart(Set()) }
      'O' => if before.order != house_order { progress.restart(Set()) }
      'u' => if steps[current].pop() is some((earlier, earlier_game)) {
        progress = Progress {
          ..earlier,
          has_star: progress.has_star,
          filled_specials: progress.filled_specials,
        }

        expect state.game() == earlier_game and state.cursor == cursor
      } else {
        expect state.notice == "Nothing to undo." and state.game() == game_before
      }
      '.' => progress.turn = min(progress.turn + 1, track.turns.size)
      ',' => progress.turn = max(progress.turn - 1, 0)
      'n' => current = (current + 1) % 9
      'p' => current = (current + 8) % 9
      else => if key.to_digit(10) is some(turn) and turn <= track.turns.size {
        progress.turn = turn
      }
    }

    is_step = match key {
      ' ' | 'c' => progress.dividers != progress_before.dividers
      'o' => true
      'O' => before.order != house_order
      else => is_taken
    }

    if is_step { steps[current].push((progress_before, game_before)) }
    progress.furthest_turn = max(progress.furthest_turn, progress.turn)
    if key != 'u' and progress.turn == track.turns.size and before.order == house_order {
      if track.served(progress.dividers.keys()) == house_order { progress.has_star = true }
    }

    if key is '.' | '0'..='9'
        and progress.turn == track.turns.size
        and before.order != house_order {
      if track.served(progress.dividers.keys()) == before.order {
        progress.filled_specials.add(before.order)
      }
    }

    finished = settled(state)
    expect finished.current == current
    expect finished.attempts.map(attempt => progress_of(attempt)) == park
    if key == 'o' {
      expect not [before.order, house_order].has(state.game().puzzle.order)
    }

    if key == 'O' { expect state.game().puzzle.order == house_order }
    if key == 'x' {
      expect state.game().puzzle.order == if is_taken { entered } else { before.order }
    }

    expect state.order_line?.text == line
  }
}
