import random
import ./autosave { Autosave }
import ./grid { Edge }
import ./keyboard { press }
import ./save
import ./specials
import ./tests/player { first_solution, key_for, render, screen_after, settled }

test "the first screen shows the order, and hides the turns to come" {
  screen = screen_after("")
  expect screen.contains("Put a Lid on It") and screen.contains("order    8   8")
  expect screen.contains("▸ 0 ·      0  16     0") and not screen.contains("16   0")
}

test "a ride is won at its last turn, and keeps its star" {
  expect not screen_after("{first_solution}3").contains("Order filled")
  expect screen_after("{first_solution}4").contains("Order filled")
  expect screen_after("{first_solution}4cn").contains("★ [2]")
}

test "a turn plays by itself, and the win waits for the lemonade to stop" {
  var state = App.new(1), session = ui.Session.new((80, 24))
  session.send_keys("{first_solution}3\r")
  var screens: List<Text> = [render(edit session, edit state)]
  while session.next_timeout() is some(wait) {
    expect not screens[screens.size - 1].contains("Order filled")
    session.advance(wait)
    screens.push(render(edit session, edit state))
  }

  expect Set.of(screens).size > 12
  expect screens.last() == screen_after("{first_solution}4")
}

test "a wrong ending says what's wrong with each cup" {
  expect screen_after("4").contains("A is 8 over, B is 8 short.")
}

test "a wrong ending leaves out the cup that's right" {
  expect screen_after("nnnn4").contains(" A is 8 short, B is 4 short. Press 0 to go back.")
}

test "the log shows an overflow that split unevenly when one side filled" {
  screen = screen_after("nnnnnlll j j 1")
  expect screen.contains("▸ 1 ↻      0   5    11") and screen.contains("16 in tank + 0 spilled")
}

test "rewinding shows what escaped on that turn" {
  screen = screen_after("n4,,")
  expect screen.contains("▸ 2 ↻      0     0   -32")
    and screen.contains("0 in tank + 32 spilled = 32")
  expect screen_after("n41").contains("32 in tank + 0 spilled = 32")
  expect screen_after("n4\x7f\x7f\x7f\x7f\x7f").contains("▸ 0")
}

test "no letter of the panel shows just right of the rules" {
  line = screen_after("?").lines().first_where(line => line.contains("Place your dividers"))
  expect line is some(text) and text.trim_end().ends_with("│")
}

test "on any ride and at any size, the rules have their rows to themselves" {
  var state = App.new(1)
  state.is_showing_rules = true
  for _ in 0..state.attempts.size {
    for size in [(80, 24), (81, 24), (82, 25), (83, 30), (120, 40), (121, 41)] {
      var session = ui.Session.new(size)
      lines = render(edit session, edit state).lines().map(line => "{line.trim()}")
      top = lines.find_where(line => line.contains("╭")) else panic("the page has no top")
      bottom = lines.find_where(line => line.contains("╰")) else panic("the page has no bottom")
      expect lines[top].starts_with("╭") and lines[top].ends_with("╮")
      expect lines[top + 1..bottom].all(line => line.starts_with("│") and line.ends_with("│"))
      expect lines[bottom].starts_with("╰") and lines[bottom].ends_with("╯")
    }

    state.change_ride(1)
  }
}

test "a small terminal is told what's needed" {
  var state = App.new(1), session = ui.Session.new(each((79, 24), (80, 23), (30, 5)))
  expect render(edit session, edit state).contains("Make the terminal")
  session.send_keys("q")
  _ = render(edit session, edit state)
  expect session.has_quit()
}

test "the rules list u" { expect screen_after("?").contains("u              undo") }

test "the rules list e" {
  expect screen_after("?").contains("e             type in an order")
}

test "the rules say that progress is saved, and leave the warning that it wasn't in sight" {
  Autosave.set_failing(true)
  screen = screen_after("?")
  expect screen.contains("progress is saved") and screen.contains("Not saved")
}

test "the warning that saving failed takes a blank row, on every ride" {
  keys = "n".repeat(each(0..9)) + "ot t t 4"
  before = screen_after(keys)
  Autosave.set_failing(true)
  after = screen_after(keys)
  expect after.contains("Not saved") and not before.contains("Not saved")
  expect after.replace("Not saved", "").words().list() == before.words().list()
}

test "the line fits under the board, shows where it ends, and says how to take it or cancel" {
  to_ride = "n".repeat(each(0..9))
  typed = each("", "4 ", "1234567890 234567890")
  lines = screen_after("{to_ride}e{typed}").lines().map(line => "{line}")
  expect lines[..22] == screen_after(to_ride).lines().map(line => "{line}")[..22]
  expect lines[22].starts_with(" Order: {typed}_ ")
  expect lines[22].contains("enter take this order  esc cancel")
  expect lines[23].contains("A first") and lines[23].contains("bksp rub out")
}

const all_keys = "hjklr ctu.,npoOe?0123456789\r\x1b\x7f"

test "no keys lose the cursor or overflow the screen" (choices: List<u8>) {
  var state = App.new(1), session = ui.Session.new((80, 24))
  for choice in choices {
    press(edit state, key_for(Char(all_keys[choice % all_keys.size])))
    expect state.cursor.is_inside()
  }

  expect not render(edit session, edit state).contains("…")
}

// What the keys should have done to one ride.
data Progress {
  dividers: Set<Edge> = Set(),
  turn: Int = 0,
  furthest_turn: Int = 0,
  has_star: Bool = false,
  filled_specials: Set<List<Size>> = Set(),
}

fn Progress.restart(edit self, take dividers: Set<Edge>) {
  self = Progress { dividers, has_star: @has_star, filled_specials: @filled_specials }
}

// Random keys would seldom win, so these lean toward following tips and riding to the end.
const key_runs: List<Str> = [
  "t ", "t t ", "4", "4", "6", "8", ".", "..", ",", "0", "2", " ", "l ", "rj ", "c", "o", "O", "n",
  "p", "u", "u", "uu",
]

// Each ride has one of these orders, and refuses most.
const typed_orders: List<Str> = [
  "8 8", "4 12", " 012  4", "16 0", "8", "12", "0 12 0", "0 4 8", "4 0 8", "12,4", "0\t4, 8",
]

fn random_typing(edit rng: random.Rng) -> Text {
  ending = ["\r", "\r", "\r", "u7\x7f\r", "\x7f\r", "\x1b"][rng.below(6)]
  "e{typed_orders[rng.below(typed_orders.size)]}{ending}"
}

fn random_keys(edit rng: random.Rng) -> Text {
  List
    .filled_by(40, _ => {
      key_runs[rng.below(key_runs.size)]
        + if rng.chance(0.15) { random_typing(edit rng) } else { "" }
    })
    .join("")
}

// Follows a key on the order line, and returns the amounts that it enters, if any.
fn type_into(edit line: Text?, sent: Char) -> List<Size>? {
  edit text = line else return none
  if sent is '0'..='9' | ' ' and text.size < 20 { text.push_char(sent) }
  if sent is ',' | '\t' and text.size < 20 { text.push(' ') }
  if sent == '\x7f' { _ = text.pop() }
  amounts = text.split(' ').filter_map(word => Size.of(try word.to_int()))
  if sent is '\r' | '\x1b' { line = none }
  if sent == '\r' { amounts } else { none }
}

test "the keys play as a plain account of the rules does" (seed: u64) {
  var rng = random.new(seed), state = App.new(seed)
  var park = List.filled(9, Progress {}), current = rng.below(9)
  var steps = List.filled(9, List<(Progress, Game)>())
  var line: Text? = none
  state.change_ride(current)
  for sent in random_keys(edit rng).chars {
    (before, cursor) = (state.game().puzzle, state.cursor)
    (track, house_order) = (before.course, state.attempt().ride.puzzle.order)
    game_before = copy settled(state).game()
    press(edit state, key_for(sent))

    // On the order line a key is like x, which does nothing, unless it takes an order.
    key = if line is none { sent } else { 'x' }
    entered = type_into(edit line, sent)
    is_taken = entered is some(order)
      and order != before.order
      and specials.listed_for(state.attempt().ride.name).any(listed => listed.order == order)
    edit progress = park[current]
    progress_before = copy progress
    match key {
      ' ' => if progress.dividers.has(cursor) {
        progress.restart(progress.dividers.difference(Set.of([cursor])))
      } else if not track.walls.has(cursor) and progress.dividers.size < before.solution.size {
        progress.restart(progress.dividers.union(Set.of([cursor])))
      }
      'c' | 'o' => progress.restart(Set())
      'e' => line = ""
      'x' => if is_taken { progress.restart(Set()) }
      'O' => if before.order != house_order { progress.restart(Set()) }
      'u' => if steps[current].pop() is some((earlier, earlier_game)) {
        progress = Progress {
          ..earlier,
          has_star: progress.has_star,
          filled_specials: progress.filled_specials,
        }

        expect state.game() == earlier_game and state.cursor == cursor
      } else {
        expect state.notice == "Nothing to undo." and state.game() == game_before
      }
      '.' => progress.turn = min(progress.turn + 1, track.turns.size)
      ',' => progress.turn = max(progress.turn - 1, 0)
      'n' => current = (current + 1) % 9
      'p' => current = (current + 8) % 9
      else => if key.to_digit(10) is some(turn) and turn <= track.turns.size {
        progress.turn = turn
      }
    }

    is_step = match key {
      ' ' | 'c' => progress.dividers != progress_before.dividers
      'o' => true
      'O' => before.order != house_order
      else => is_taken
    }

    if is_step { steps[current].push((progress_before, game_before)) }
    progress.furthest_turn = max(progress.furthest_turn, progress.turn)
    if key != 'u' and progress.turn == track.turns.size and before.order == house_order {
      if track.served(progress.dividers.keys()) == house_order { progress.has_star = true }
    }

    if key is '.' | '0'..='9'
        and progress.turn == track.turns.size
        and before.order != house_order {
      if track.served(progress.dividers.keys()) == before.order {
        progress.filled_specials.add(before.order)
      }
    }

    finished = settled(state)
    expect finished.current == current
    expect finished.attempts.map(attempt => progress_of(attempt)) == park
    if key == 'o' {
      expect not [before.order, house_order].has(state.game().puzzle.order)
    }

    if key == 'O' { expect state.game().puzzle.order == house_order }
    if key == 'x' {
      expect state.game().puzzle.order == if is_taken { entered } else { before.order }
    }

    expect state.order_line?.text == line
  }
}

fn progress_of(attempt: app.Attempt) -> Progress {
  Progress {
    dividers: Set.of(attempt.game.dividers),
    turn: attempt.game.turn,
    furthest_turn: attempt.game.furthest_turn,
    has_star: attempt.was_won,
    filled_specials: attempt.filled_specials,
  }
}

test "quitting and starting again, at any point, changes nothing" (seed: u64) {
  var rng = random.new(seed), straight = App.new(seed)
  straight.change_ride(rng.below(9))
  for key in random_keys(edit rng).chars {
    saved = save.decode(settled(straight).to_save().encode()) else panic("it can't be read")
    var again = App.from_save(saved, seed) else panic("it was refused")
    expect again.attempts == settled(straight).attempts

    // A half-typed line isn't saved, so it's typed again.
    expect again.order_line is none
    again.order_line = straight.order_line
    press(edit straight, key_for(key))

    // A new order is random, so it needn't be the same one.
    if key == 'o' { continue }
    press(edit again, key_for(key))
    expect again.attempts == straight.attempts and again.current == straight.current
    expect again.cursor == straight.cursor and again.notice == straight.notice
  }
}

test "rewinding shows the tank and its total just as they were" {
  keys = "n".repeat(each(1, 4, 6, 7)) + each("", "t ")
  for turn in 0..4 {
    ahead = screen_after("{keys}4" + ",".repeat(4 - turn))
    first = screen_after(keys + ".".repeat(turn) + "x")
    expect tank_part(ahead) == tank_part(first)
    expect ahead.lines().first_where(line => line.contains("in tank +"))
      == first.lines().first_where(line => line.contains("in tank +"))
  }
}

fn tank_part(screen: Str) -> List<List<Char>> {
  screen.lines()[..picture.rows].map(line => {
    copy line.pad_end(min_columns).char_list()[..picture.columns]
  })
}
