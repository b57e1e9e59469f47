// The keys on the board, and while something covers it. src/tests/ has those for tips, undo and
// orders.
import ./grid { Edge }
import ./tests/player { first_solution, plain_keys, render, screen_after, state_after, steer_to }

// Each key that isn't a character, by the character that README.md pairs it with, and then the ways
// that terminals send it.
const spellings: List<(Str, List<Str>)> = [
  ("k", ["\x1b[A", "\x1bOA"]),
  ("j", ["\x1b[B", "\x1bOB"]),
  ("l", ["\x1b[C", "\x1bOC"]),
  ("h", ["\x1b[D", "\x1bOD"]),
  (".", ["\r"]),
  (",", ["\x7f", "\x08"]),
]

test "the arrows, Enter and Backspace work however the terminal sends them" {
  (character, ways) = each(spellings)
  before = each("2", "2?")
  after = screen_after(before + each(ways))
  expect after == screen_after(before + character) and after != screen_after(before)
}

test "Backspace rewinds on a terminal that sends it as Ctrl-H" {
  expect screen_after("3\x08").contains("▸ 2")
}

test "a key that's typed during a turn acts after it" {
  expect screen_after("\r\r\r\r\r") == screen_after("4")
  expect screen_after("\r\r,") == screen_after("21")
  expect screen_after("\rnp") == screen_after("1")
}

test "a key that can't work says why, until the next key" {
  expect screen_after(" l ").contains("No dividers left")
  expect screen_after("jjr ").contains("already a wall")
  expect screen_after("9").contains("ends after turn 4")
  expect not screen_after("9h").contains("ends after turn 4")
}

test "each ride keeps its dividers while another is played" {
  expect screen_after(" n").contains("Dividers left: 1")
    and screen_after(" np").contains("Dividers left: 0")
  expect screen_after("p").contains("9. Double Corkscrew")
}

test "the arrows follow the screen when the tank is on its side" {
  var state = App.new(1)
  state.go_to(1)
  press(edit state, :down)
  expect state.cursor == Edge { x: 8, y: 7 }
}

test "the cursor stops at the right wall, and rotating it twice there moves it in" {
  expect screen_after(each("llllllj 4", "lllrrlj 4")).contains("Order filled")
  expect state_after("lllrr").cursor == state_after("ll").cursor
}

test "every ride can be won from the keyboard" {
  var state = App.new(1), session = ui.Session.new((80, 24))
  for _ in 0..state.attempts.size {
    for edge in copy state.game().puzzle.solution {
      steer_to(edit state, edge)
      press(edit state, :char(' '))
    }

    session.send_keys("{state.game().last_turn()}")
    screen = render(edit session, edit state)
    expect screen.contains("Order filled") and not screen.contains("…")
    expect screen.contains("every ride in the park") == (state.current == 8)
    press(edit state, :char('n'))
  }
}

test "the key that closes the rules does nothing else" {
  expect screen_after("?").contains("half each")
  expect screen_after("? ") == screen_after("")
}

test "q closes the rules too, and only then quits" {
  var state = App.new(1), session = ui.Session.new((80, 24))
  session.send_keys("{first_solution}4?q")
  screen = render(edit session, edit state)
  expect not session.has_quit() and screen == screen_after("{first_solution}4")

  session.send_keys("q")
  _ = render(edit session, edit state)
  expect session.has_quit()
}

test "q quits even where there's no room for the size warning" {
  var state = App.new(1), session = ui.Session.new(each((0, 0), (1, 1), (80, 0)))
  session.send_keys("q")
  _ = render(edit session, edit state)
  expect session.has_quit()
}

test "the dividers survive what's typed while the terminal is too small" {
  var state = App.new(1), session = ui.Session.new((80, 24))
  session.send_keys(first_solution)
  before = render(edit session, edit state)
  session.resize((70, 24))
  session.send_keys("c")
  _ = render(edit session, edit state)
  session.resize((80, 24))
  expect render(edit session, edit state) == before
}

type Cover = rules | size_warning | size_warning_over_rules

test "while the board is covered, a key does only what the cover says" {
  var state = App.new(1), session = ui.Session.new((80, 24))
  cover = each(Cover.all)
  session.send_keys(each("ot 2", "{first_solution}4t"))
  if cover is not :size_warning { session.send_keys("?") }
  _ = render(edit session, edit state)
  if cover is not :rules { session.resize((80, 23)) }

  for key in plain_keys() {
    var after = copy state, typed = copy session
    typed.send_event(:key(key, :plain))
    _ = render(edit typed, edit after)
    expect typed.has_quit() == (cover is not :rules and key == :char('q'))
    expect after.is_showing_rules == (cover is :size_warning_over_rules)
    expect after.attempts == state.attempts and after.current == state.current
    expect after.cursor == state.cursor and after.motion is none
  }
}
