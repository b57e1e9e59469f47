// What the screen shows.
import ./autosave { Autosave }
import ./rides { each_ride_index }
import ./tests/player { first_solution, render, screen_after }

test "the first screen shows the order, and hides the turns to come" {
  screen = screen_after("")
  expect screen.contains("Put a Lid on It") and screen.contains("order    8   8")
  expect screen.contains("▸ 0 ·      0  16     0") and not screen.contains("16   0")
}

test "a ride is won at its last turn, and keeps its star" {
  expect not screen_after("{first_solution}3").contains("Order filled")
  expect screen_after("{first_solution}4").contains("Order filled")
  expect screen_after("{first_solution}4cn").contains("★ [2]")
}

test "the example in README.md ends on the log that it shows" {
  var state = App.new(1), session = ui.Session.new((80, 24))
  session.send_keys("\x1b[C\x1b[C\x1b[C\x1b[B \r\r\r\r")
  _ = render(edit session, edit state)
  state.finish_motion()
  screen = render(edit session, edit state)
  expect screen.contains("Order filled!") and screen.contains("[★]")

  log = screen.lines()[9..16].map(line => {
    row = line.char_list()[picture.columns + 1..].map(glyph => "{glyph}").join("")
    "{row.trim_end()}"
  })

  expect log.join("\n") == """
      turn     A   B  rest spill
      0 ·      0  16     0
      1 ↻      0  12     4
      2 ↻      0   8     8
      3 ↻      2   8     6
    ▸ 4 ↻      8   8     0
      order    8   8
    """
}

test "a turn plays by itself, and the win waits for the lemonade to stop" {
  var state = App.new(1), session = ui.Session.new((80, 24))
  session.send_keys("{first_solution}3\r")
  var screens: List<Text> = [render(edit session, edit state)]
  while session.next_timeout() is some(wait) {
    expect not screens[screens.size - 1].contains("Order filled")
    session.advance(wait)
    screens.push(render(edit session, edit state))
  }

  expect Set.of(screens).size > 12
  expect screens.last() == screen_after("{first_solution}4")
}

test "a wrong ending says what's wrong with each cup" {
  expect screen_after("4").contains("A is 8 over, B is 8 short.")
}

test "a wrong ending leaves out the cup that's right" {
  expect screen_after("nnnn4").contains(" A is 8 short, B is 4 short. Press 0 to go back.")
}

test "the log shows an overflow that split unevenly when one side filled" {
  screen = screen_after("nnnnnlll j j 1")
  expect screen.contains("▸ 1 ↻      0   5    11") and screen.contains("16 in tank + 0 spilled")
}

test "rewinding shows what escaped on that turn" {
  screen = screen_after("n4,,")
  expect screen.contains("▸ 2 ↻      0     0   -32")
    and screen.contains("0 in tank + 32 spilled = 32")
  expect screen_after("n41").contains("32 in tank + 0 spilled = 32")
  expect screen_after("n4\x7f\x7f\x7f\x7f\x7f").contains("▸ 0")
}

test "no letter of the panel shows just right of the rules" {
  line = screen_after("?").lines().first_where(line => line.contains("Place your dividers"))
  expect line is some(text) and text.trim_end().ends_with("│")
}

test "on any ride and at any size, the rules have their rows to themselves" {
  var state = App.new(1)
  state.is_showing_rules = true
  for _ in 0..state.attempts.size {
    for size in [(80, 24), (81, 24), (82, 25), (83, 30), (120, 40), (121, 41)] {
      var session = ui.Session.new(size)
      lines = render(edit session, edit state).lines().map(line => "{line.trim()}")
      top = lines.find_where(line => line.contains("╭")) else panic("the page has no top")
      bottom = lines.find_where(line => line.contains("╰")) else panic("the page has no bottom")
      expect lines[top].starts_with("╭") and lines[top].ends_with("╮")
      expect lines[top + 1..bottom].all(line => line.starts_with("│") and line.ends_with("│"))
      expect lines[bottom].starts_with("╰") and lines[bottom].ends_with("╯")
    }

    state.change_ride(1)
  }
}

test "a small terminal is told what's needed" {
  var state = App.new(1), session = ui.Session.new(each((79, 24), (80, 23), (30, 5)))
  expect render(edit session, edit state).contains("Make the terminal")
  session.send_keys("q")
  _ = render(edit session, edit state)
  expect session.has_quit()
}

test "the rules list u" { expect screen_after("?").contains("u              undo") }

test "the rules list e" {
  expect screen_after("?").contains("e             type in an order")
}

test "the rules say that progress is saved, and leave the warning that it wasn't in sight" {
  Autosave.set_failing(true)
  screen = screen_after("?")
  expect screen.contains("progress is saved") and screen.contains("Not saved")
}

test "the warning that saving failed takes a blank row, on every ride" {
  keys = "n".repeat(each_ride_index()) + "ot t t 4"
  before = screen_after(keys)
  Autosave.set_failing(true)
  after = screen_after(keys)
  expect after.contains("Not saved") and not before.contains("Not saved")
  expect after.replace("Not saved", "").words().list() == before.words().list()
}

test "the line fits under the board, shows where it ends, and says how to take it or cancel" {
  to_ride = "n".repeat(each_ride_index())
  typed = each("", "4 ", "1234567890 234567890")
  lines = screen_after("{to_ride}e{typed}").lines().map(line => "{line}")
  expect lines[..22] == screen_after(to_ride).lines().map(line => "{line}")[..22]
  expect lines[22].starts_with(" Order: {typed}_ ")
  expect lines[22].contains("enter take this order  esc cancel")
  expect lines[23].contains("A first") and lines[23].contains("bksp rub out")
}

test "rewinding shows the tank and its total just as they were" {
  keys = "n".repeat(each(1, 4, 6, 7)) + each("", "t ")
  for turn in 0..4 {
    ahead = screen_after("{keys}4" + ",".repeat(4 - turn))
    first = screen_after(keys + ".".repeat(turn) + "x")
    expect tank_part(ahead) == tank_part(first)
    expect ahead.lines().first_where(line => line.contains("in tank +"))
      == first.lines().first_where(line => line.contains("in tank +"))
  }
}

fn tank_part(screen: Str) -> List<List<Char>> {
  screen.lines()[..picture.rows].map(line => {
    copy line.pad_end(min_columns).char_list()[..picture.columns]
  })
}
