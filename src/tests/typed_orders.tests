// The order line: what each key does on it, and which orders it takes.
import extra/term_ui as ui
import extra/tui { Key }
import /src/app { App }
import /src/save
import ./player {
  first_solution, order_row, pasted, plain_keys, render, screen_after, settled, state_after,
}

test "a typed order is played as a special" {
  screen = screen_after("e4 12\r")
  expect screen.contains("[1]") and screen.contains("▸ 0") and order_row(screen) == "4 12"
  filled = screen_after("e4 12\rt 4")
  expect filled.contains("Order filled") and filled.contains("Specials filled: 1 of 3")
  expect order_row(filled) == "4 12 done" and not filled.contains("★")
}

test "a typed order starts the ride again, and is one step" {
  keys = "{first_solution}2e0 16\r"
  screen = screen_after(keys)
  expect screen.contains("▸ 0") and screen.contains("Dividers left: 1")
  expect order_row(screen) == "0 16"
  expect screen_after("{keys}u") == screen_after("{first_solution}2")
  expect screen_after("{keys}u4").contains("[★]")
}

test "typing the present order changes nothing, and is no step" {
  keys = "{first_solution}2e08 8\r"
  expect screen_after(keys) == screen_after("{first_solution}2")
  expect screen_after("{keys}u") == screen_after("lllj")
  expect screen_after("{keys}uu").contains("Nothing to undo.")
}

test "the house order can be typed, and earns the star" {
  expect order_row(screen_after("ne8\r")) == "8"
  screen = screen_after("ne8\re12\rt 4")
  expect screen.contains("[★]") and screen.contains("Specials filled: 0 of 2")
}

test "Backspace rubs out, however it's sent, and letters do nothing" {
  var state = App.new(1), session = ui.Session.new((80, 24))
  session.send_keys("nne 2  16 3{each("\x7f", "\x08")}qn2\r")
  screen = render(edit session, edit state)
  expect not session.has_quit() and screen.contains("[3]") and screen.contains("▸ 0")
  expect order_row(screen) == "2 16 2"
}

test "Esc, or Enter on a blank line, closes it and changes nothing" {
  var state = App.new(1), session = ui.Session.new((80, 24))
  for keys in ["e12\r", "e12 4\x1b", "e\r", "e  \r"] {
    session.send_keys(keys)
    screen = render(edit session, edit state)
    expect screen.contains("This ride has 2 cups.") == (keys == "e12\r")
    if keys != "e12\r" { expect screen == screen_after("") }
  }

  session.send_keys("u")
  expect render(edit session, edit state).contains("Nothing to undo.")
}

test "what isn't taken closes the line, says why and changes nothing" {
  no_such_order = "That order can't be filled on this ride, or doesn't need all of its dividers."
  (ride, typed, message) = each(
    ("", "12", "This ride has 2 cups."),
    ("", "4 12 0", "This ride has 2 cups."),
    ("", "9".repeat(20)[..], "This ride has 2 cups."),
    ("n", "4 8", "This ride has 1 cup."),
    ("p", "10 3", "This ride has 3 cups."),
    ("", "7 9", no_such_order[..]),
    ("", "16 0", no_such_order[..]),
    ("p", "3 3 10", no_such_order[..]),
    ("n", "0", no_such_order[..]),
    ("n", "18446744073709551624", no_such_order[..]),
  )
  (before, after) = ("{ride}t 2", "{ride}t 2e{typed}\r")
  screen = screen_after(after)
  expect screen.contains(message) and not screen.contains("Order:")
  expect state_after("{ride}t 2").attempts == state_after(after).attempts
  expect screen_after("{after}x") == screen_after(before)
}

test "while the line is open, no key but Enter changes the park, and none quits" {
  var state = App.new(1), session = ui.Session.new((80, 24))
  session.send_keys("ot 2e12 4")
  _ = render(edit session, edit state)
  for key in plain_keys().filter(key => key is not :enter) + [Key.char('é'), Key.char('٣')] {
    var after = copy state, typed = copy session
    typed.send_event(:key(key, :plain))
    _ = render(edit typed, edit after)
    expect not typed.has_quit() and not after.is_showing_rules and after.motion is none
    expect after.to_save() == state.to_save()
    expected: Text? = match key {
      :escape => none
      :backspace => "12 "
      :char(',') | :tab => "12 4 "
      :char(other) if other is '0'..='9' | ' ' => "12 4{other}"
      else => "12 4"
    }

    expect after.order_line?.text == expected
  }
}

test "e finishes a turn that's in motion, and the line outlasts a terminal that's too small" {
  var state = App.new(1), session = ui.Session.new((80, 24))
  session.send_keys("{first_solution}3\re4")
  before = render(edit session, edit state)
  expect before.contains("[★]") and before.contains("Order: 4_")
  session.resize((70, 24))
  session.send_keys("1\r")
  _ = render(edit session, edit state)
  session.resize((80, 24))
  expect render(edit session, edit state) == before
}

// Each of the bursts arrives at once, with a pause after it.
fn outcome_of(take state: App, bursts: [Str]) -> (save.Save, Text, Bool) {
  var session = ui.Session.new((80, 24))
  for keys in bursts { session.send_keys(keys) }
  screen = render(edit session, edit state)
  (settled(state).to_save(), screen, session.has_quit())
}

test "on the line, Esc and any key do the same together as with a pause between them" {
  keys = List.filled_by(128, code => "{Char(u8(code))}")
    + ["é", "\x1b[A", "\x1bOB", "\x1b[1;5C", "\x1b[Z", "\x1b[3~", "\x1bOP", pasted("4")]
  typing = state_after("o 2e12 4")
  for key in keys {
    expect outcome_of(typing, ["\x1b{key}"]) == outcome_of(typing, ["\x1b", key])
  }
}

test "Esc and a quick e start a blank line, and off the line, keys with Alt do nothing" {
  expect screen_after("e12 4\x1be") == screen_after("e")
  expect screen_after("e12 4\x1be\r") == screen_after("")
  expect screen_after("\x1be") == screen_after("")
  riding = state_after(" 2")
  expect outcome_of(riding, ["\x1b{each("q", "c", "1", "\x7f", "\r")}"]) == outcome_of(riding, [])
}
