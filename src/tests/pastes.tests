// What a paste puts on the order line.
import extra/term_ui as ui
import ./player { order_row, pasted, render, screen_after, state_after }

test "a paste goes into an open line as digits and spaces, and does nothing else" {
  expect screen_after("e4{pasted("q 12\r")}") == screen_after("e4  12 ")
  expect order_row(screen_after("e{pasted("Cup A = 4, Cup B = 12")}\r")) == "4 12"
  expect screen_after("e{pasted("1".repeat(100_000))}") == screen_after("e{"1".repeat(20)}")
  expect screen_after(pasted("e4 12\r")) == screen_after("")
}

test "a pasted digit goes on from a typed one, and words in a paste only part its numbers" {
  keys = "ne8\re1{pasted("2")}\r"
  expect order_row(screen_after(keys)) == "12"
  sentence = pasted("Cup A wants 2, B wants 16, C wants 2")
  expect order_row(screen_after("{keys}ne{sentence}\r")) == "2 16 2"
}

test "a tab, comma, line break or no-break space in a paste parts two amounts" {
  between = each("\t", ",", "\n", "\r", "\r\n", "\u{a0}")
  expect order_row(screen_after("e{pasted("4{between}12")}\r")) == "4 12"
  keys = "ne{pasted("1{between}2")}\r"
  expect screen_after(keys).contains("This ride has 1 cup.")
  expect screen_after("{keys}u").contains("Nothing to undo.")
}

test "a typed comma or Tab is a space, and so are the letters in a paste" {
  expect order_row(screen_after("e12{each(",", "\t")}4\r")) == "12 4"
  expect order_row(screen_after("nne{pasted("A=2,B=16,C=2")}\r")) == "2 16 2"
}

test "a paste gives just its own numbers, whatever is around them" (
  amounts: [u8; 3],
  gaps: [(Char, Text); 4],
) {
  var text = ""
  for at, (first, rest) in gaps {
    for other in "{first}{rest}".chars {
      text.push_char(if other.is_digit() { '-' } else { other })
    }

    if amounts.get(at) is some(amount) { text.add("{amount}") }
  }

  var state = state_after("e"), session = ui.Session.new((80, 24))
  session.send_event(:paste(text))
  _ = render(edit session, edit state)
  expect state.order_line?.amounts() == amounts.map(amount => Size(amount))
}
