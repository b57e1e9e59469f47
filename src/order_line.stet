// The line that an order is typed into.
pub const max_size = 20

pub type OrderLine { pub readonly text: Text = "" }

pub fn OrderLine.new() -> OrderLine { OrderLine {} }

// Only digits and spaces go in, and only while there's room.
pub fn OrderLine.add(edit self, typed: Char) {
  if typed is '0'..='9' | ' ' and @text.size < max_size { @text.push_char(typed) }
}

// Anything but a digit counts as a space. If the paste is too long for the line, a run of spaces
// takes one place, so that it can't push an amount's last digits off the end.
pub fn OrderLine.paste(edit self, pasted: Str) {
  fits = @text.size + pasted.char_count() <= max_size
  for next in pasted.chars {
    if next is '0'..='9' { @add(next) } else if fits or not @text.ends_with(" ") { @add(' ') }
  }
}

pub fn OrderLine.rub_out(edit self) { _ = @text.pop() }

pub fn OrderLine.amount_count(self) -> Size { @text.words().count() }

// The line's numbers are these amounts, in this order, and it has no others.
pub spec fn OrderLine.says(self, order: [Size]) -> Bool {
  words = @text.words().list()
  order.size == words.size and every at, word in words { word.to_int() == order[at] }
}

// Returns none if an amount is too large to count.
pub fn OrderLine.amounts(self) -> List<Size>? {
  claim if result is some(order) { @says(order) }

  var found = List<Size>()
  for word in @text.words().list() { found.push(try Size.of(try word.to_int())) }
  found
}
