fn line_of(keys: Str) -> OrderLine {
  var line = OrderLine.new()
  for key in keys.chars { line.add(key) }
  line
}

test "only digits and spaces go in, up to 20" {
  expect line_of(" -1,2.q\t٣３ +4\n").text == " 12 4"
  expect line_of("1234567890 23456789 5 6").text == "1234567890 23456789 "
}

test "rubbing out takes the last character, and makes room for another" {
  var line = line_of("1".repeat(25))
  line.rub_out()
  line.add('2')
  expect line.text == "1".repeat(19) + "2"
  for _ in 0..25 { line.rub_out() }
  expect line.text == ""
}

test "extra spaces and leading zeros don't matter" (amounts: [u8; 3], padding: [u8; 6]) {
  var keys = ""
  for at, amount in amounts {
    keys.add(" ".repeat(padding[at] % 2) + "0".repeat(padding[3 + at] % 2) + "{amount} ")
  }

  expect line_of(keys).amount_count() == 3
  expect line_of(keys).amounts() == amounts.map(amount => Size(amount))
}

test "a long amount is read exactly or not at all" {
  expect line_of("8".pad_start(20, '0')).amounts() == [8]

  // These are 8 more than 2^64 and 2^63.
  line = line_of(each("18446744073709551624", "9223372036854775816"))
  expect line.amount_count() == 1 and line.amounts() is none
}
