fn text_of(bitmap: Bitmap) -> Text {
  var frame = Frame.new((bitmap.width, bitmap.height.ceil_div(2)))
  bitmap.draw(edit frame, has_color: each(true, false))
  frame.text().trim_end()
}

test "walls and lemonade can be told apart without color" {
  var bitmap = Bitmap.new(4, 4)
  bitmap.fill(0, 0, 4, 4, :lemonade)
  bitmap.fill(0, 0, 1, 4, :wall)
  bitmap.fill(0, 3, 4, 1, :wall)
  expect text_of(bitmap) == "█▒▒▒\n█▄▄▄"
}

test "a rectangle that runs off one side doesn't come back on the other" {
  var bitmap = Bitmap.new(3, 2)
  bitmap.fill(2, -1, 5, 2, :wall)
  expect text_of(bitmap) == "  ▀"
}

test "a quarter swing clockwise takes the top to the right" {
  var bitmap = Bitmap.new(3, 4)
  bitmap.fill(0, 0, 3, 1, :wall)
  expect text_of(bitmap.swung(90, 1, 1)) == "  █\n  ▀"
}
