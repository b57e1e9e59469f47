import ./rides

fn text_at(ride: Size, turn: Size) -> Text {
  riddle = rides.all()[ride].puzzle
  text_of(riddle.course, riddle.course.ride(riddle.solution)[turn])
}

fn text_of(track: Course, stop: Tank) -> Text {
  var frame = Frame.new((columns, rows))
  draw(edit frame, track, stop, none)
  frame.text()
}

test "upside down, the divider holds its pool and the rest is shown leaving the gap" {
  expect text_at(1, 2).lines()[17..].map(line => line.trim_end()) == [
    "     █▒▒▒▒▒▒▒▒▒▒▒▒▒▒▒▒▒▓                 █",
    "     █▒▒12▒▒▒▒▒▒▒▒▒▒▒▒▒▓                 █",
    "     █▄▄▄▄▄▄▄▄▄▄▄▄▄▄▄▄▄▄ ▄▄▄ ▄▄▄▄▄▄▄▄▄▄▄▄█",
    "                         ░░░",
    "                         -20",
  ]
}

test "the numbers in the picture are all that's in the tank, and all that left on that turn" {
  ride = each(0..rides.all().size)
  riddle = rides.all()[ride].puzzle
  var spilled_before = 0
  for stop in riddle.course.ride(riddle.solution.filter(_ => each(true, false))) {
    numbers = text_of(riddle.course, stop).bytes
      .split_where(byte => not (byte.is_digit() or byte == '-'))
      .filter_map(digits => digits.to_int())
    expect numbers.filter(number => number > 0).sum() == stop.amount_held()
    expect numbers.filter(number => number < 0).sum() == spilled_before - stop.amount_spilled()
    spilled_before = stop.amount_spilled()
  }
}

test "a pool whose units don't divide evenly is drawn flat" {
  expect text_at(0, 2).lines()[18..20].map(line => line.trim_end())
    == ["     █  8                                █", "     █▄▄▄▄▄▄▄▄▄▄▄▄▄▄▄▄▄▄▄▄▄▄▄▄▄▄▄▄▄▄▄▄▄▄▄█"]
}

test "a top layer with fewer units than squares is drawn all the way across" {
  // On Boomerang's third turn, 4 units lie on a pool that's 5 squares wide.
  riddle = rides.all()[7].puzzle
  pixels = paint_tank(riddle.course, riddle.course.ride(riddle.solution)[3])
  film = List.filled_by(
    5,
    at => pixels.paint_at(margin_left + pitch * (at + 1) + 3, margin_top + 5 * pitch - 1),
  )
  expect film == List.filled(5, Paint.lemonade)
}
