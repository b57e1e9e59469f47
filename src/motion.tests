import ./rides { each_ride }

test "what the player watches ends just as the stop that's scored, within three seconds" {
  riddle = each_ride().puzzle
  stops = riddle.course.ride(each([], riddle.solution))
  for at, turn in riddle.course.turns {
    var watched = Motion.new(stops[at], turn)
    while not watched.is_over() { watched.next_frame() }
    expect watched.tank == stops[at + 1] and watched.swing() == 0
    expect frame_time * watched.frames_shown <= 3s
  }
}

test "the tank swings the way that it's turning" {
  (turn, degrees) = each((Turn.clockwise, 45), (Turn.counterclockwise, -45))
  var watched = Motion.new(Tank.new(Set(), []), turn)
  for _ in 0..5 { watched.next_frame() }
  expect watched.swing() == degrees
}
