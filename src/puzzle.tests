import ./rides
import ./specials

test "every ride has new orders, which an empty tank doesn't fill and their layouts do" {
  set_time_limit(120s)
  park = rides.all()
  ride = park[each(0..park.size)]
  var riddle = copy ride.puzzle, rng = random.new(7)
  for _ in 0..10 {
    fresh = riddle.with_new_order(ride.puzzle.order, specials.layouts_for(ride.name), edit rng)
      else panic("no new order")
    expect fresh.order != riddle.order
      and fresh.order != ride.puzzle.order
      and fresh.order.sum() > 0
    expect Set.of(fresh.solution).size == riddle.allowance()
    expect fresh.course.served([]) != fresh.order
    expect fresh.course.served(fresh.solution.reversed()) == fresh.order
    riddle = fresh
  }
}

const dry_drawing = """
  +-+-+-+-+-+-+
  |           |
  + + + + + + +
  |           |
  + + + + + + +
  |         |B|
  + + + + + + +
  |         |B|
  + + + + + +*+
  |A A A|   |B|
  + + + + + + +
  |A A A|   |B|
  +-+-+-+-+-+-+
  """

test "a tank with no lemonade has no new order" {
  var rng = random.new(7)
  track = Course.new(dry_drawing, rides.all()[0].puzzle.course.turns)
  dry = Puzzle.new(track, course.dividers_in(dry_drawing))
  expect dry.with_new_order(dry.order, track.slots().map(edge => [edge]), edit rng) is none
}
