import ./rides

test "every ride has new orders, which an empty tank doesn't fill and their layouts do" {
  set_time_limit(120s)
  park = rides.all()
  var riddle = park[each(0..park.size)].puzzle, rng = random.new(7)
  for _ in 0..10 {
    fresh = riddle.with_new_order(edit rng) else panic("no new order")
    expect fresh.order != riddle.order and fresh.order.sum() > 0
    expect Set.of(fresh.solution).size == riddle.allowance()
    expect fresh.course.served([]) != fresh.order
    expect fresh.course.served(fresh.solution.reversed()) == fresh.order
    riddle = fresh
  }
}

test "a tank with no lemonade has no new order" {
  first = rides.all()[0].puzzle
  var rng = random.new(7)
  dry = Puzzle.new(Course { ..first.course, filled: [] }, first.solution)
  expect dry.with_new_order(edit rng) is none
}
