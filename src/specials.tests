import /test/choices { layouts }
import ./rides { each_ride }

fn layouts_for(ride_name: Str) -> List<List<Edge>> {
  listed_for(ride_name).map(special => special.layout)
}

test "each special has the order that its layout serves, and no two have the same" {
  ride = each_ride()
  dealt = for_ride(ride)
  expect dealt.all(special => ride.puzzle.course.served(special.layout) == special.order)
  expect Set.of(dealt.map(special => special.order)).size == dealt.size
}

test "a ride's layouts are read from its own lines" {
  expect layouts_for("Mind the Gap").map(layout => rides.all()[1].puzzle.course.served(layout))
    == [[4], [8], [12]]
  expect layouts_for("Mind the").is_empty()
  expect rides.all().sum(ride => layouts_for(ride.name).size) == listing.lines().size
}

test "every listed order takes all of its ride's dividers" {
  set_time_limit(120s)
  ride = each_ride()
  (track, allowance) = (ride.puzzle.course, ride.puzzle.allowance())
  too_easy = Set.of(layouts(track.slots(), allowance - 1).map(layout => track.served(layout)))
  for layout in layouts_for(ride.name) {
    expect layout.size == allowance and not too_easy.has(track.served(layout))
  }
}

fn arrangements(layout: [Edge]) -> List<List<Edge>> {
  if layout.is_empty() { return [[]] }
  layout.flat_map(last => {
    arrangements(layout.filter(edge => edge != last)).map(rest => rest + [last])
  })
}

// The tips rely on this, since the player may have placed some of the layout already.
test "an order's own layout fills it, whichever divider is placed first" {
  set_time_limit(120s)
  ride = each_ride()
  track = ride.puzzle.course
  for layout in layouts_for(ride.name) + [ride.puzzle.solution] {
    expect Set.of(arrangements(layout).map(placed => track.served(placed))).size == 1
  }
}

// So whatever the order is now, there's another to deal.
test "every ride has at least two orders that aren't the house order, and ask for lemonade" {
  ride = each_ride()
  orders = Set.of(layouts_for(ride.name).map(layout => ride.puzzle.course.served(layout)))
  expect orders.count(order => order != ride.puzzle.order and order.sum() > 0) >= 2
}

test "every ride has new orders, which an empty tank doesn't fill and their layouts do" {
  set_time_limit(120s)
  ride = each_ride()
  var riddle = copy ride.puzzle, rng = random.new(7)
  for _ in 0..10 {
    fresh = deal(ride, riddle.order, Set(), edit rng) else panic("no new order")
    expect fresh.order != riddle.order
      and fresh.order != ride.puzzle.order
      and fresh.order.sum() > 0
    expect Set.of(fresh.solution).size == riddle.allowance()
    expect fresh.course.served([]) != fresh.order
    expect fresh.course.served(fresh.solution.reversed()) == fresh.order
    riddle = fresh
  }
}
