// Where orders come from. A ride has its house order, and its specials: each other order that takes
// all of its dividers.
//
// Finding them means riding every layout, which takes seconds, so they're listed in specials.txt.
// test/specials.stet checks that list, and says how to write it again when a ride changes.
import random
import ./grid { Edge }
import ./puzzle { Puzzle }
import ./rides { Ride }

// Each line has a ride's name, a layout and the order that it serves, as in `Name | 6,7 9,4 | 8 4`.
pub const listing: Str = embed "specials.txt"

// A line of the list. Each ride's house order has one too.
pub data Listed { ride_name: Text, layout: List<Edge>, order: List<Size> }

const all_listed: List<Listed> = listing.lines().map(line => read_line(line))

pub fn listed_for(ride_name: Str) -> List<Listed> {
  all_listed.filter(listed => listed.ride_name == ride_name)
}

// Returns this ride's specials, which are all that `o` can deal.
pub fn for_ride(ride: Ride) -> List<Listed> {
  listed_for(ride.name).filter(listed => listed.order != ride.puzzle.order)
}

// Returns the puzzle for an order, whether it's dealt, typed or saved. It's none if the ride has no
// such order.
pub fn puzzle_for(ride: Ride, order: [Size]) -> Puzzle? {
  claim if result is some(found) {
    found.order == order and identical(found.course, ride.puzzle.course)
  }

  if order == ride.puzzle.order { return ride.puzzle }
  special =
    try all_listed.first_where(listed => listed.ride_name == ride.name and listed.order == order)
  found = Puzzle.new(ride.puzzle.course, special.layout)

  // The list is only tested, so the claim rests on this check of what the layout really serves.
  if found.order == order { found } else { none }
}

// Deals a special at random, other than the present order. It's one that hasn't been filled, if
// there's any.
pub fn deal(ride: Ride, present: [Size], filled: Set<List<Size>>, edit rng: random.Rng) -> Puzzle? {
  claim if result is some(fresh) {
    identical(fresh.course, ride.puzzle.course)
      and fresh.allowance() == ride.puzzle.allowance()
      and fresh.order != present
      and fresh.order != ride.puzzle.order
      and fresh.order.sum() > 0
  }

  // It can't be filled with no dividers.
  claim if result is some(fresh) { fresh.order != ride.puzzle.course.served([]) }

  others = for_ride(ride).filter(special => special.order != present)
  unfilled = others.filter(special => not filled.has(special.order))
  var choices = if unfilled.is_empty() { others } else { unfilled }
  rng.shuffle(edit choices)
  for special in choices {
    // The list is only tested, so the claims about dividers and lemonade rest on this check.
    fresh = puzzle_for(ride, special.order) else continue
    if fresh.is_worth_dealing(ride.puzzle.allowance()) { return fresh }
  }

  none
}

fn read_line(line: Str) -> Listed {
  [name, layout, order] = line.split('|').list() else panic("each line has three parts")
  Listed {
    ride_name: name.trim(),
    layout: layout.words().map(word => read_edge(word) else panic("an edge is written as 6,7")),
    order: order.words().map(word => read_amount(word) else panic("an amount is a whole number")),
  }
}

fn read_amount(word: Str) -> Size? { Size.of(try word.to_int()) }

fn read_edge(word: Str) -> Edge? {
  (x, y) = word.cut(',')
  Edge { x: try x.to_int(), y: try (try y).to_int() }
}
