// The layouts that new orders come from: one for each order that takes all of a ride's dividers.
//
// Finding them means riding every layout, which takes seconds, so they're listed in specials.txt.
// test/specials.stet checks that list, and says how to write it again when a ride changes.
import ./grid { Edge }
import ./rides { Ride }

// Each line has a ride's name, a layout and the order that it serves, as in `Name | 6,7 9,4 | 8 4`.
pub const listing: Str = embed "specials.txt"

pub data Special { layout: List<Edge>, order: List<Size> }

// Returns all that `o` can deal on this ride.
pub fn for_ride(ride: Ride) -> List<Special> {
  listed_for(ride.name).filter(special => special.order != ride.puzzle.order)
}

// One of these has the house order.
pub fn listed_for(ride_name: Str) -> List<Special> {
  listing.lines().filter_map(line => {
    (layout, order) = (try line.strip_prefix("{ride_name} |")).cut('|')
    amounts = (order else panic("each line has an order")).words()
    Special {
      layout: layout.words().map(word => read_edge(word) else panic("an edge is written as 6,7")),
      order: amounts.map(word => read_amount(word) else panic("an amount is a whole number")),
    }
  })
}

fn read_amount(word: Str) -> Size? { Size.of(try word.to_int()) }

fn read_edge(word: Str) -> Edge? {
  (x, y) = word.cut(',')
  Edge { x: try x.to_int(), y: try (try y).to_int() }
}
