// The layouts that new orders come from: one for each order that takes all of a ride's dividers.
//
// Finding them means riding every layout, which takes seconds, so they're listed in specials.txt.
// test/specials.stet checks that list, and says how to write it again when a ride changes.
import ./grid { Edge }

// Each line has a ride's name, a layout and the order that it serves, as in `Name | 6,7 9,4 | 8 4`.
// The order is only there for people to read.
pub const listing: Str = embed "specials.txt"

pub fn layouts_for(ride_name: Str) -> List<List<Edge>> {
  listing.lines().filter_map(line => {
    (layout, _) = (try line.strip_prefix("{ride_name} |")).cut('|')
    layout.words().map(word => read_edge(word) else panic("the list has an edge such as 6,7"))
  })
}

fn read_edge(word: Str) -> Edge? {
  (x, y) = word.cut(',')
  Edge { x: try x.to_int(), y: try (try y).to_int() }
}
