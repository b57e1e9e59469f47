// Rides every layout, and checks that src/specials.txt lists just the orders that take all of a
// ride's dividers. If it doesn't, this prints the right list. So to write it again, run:
//
//     stet run test/specials.stet > src/specials.txt
import cores
import io
import /src/rides { Ride }
import /src/specials
import ./choices { layouts }

fn lines_for(ride: Ride) -> List<Text> {
  (track, allowance) = (ride.puzzle.course, ride.puzzle.allowance())
  all = layouts(track.slots(), allowance)

  // For each order, this is the first of its smallest layouts.
  var smallest = Map<List<Size>, Size>()
  for at, order in cores.map(all, layout => track.served(layout)) {
    edit best = smallest.get_or_insert(order, at)
    if all[at].size < all[best].size { best = at }
  }

  var lines = List<Text>()
  for order in smallest.keys().sorted() {
    layout = all[smallest[order]]
    if layout.size < allowance { continue }
    edges = layout.map(edge => "{edge.x},{edge.y}").join(" ")
    lines.push("{ride.name} | {edges} | {order.map(amount => "{amount}").join(" ")}\n")
  }

  lines
}

fn main() -> u8 {
  var listing = ""
  for ride in rides.all() { listing.add(lines_for(ride).join("")) }
  if listing == specials.listing { return 0 }
  io.write_stdout(listing)
  io.report(1, "src/specials.txt didn't match the rides, so the right list has been printed")
}
