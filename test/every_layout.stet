// Rides every layout that a player can build, on every ride. No proof says that the lemonade comes
// to rest, or that it does so without a panic, so this tries all of the cases that the game has.
import cores
import /src/course { Course }
import /src/grid { Edge }
import /src/motion { Motion, frame_time }
import /src/rides
import ./choices { layouts }

const longest_turn = 3s

// Watches each turn, and checks that it soon ends, in the stop that's scored. If the scored ride
// itself never ended, this would reach the script's time limit.
fn check_layout(track: Course, layout: [Edge]) {
  stops = track.ride(layout)
  for at, turn in track.turns {
    var watched = Motion.new(stops[at], turn), elapsed = 0s
    while not watched.is_over() {
      watched.next_frame()
      elapsed += frame_time
      if elapsed > longest_turn { panic("turn {at + 1} is too long with {layout}") }
    }

    if watched.tank != stops[at + 1] { panic("turn {at + 1} isn't as scored with {layout}") }
  }
}

fn main() {
  var total = 0
  for ride in rides.all() {
    track = ride.puzzle.course
    all = layouts(track.slots(), ride.puzzle.allowance())
    Console.print("{ride.name}: {all.size} layouts")
    total += cores.map(all, layout => check_layout(track, layout)).size
  }

  // This is the sum, over the rides, of the ways to choose up to the allowance from the slots.
  if total != 87_449 { panic("it tried {total} layouts") }
}
