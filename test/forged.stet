// Starts the built program on forged saves that are nearly as large as a save can be.
import io
import /src/app { App }
import /src/grid { Edge }
import /src/save { Position, Save }
import ./sitting

fn edges(count: Size) -> List<Edge> { List.filled_by(count, at => Edge { x: at % 5, y: at % 7 }) }

// Each step adds a divider, and goes on long past the ride's allowance.
fn with_growing_steps() -> Save {
  var saved = App.new(1).to_save()
  edit first = saved.attempts[0]
  first.history = List.filled_by(3900, at => Position { ..first.present, dividers: edges(at) })
  saved
}

fn expect_refused(saved: Save) {
  contents = saved.encode()
  if not 12_000_000 <= contents.size <= 16_000_000 { panic("it has {contents.size} bytes") }
  io.save("park", contents)

  // This waits for 10 seconds at most, and a refusal takes less than one.
  var game = sitting.start()
  game.wait_for("it's damaged")
  game.wait_for_exit(1)
}

fn main() { expect_refused(with_growing_steps()) }
