// Starts the built program on forged saves that are nearly as large as a save can be.
import io
import /src/app { App }
import /src/grid { Edge }
import /src/save { Position, Save }
import ./sitting

fn edges(count: Size) -> List<Edge> { List.filled_by(count, at => Edge { x: at % 5, y: at % 7 }) }

// Each step adds a divider, and goes on long past the ride's allowance.
fn with_growing_steps() -> Save {
  var saved = App.new(1).to_save()
  edit first = saved.attempts[0]
  first.history = List.filled_by(3900, at => Position { ..first.present, dividers: edges(at) })
  saved
}

fn expect_refused(saved: Save) {
  contents = saved.encode()
  if not 12_000_000 <= contents.size <= 16_000_000 { panic("it has {contents.size} bytes") }
  io.save("park", contents)

  // This waits for 10 seconds at most, and a refusal takes less than one.
  var game = sitting.start()
  game.wait_for("it's damaged")
  game.wait_for_exit(1)
}

type Part = attempts | specials | steps | order | dividers

// It's a fresh save, but for one list that fills the file.
fn with_long(part: Part) -> Save {
  var saved = App.new(1).to_save()
  start = copy saved.attempts[0].present
  match part {
    :attempts => saved.attempts = List.filled(800_000, saved.attempts[0])
    :specials => saved.attempts[0].filled_specials = Set.of(List.filled_by(2_500_000, at => [at]))
    :steps => saved.attempts[0].history = List.filled(2_500_000, start)
    :order => saved.attempts[0].present.order = List.filled(14_000_000, 8)
    :dividers => saved.attempts[0].present.dividers = edges(7_000_000)
  }

  saved
}

fn main() {
  for part in Part.all { expect_refused(with_long(part)) }
  expect_refused(with_growing_steps())
}
