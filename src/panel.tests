import random
import extra/tui { Frame }
import ./grid { Edge }
import ./rides

fn log_frame(playing: Game) -> Frame {
  var session = ui.Session.new((columns, playing.last_turn() + 3))
  session.render((edit provider) => with ui.View = edit provider {
    ui.column(() => ride_log(playing))
  })
}

fn log_text(playing: Game) -> Text {
  log_frame(playing).text().lines().map(line => line.trim_end()).join("\n")
}

// Returns a game that has been ridden to its end.
fn ridden(ride: Size, dividers: [Edge]) -> Game {
  var playing = Game.new(rides.all()[ride].puzzle)
  for edge in dividers { playing.toggle_divider(edge) }
  playing.go_to(playing.last_turn())
  playing
}

// On Cold Feet, this divider saves some of the lemonade from the gap.
const cold_feet = 6
const ledge = Edge { x: 12, y: 5 }

test "the log of a ride that leaks, and then backs out" {
  expect log_text(ridden(cold_feet, [ledge])) == """
      turn     A   B   C  rest spill
      0 ·      0   8   8     8
      1 ↻      0   0   0     8   -16
      2 ↻      0   0   0     8
      3 ↺      0   0   0     8
    ▸ 4 ↺      0   4   4     0
      order    4  16   4
    """
}

test "the log keeps the turns that were reached, and only gives the arrows of the rest" {
  var playing = ridden(cold_feet, [])
  playing.toggle_divider(ledge)
  playing.go_to(2)
  playing.go_to(1)
  expect log_text(playing) == """
      turn     A   B   C  rest spill
      0 ·      0   8   8     8
    ▸ 1 ↻      0   0   0     8   -16
      2 ↻      0   0   0     8
      3 ↺
      4 ↺
      order    4  16   4
    """
}

test "only the last row marks each cup as right or wrong" {
  rows = log_frame(ridden(cold_feet, [ledge])).runs()
  expect rows.map(runs => runs.any(run => run.style == good)).find(true) == 5
  expect rows[5].filter(run => run.style == good).map(run => "{run.text}") == ["   4"]
  expect rows[5].filter(run => run.style == bad).map(run => "{run.text}") == ["   0   4"]
}

test "every row of the log shows its turn's stop, and adds up" (seed: u64) {
  var rng = random.new(seed)
  for ride, entry in rides.all() {
    track = entry.puzzle.course
    var slots = track.slots()
    rng.shuffle(edit slots)

    // Random dividers seldom do much, so some of them are the ride's own.
    layout = entry.puzzle.solution.filter(_ => rng.chance(0.6))
      + slots.filter(edge => not entry.puzzle.solution.has(edge))
    playing = ridden(ride, layout[..entry.puzzle.allowance()])
    lines = log_text(playing).lines().map(line => "{line}")
    var spilled = 0
    for turn, stop in playing.stops {
      words = lines[turn + 1].trim_prefix("▸").words().list()
      expect words[0] == "{turn}"
      if turn > 0 {
        quarters = (stop.tilt().quarters - playing.stops[turn - 1].tilt().quarters).floor_mod(4)
        expect words[1] == if quarters == 1 { "↻" } else { "↺" }
      }

      numbers = words[2..].map(word => word.to_int() else panic("{word} isn't a number"))
      held = numbers[..track.cups.size + 1]
      spilled -= numbers[held.size..].sum()
      for at, cup in track.cups {
        expect held[at] == cup.squares.sum(square => stop.resting_in(square))
      }

      expect spilled == stop.amount_spilled()
      expect held.sum() + spilled == 4 * track.filled.size
    }
  }
}
