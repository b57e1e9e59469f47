// A helper for the tests and scripts that need more undo steps than they have time to play.
import /src/app { App }
import /src/save { Save }

// On the first ride, it has placed a divider and picked it up again this many times.
pub fn save_after(rounds: Size) -> Save {
  var park = App.new(1)
  for _ in 0..2 { park.toggle_divider() }
  var saved = park.to_save()
  round = copy saved.attempts[0].history
  for _ in 1..rounds { saved.attempts[0].history.extend(round) }
  saved
}
