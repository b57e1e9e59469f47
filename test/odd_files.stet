// Plays the built program while its save is something that only a real disk has.
import file_details
import io
import tasks
import ./sitting { Sitting }

// Starts a fresh game, and waits until its first star has been saved.
fn start_with_star() -> Sitting {
  io.remove("park")
  var game = sitting.start()
  game.wait_for("Put a Lid on It")
  game.press("lllj 4")
  game.wait_for("[★]")
  _ = tasks.sleep(1s)
  game
}

fn expect_unsaved_quit(edit game: Sitting) {
  game.press("q")
  game.wait_for("your progress was not saved")
  game.wait_for_exit(1)
}

fn replace_with_pipe(is_removed: Bool) {
  var game = start_with_star()
  file_details.make_pipe("pipe", 0o600)
  io.rename("pipe", "park", durable: false)
  game.press("nt 4")
  game.wait_for("Not saved")
  if is_removed {
    io.remove("park")
    game.quit()
    game = sitting.start()
    game.wait_for("★ [★]")
    game.quit()
  } else {
    expect_unsaved_quit(edit game)
    if io.stat("park")?.kind != :pipe { panic("the pipe has gone") }
  }
}

fn main() {
  replace_with_pipe(is_removed: false)
  replace_with_pipe(is_removed: true)
}
