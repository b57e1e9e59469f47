// Plays the built program while its save is something that only a real disk has.
import file_details
import io
import tasks
import ./sitting { Sitting }

// Starts a fresh game, and waits until its first star has been saved.
fn start_with_star() -> Sitting {
  io.remove("park")
  var game = sitting.start()
  game.wait_for("Put a Lid on It")
  game.press("lllj 4")
  game.wait_for("[★]")
  _ = tasks.sleep(1s)
  game
}

fn expect_unsaved_quit(edit game: Sitting) {
  game.press("q")
  game.wait_for("your progress was not saved")
  game.wait_for_exit(1)
}

fn replace_with_pipe(is_removed: Bool) {
  var game = start_with_star()
  file_details.make_pipe("pipe", 0o600)
  io.rename("pipe", "park", durable: false)
  game.press("nt 4")
  game.wait_for("Not saved")
  if is_removed {
    io.remove("park")
    game.quit()
    game = sitting.start()
    game.wait_for("★ [★]")
    game.quit()
  } else {
    expect_unsaved_quit(edit game)
    if io.stat("park")?.kind != :pipe { panic("the pipe has gone") }
  }
}

// A sparse file of this size takes no room on the disk, but wouldn't fit in memory.
const huge = 64 << 30

fn expect_huge() {
  if io.stat("park")?.size != huge { panic("the file was changed") }
}

fn start_on_huge_file() {
  io.remove("park")
  io.save("park", concat(["Lemonade Through the Corkscrew save\n", u64(huge).be_bytes()]))
  io.open_to_write("park").resize(huge)
  var game = sitting.start()
  game.wait_for("can't open park: it's damaged")
  game.wait_for_exit(1)
  expect_huge()
}

fn grow_during_play() {
  var game = start_with_star()
  io.open_to_write("park").resize(huge)
  game.press("n")
  game.wait_for("Not saved")
  expect_unsaved_quit(edit game)
  expect_huge()
}

fn main() {
  start_on_huge_file()
  grow_during_play()
  replace_with_pipe(is_removed: false)
  replace_with_pipe(is_removed: true)
}
