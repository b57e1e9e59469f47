// Plays the built program on a park whose save is as large as it can be.
import exec
import file_details
import file_trees
import io
import tasks
import /src/save
import ./long_save { save_after }
import ./sitting { Sitting }

const limit = 16_000_000

fn most_rounds() -> Size {
  (small, larger) = (save_after(100_000).encode().size, save_after(100_001).encode().size)
  100_000 + (limit - small) / (larger - small)
}

// Undoes the latest step and takes it again, which leaves the park as it was.
fn time_keys(edit game: Sitting) {
  began = Clock.monotonic()
  for _ in 0..20 {
    game.press("u")
    game.wait_for("Dividers left: 0")
    game.press(" ")
    game.wait_for("Dividers left: 1")
  }

  // A key takes a few milliseconds, so this leaves room for a busy machine.
  each_key = (Clock.monotonic() - began) / 40
  if each_key > 100ms { panic("a key took {each_key}") }
}

fn is_draft_unfinished() -> Bool {
  io.list(".").any(entry => file_trees.is_unfinished(entry.name) and entry.stat.size < limit / 2)
}

// Stops the game partway through a save, which only a park this large takes long enough for.
fn stop_in_a_save(edit game: Sitting) {
  for presses in 1..=20 {
    game.press("n")
    give_up_at = Clock.monotonic() + 2s
    while not is_draft_unfinished() and Clock.monotonic() < give_up_at { _ = tasks.sleep(1ms) }
    _ = Exec.signal(game.child, :stop, group: false)
    _ = tasks.sleep(100ms)
    if is_draft_unfinished() { return }
    _ = Exec.signal(game.child, :cont, group: false)
    game.wait_for("[{presses % 9 + 1}]")
  }

  panic("no save was caught")
}

fn put_pipe_during_a_save() {
  var game = sitting.start()
  game.wait_for("Put a Lid on It")
  stop_in_a_save(edit game)
  io.remove("park")
  file_details.make_pipe("park", 0o600)
  _ = Exec.signal(game.child, :cont, group: false)
  began = Clock.monotonic()
  game.wait_for("Not saved")
  game.press("q")
  game.wait_for_exit(1)

  // This takes under a second, and the time limit for a disk that has hung would take ten.
  if Clock.monotonic() - began > 8s { panic("the save waited for the pipe") }
  if io.stat("park")?.kind != :pipe { panic("the pipe has gone") }
}

fn main() {
  rounds = most_rounds()
  too_large = save_after(rounds + 1).encode()
  largest = save_after(rounds).encode()
  if not largest.size <= limit < too_large.size { panic("the saves aren't at the limit") }

  io.save("park", too_large)
  var game = sitting.start()
  game.wait_for("it's damaged")
  game.wait_for_exit(1)
  if io.read("park") != too_large { panic("a refused file was changed") }

  io.save("park", largest)
  game = sitting.start()
  game.wait_for("Dividers left: 1")
  time_keys(edit game)
  game.quit()
  if io.read("park") != largest { panic("the park has changed") }

  game = sitting.start()
  game.wait_for("Put a Lid on It")
  game.press("  ")
  game.wait_for("Not saved")
  game.press("q")
  game.wait_for("too large")
  game.wait_for_exit(1)

  // The last good save may have the first of those steps. Undoing makes room again.
  game = sitting.start()
  game.wait_for("Put a Lid on It")
  game.press("  ")
  game.wait_for("Not saved")
  game.press("uuuu")
  game.quit()
  saved = save.decode(io.read("park")) else panic("the save isn't whole")
  steps = saved.attempts[0].history.size
  if not 2 * rounds - 2 <= steps < 2 * rounds { panic("the save has {steps} steps") }

  put_pipe_during_a_save()
}
