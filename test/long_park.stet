// Plays the built program on a save that has 10,000 undo steps, and kills it as it plays.
import exec
import io
import tasks
import /src/app { App }
import /src/save
import ./sitting { Sitting }

const steps = 10_000

// It's on the last ride, and each of its steps placed or picked up the divider at the cursor.
fn long_park() -> App {
  var park = App.new(1)
  park.change_ride(-1)
  park.give_tip()
  for _ in 0..steps { park.toggle_divider() }
  park
}

fn saved_steps() -> Size {
  saved = save.decode(io.read("park")) else panic("the save isn't whole")
  saved.attempts[8].history.size
}

// Takes two steps, and waits to see each.
fn place_and_pick_up(edit game: Sitting) {
  for spare in [2, 3] {
    game.press(" ")
    game.wait_for("Dividers left: {spare}")
  }
}

// Takes one step, and undoes it.
fn type_and_undo(edit game: Sitting) {
  game.press("e16 1 0\r")
  game.wait_for("order   16   1   0")
  game.press("u")
  game.wait_for("order    7   5   4")
}

fn start() -> Sitting {
  var game = sitting.start()
  game.wait_for("Dividers left: 3")
  game
}

fn kill(game: Sitting) {
  if not exec.stop(game.child, :kill, 5s) is :killed(_) { panic("it wasn't killed") }
}

fn main() {
  io.save("park", long_park().to_save().encode())
  var game = start()
  began = Clock.monotonic()
  for _ in 0..100 { place_and_pick_up(edit game) }

  // A key takes about 3 ms, so this leaves room for a busy machine.
  each_key = (Clock.monotonic() - began) / 200
  if each_key > 50ms { panic("a key took {each_key}") }

  began_typing = Clock.monotonic()
  for _ in 0..20 { type_and_undo(edit game) }
  each_typed_key = (Clock.monotonic() - began_typing) / (20 * 9)
  if each_typed_key > 50ms { panic("a typed key took {each_typed_key}") }

  var second = sitting.start()
  second.wait_for("in use")
  second.wait_for_exit(1)

  _ = tasks.sleep(2s)
  kill(game)
  if saved_steps() != steps + 200 { panic("the save has {saved_steps()} steps") }

  // The key starts a save, and the kills land at different moments in it.
  for delay in 0..10 {
    before = saved_steps()
    game = sitting.start()
    game.wait_for("Double Corkscrew")
    game.press(" ")
    _ = tasks.sleep(2ms * delay)
    kill(game)
    if not before <= saved_steps() <= before + 1 { panic("steps were lost") }
  }
}
