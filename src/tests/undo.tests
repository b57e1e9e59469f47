// What u takes back, and what keeping its steps costs.
import tasks
import extra/tui { Key }
import /src/app { App }
import /src/keyboard
import /src/restore
import /src/save
import /test/long_save { save_after }
import ./player { first_solution, key_for, screen_after, state_after }

test "undo brings back a special order with its dividers and log, and then goes further back" {
  ridden = screen_after("o 4")
  expect ridden.contains("▸ 4 ↻     16   0") and ridden.contains("A special order")
  expect screen_after("o 4O") == screen_after("")
  expect screen_after("o 4Ou") == ridden
  expect screen_after("o 4Ouu") == screen_after("o")
  expect screen_after("o 4Ouuu") == screen_after("")
  expect screen_after("o 4Ouuuu").contains("Nothing to undo.")
  expect state_after("o 4Ouuuu").attempts == state_after("").attempts
}

test "each ride undoes its own steps, and keeps its star" {
  keys = "{first_solution}4k Onu"
  expect screen_after(keys).contains("Nothing to undo.")
  screen = screen_after("{keys}pu")
  expect screen.contains("▸ 0") and screen.contains("Dividers left: 1")
  expect screen.contains("[★] 2")
}

test "a key that changes neither the dividers nor the order is no step" {
  keys = each("c", "4c", "O", "jjr ", "t", "..,", "np")
  expect screen_after("{keys}u").contains("Nothing to undo.")
}

test "undo leaves the cursor, and brings back a rewound turn and a turn that was in motion" {
  // The c stands the tank upright, so the l after it goes the way that j does at turn 1.
  expect screen_after(" 31clu") == screen_after(" 31j")
  expect screen_after(" ..cu") == screen_after(" 2")
}

test "after an undo, the tips are for the order that came back" {
  expect screen_after("oOut") == screen_after("ot")
  expect screen_after("oOut 4").contains("Order filled")
}

fn opened_after(rounds: Size) -> App {
  restore.park_from(save_after(rounds), 1) else panic("it was refused")
}

fn position_after(park: App, key: Key) -> save.Position {
  var draft = copy park
  _ = keyboard.handle(edit draft, :key(key, :plain))
  draft.game().snapshot().position()
}

// Memory stands in for time, which would depend on the machine. The limit is 4 bytes for each step.
test "no key copies a long park's undo steps" {
  (short, long) = (opened_after(1), opened_after(100_000))
  for code in 0..128 {
    key = key_for(Char(u8(code)))
    position = tasks.isolated(tasks.Limits { memory: 800_000 }, () => position_after(long, key))
    expect position == position_after(short, key)
  }
}
