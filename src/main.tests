// These tests run the real main on a fake terminal. Time is simulated, so waiting takes no time.
import sockets { FakeSignals }
import system { FakeDisk, FakeEnv, FakeLog, FakeStdin, FakeStdout }
import unix { FakeTerminal }
import extra/tui

with Env = FakeEnv { vars: Map.of_pairs([("HOME", "/home/ann")]) },
  Fs, Disk, FileInfo, FileControl = FakeDisk.new(),
  Log = FakeLog.new(),
  Signals = FakeSignals.new(),
  Stdin = FakeStdin { input: [], stays_open: true },
  Stdout, Console = FakeStdout.new(),
  Terminal = FakeTerminal.new()

test "q quits, and the terminal is put back" {
  // If the q were lost, the program would rightly keep running.
  run_as_written()
  Stdin.after(1s, "4")
  Stdin.after(2s, "q")
  expect main() == 0 and Terminal.mode is :normal
  expect Stdout.out.contains("Corkscrew")
}

test "Ctrl-C isn't a success" {
  run_as_written()
  Stdin.after(1s, "\x03")
  expect main() == 130
}

test "q is a success just after Esc, and in a terminal that's too small" {
  run_as_written()
  is_small = each(false, true)
  if is_small { Terminal.columns = 70 }
  Stdin.after(1s, "e")
  Stdin.after(2s, if is_small { "q" } else { "\x1bq" })
  expect main() == 0 and Stdout.out.contains("Corkscrew") != is_small
}

test "the terminal is put back after SIGTERM" {
  run_as_written()  // If the signal were lost, the program would rightly keep running.
  Signals.after(1s, :term)
  _ = main()
  expect Terminal.mode is :normal and Signals.exit_signal == :term
}

test "it says so if there's no terminal" {
  Terminal.attached = false
  expect main() == 1 and Log.lines.any(line => line.contains("can't use the terminal"))
}

test "it says what to do if there's no home folder" {
  Env.vars.clear()
  expect main() == 1 and Log.lines.any(line => line.contains("--save FILE"))
}

const leave_full_screen = "\x1b[?1049l"

fn tank_without_color(keys: Str) -> List<Text> {
  Env.vars["NO_COLOR"] = "1"
  tank_after(keys)
}

// Plays a game, and returns the rows of the tank as they are just before it quits.
fn tank_after(keys: Str) -> List<Text> {
  run_as_written()
  Env.vars["TERM"] = "xterm-256color"
  Stdin.after(1s, keys)
  Stdin.after(2s, "q")
  expect main() == 0

  var screen = tui.Pane.new(80, 24, 0)
  _ = screen.push(Stdout.out.cut_bytes(leave_full_screen).0)
  screen.frame(0).text().lines()[1..20].map(line => {
    line.pad_end(80).char_list()[5..42].map(glyph => "{glyph}").join("")
  })
}

test "without color, the cups' mouths look open, unlike the ledge above them" {
  rows = tank_without_color("nn")
  expect rows[6] == "█▄▄▄▄▄▄▄▄▄▄▄▄▄▄▄▄▄▄     ·     ·     █"
  expect rows[12] == "█     ·     ▄     ·     ▄     ·     █"
}

test "without color, a divider differs from the ledge, and the cursor shows on both" {
  (keys, ledge, divider) = each(
    ("nn ", "█▄▄▄▄▄▄▄▄▄▄▄▄▄▄▄▄▄▄  ", "█     ·     ═►═══◄═  "),
    ("nn k", "█▄▄▄▄▄▄▄▄▄▄▄▄►▄▄▄◄▄  ", "█     ·     ═══════  "),
  )
  rows = tank_without_color(keys)
  expect rows[6].starts_with(ledge) and rows[9].starts_with(divider)
}

test "without color, a thin layer is drawn all along the floor, with its amount" {
  expect tank_without_color("lllj 3")[17..]
    == ["█░░8░░░░░░░░░░░░░░░░░░░░░░░░░░░░░░░░█", "█▄▄▄▄▄▄▄▄▄▄▄▄▄▄▄▄▄▄▄▄▄▄▄▄▄▄▄▄▄▄▄▄▄▄▄█"]
}

test "in color, the divider and the cursor are drawn as pixels" {
  expect tank_after("nn ")[9] == "█     ▄     ▄▄▄▄▄▄▄     ▄     ▄     █"
}
