// Helpers for the tests that run the real main on a simulated machine, with its own disk and
// terminals.
import file_details
import io
import extra/tui
import server/scenarios { HostProcess, main_host, read_file_bytes, start_command, wait }
import /src/main as program

pub const file: Str = "games/mine/park"

pub fn on_machine(scene: fn()) {
  scenarios.run(program.main, autostart: false, settings: ["HOME=/home/ann"], scene)
}

pub fn screen(game: HostProcess) -> Text {
  var pane = tui.Pane.new(80, 24, 0)
  _ = pane.push(game.terminal_output().bytes)
  pane.frame(0).text()
}

pub fn start(arguments: Str = "--save games/mine/park") -> HostProcess {
  game = start_command(arguments, has_terminal: true)
  expect scenarios.becomes_true(1s, () => screen(game).contains("Specials filled"))
  game
}

// Types the keys, and returns the screen after them.
pub fn press(game: HostProcess, keys: Str) -> Text {
  game.type_text(keys)
  wait(50ms)
  screen(game)
}

pub fn quit(game: HostProcess, key: Str = "q") -> Int? {
  game.type_text(key)
  game.wait_for_exit(10s)
}

// Plays a whole sitting, and returns its last screen.
pub fn sitting(keys: Str, arguments: Str = "--save games/mine/park") -> Text {
  game = start(arguments)
  last = press(game, keys)
  expect quit(game) == 0
  last
}

pub fn expect_refused(reason: Str, path: Str = file) {
  before = read_file_bytes(path)
  ended = scenarios.run_command("--save {path}")
  expect ended.exit_code == 1 and ended.stdout == "" and ended.stderr.lines().size == 1
  expect ended.stderr.contains(reason) and ended.stderr.contains(path)
  expect read_file_bytes(path) == before
}

pub const two_rides = "lllj 4pt t t 5,,"

pub fn rename(from: Path, to: Path) { main_host().run_function(() => io.rename(from, to)) }

// The folder `link` leads to `drive`, and renaming that unplugs it.
pub fn link_to_drive() {
  main_host().run_function(() => {
    io.make_folders("drive")
    file_details.make_symlink("drive", at: "link")
  })
}
