// These tests run the real main on a simulated machine, with its own disk and terminals.
import extra/tui
import server/scenarios { HostProcess, main_host, read_file_bytes, start_command, wait, write_file }
import ./main as program
import ./view

const file: Str = "games/mine/park"

fn on_machine(scene: fn()) {
  scenarios.run(program.main, autostart: false, settings: ["HOME=/home/ann"], scene)
}

fn screen(game: HostProcess) -> Text {
  var pane = tui.Pane.new(80, 24, 0)
  _ = pane.push(game.terminal_output().bytes)
  pane.frame(0).text()
}

fn start(arguments: Str = "--save games/mine/park") -> HostProcess {
  game = start_command(arguments, has_terminal: true)
  expect scenarios.becomes_true(1s, () => screen(game).contains("Specials filled"))
  game
}

// Types the keys, and returns the screen after them.
fn press(game: HostProcess, keys: Str) -> Text {
  game.type_text(keys)
  wait(50ms)
  screen(game)
}

fn quit(game: HostProcess, key: Str = "q") -> Int? {
  game.type_text(key)
  game.wait_for_exit(10s)
}

// Plays a whole sitting, and returns its last screen.
fn sitting(keys: Str, arguments: Str = "--save games/mine/park") -> Text {
  game = start(arguments)
  last = press(game, keys)
  expect quit(game) == 0
  last
}

fn expect_refused(reason: Str, path: Str = file) {
  before = read_file_bytes(path)
  ended = scenarios.run_command("--save {path}")
  expect ended.exit_code == 1 and ended.stdout == "" and ended.stderr.lines().size == 1
  expect ended.stderr.contains(reason) and ended.stderr.contains(path)
  expect read_file_bytes(path) == before
}

const two_rides = "lllj 4pt t t 5,,"

test "the game opens where it was left, with its undo steps" with scenarios {
  on_machine(() => {
    left = sitting(two_rides)
    game = start()
    expect screen(game) == left and left.contains("★  2  3  4  5  6  7  8 [9]")
    expect left.contains("▸ 3") and left.contains("Dividers left: 0")
    expect left.contains("5 ↻      0   4   6    18")
    for spare in 1..=3 { expect press(game, "u").contains("Dividers left: {spare}") }
    expect press(game, "u").contains("Nothing to undo.")
    expect press(game, "n").contains("▸ 4 ↻      8   8")
  })
}

test "quitting during a turn finishes it, and keeps its star" with scenarios {
  on_machine(() => {
    (key, exit_code) = each(("q", 0), ("\x03", 130))
    game = start()
    expect press(game, "lllj 3\r").contains("Turning clockwise")
    expect quit(game, key) == exit_code
    again = screen(start())
    expect again.contains("▸ 4") and again.contains("[★]")
  })
}

test "filled specials add up over several sittings" with scenarios {
  on_machine(() => {
    var rows = Set<Text>()
    for count in 1..=3 {
      _ = sitting("ot 4")
      again = sitting("")
      expect again.contains("Specials filled: {count} of 3") and not again.contains("★")
      rows.add(view.order_row(again))
    }

    expect rows == Set.of(["0 16 done", "4 12 done", "12 4 done"])
    last = view.order_row(sitting(""))
    next = view.order_row(sitting("o"))
    expect rows.has(next) and next != last
  })
}

test "a second game can't use the same file, by any name" with scenarios {
  on_machine(() => {
    first = start()
    fresh = screen(first)
    _ = press(first, "lllj 4")
    wait(2s)
    expect_refused("in use")
    expect_refused("in use", "games/../games/mine/park")
    main_host().run_function(() => file_details.make_symlink("games/mine/park", at: "link"))
    expect_refused("in use", "link")
    expect sitting("", "--no-save") == fresh and sitting("", "--save games/mine/other") == fresh

    left = press(first, "nt 4")
    expect quit(first) == 0 and left.contains("★ [★]") and sitting("") == left
  })
}

test "of two games that start at once, just one plays" with scenarios {
  on_machine(() => {
    games = List.filled_by(2, _ => start_command("--save {file}", has_terminal: true))
    wait(1s)
    expect Set.of(games.map(game => game.exit_code())) == Set.of([none, some(1)])
  })
}

test "a damaged file is refused, and left as it was" with scenarios {
  on_machine(() => {
    _ = sitting(two_rides)
    whole = read_file_bytes(file) else panic("it wasn't saved")
    forbidden = save.Save { ..App.new(1).to_save(), current: 9 }.encode()
    for contents in [[], copy "hello".bytes, copy whole[..whole.size / 2], forbidden] {
      write_file(file, contents)
      expect_refused("damaged")
    }
  })
}

test "a file that can't be read, or whose folder can't be made, is refused" with scenarios {
  on_machine(() => {
    _ = sitting("")
    expect_refused("folder", "games/mine")
    expect_refused("folder", "games/new/")
    expect_refused("device", "/dev/null")
    expect_refused("folder", "{file}/inner/park")
    main_host().edit_disk(disk => disk.denied = [file])
    expect_refused("denied")
  })
}

test "the save is under the home folder, and removing it starts over" with scenarios {
  on_machine(() => {
    fresh = sitting("", "")
    left = sitting(two_rides, "")
    expect sitting("", "") == left
    scenarios.remove_file("/home/ann/.local/share/lemonade/save")
    expect sitting("", "") == fresh
  })
}

test "--no-save reads and writes nothing" with scenarios {
  on_machine(() => {
    write_file("/home/ann/.local/share/lemonade/save", "hello")
    before = main_host().edit_disk(disk => copy disk.files)
    expect sitting("lllj 4", "--no-save").contains("[★]")
    expect main_host().edit_disk(disk => copy disk.files) == before
  })
}

test "the help gives both options, which can't be used together" with scenarios {
  on_machine(() => {
    help = scenarios.run_command("--help").stdout
    expect help.contains("--save FILE") and help.contains("--no-save")
    expect scenarios.run_command("--save {file} --no-save").exit_code == 2
    expect read_file_bytes(file) is none
  })
}

test "what something else has put in the file isn't replaced" with scenarios {
  on_machine(() => {
    game = start()
    write_file(file, "hello")
    _ = press(game, "lllj 4")
    expect quit(game) == 1 and scenarios.read_file(file) == "hello"
  })
}
