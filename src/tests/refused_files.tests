// When the game won't start on a file: it's in use, damaged, unreadable or on a drive that's away.
import file_details
import io
import system
import server/scenarios { main_host, read_file_bytes, start_command, wait, write_file }
import /src/app { App }
import /src/save
import ./machine {
  expect_refused, file, link_to_drive, on_machine, press, quit, rename, screen, sitting, start,
  two_rides,
}

test "a second game can't use the same file, by any name" with scenarios {
  on_machine(() => {
    first = start()
    fresh = screen(first)
    _ = press(first, "lllj 4")
    wait(2s)
    expect_refused("in use")
    expect_refused("in use", "games/../games/mine/park")
    main_host().run_function(() => file_details.make_symlink("games/mine/park", at: "link"))
    expect_refused("in use", "link")
    expect sitting("", "--no-save") == fresh and sitting("", "--save games/mine/other") == fresh

    left = press(first, "nt 4")
    expect quit(first) == 0 and left.contains("★ [★]") and sitting("") == left
  })
}

test "of two games that start at once, just one plays" with scenarios {
  on_machine(() => {
    games = List.filled_by(2, _ => start_command("--save {file}", has_terminal: true))
    wait(1s)
    expect Set.of(games.map(game => game.exit_code())) == Set.of([none, some(1)])
  })
}

test "a damaged file is refused, and left as it was" with scenarios {
  on_machine(() => {
    _ = sitting(two_rides)
    whole = read_file_bytes(file) else panic("it wasn't saved")
    forbidden = save.Save { ..App.new(1).to_save(), current: 9 }.encode()
    for contents in [[], copy "hello".bytes, copy whole[..whole.size / 2], forbidden] {
      write_file(file, contents)
      expect_refused("damaged")
    }
  })
}

test "a file that can't be read, or whose folder can't be made, is refused" with scenarios {
  on_machine(() => {
    _ = sitting("")
    expect_refused("folder", "games/mine")
    expect_refused("folder", "games/new/")
    expect_refused("device", "/dev/null")
    expect_refused("folder", "{file}/inner/park")
    main_host().edit_disk(disk => disk.denied = [file])
    expect_refused("denied")
  })
}

fn all_names() -> List<Text> {
  main_host().run_function(() => io.walk("/", _ => true).map(entry => entry.name))
}

test "the game doesn't start while the save's drive is unplugged" with scenarios {
  on_machine(() => {
    link_to_drive()
    _ = sitting("lllj 4", "--save link/save")
    rename("drive", "away")
    before = all_names()
    expect_refused("no such file or folder", "link/save")
    expect all_names() == before
    rename("away", "drive")
    expect sitting("", "--save link/save").contains("[★]")
  })
}

test "a blank park opens only where it can be saved, whichever name is a link" with scenarios {
  on_machine(() => {
    (folder, name) = each(
      ("/home", "ann"),
      ("/home/ann", ".local"),
      ("/home/ann/.local", "share"),
      ("/home/ann/.local/share", "lemonade"),
      ("/home/ann/.local/share/lemonade", "save"),
    )
    link = system.any_path("{folder}/{name}")
    main_host().run_function(() => {
      io.make_folders("/mnt/drive/games")
      io.make_folders(system.any_path(folder))
      io.remove(link)
      file_details.make_symlink(
        if name == "save" { "/mnt/drive/games/save" } else { "/mnt/drive/games" },
        at: link,
      )
    })

    path = "/home/ann/.local/share/lemonade/save"
    arguments = each("", "--save {path}")
    rename("/mnt/drive", "/mnt/away")
    before = all_names()
    game = start_command(arguments, has_terminal: true)
    expect game.wait_for_exit(1s) == 1 and all_names() == before
    expect game.terminal_output().lines().size == 1 and game.terminal_output().contains(path)

    rename("/mnt/away", "/mnt/drive")
    left = sitting("lllj 4", arguments)
    expect left.contains("[★]") and sitting("", arguments) == left
  })
}
