// These tests run the real main on a simulated machine, with its own disk and terminals.
import system
import server/scenarios {
  main_host, read_file_bytes, set_disk_fault, start_command, wait, write_file,
}
import ./tests/machine {
  expect_refused, file, on_machine, press, quit, screen, sitting, start, two_rides,
}

test "a second game can't use the same file, by any name" with scenarios {
  on_machine(() => {
    first = start()
    fresh = screen(first)
    _ = press(first, "lllj 4")
    wait(2s)
    expect_refused("in use")
    expect_refused("in use", "games/../games/mine/park")
    main_host().run_function(() => file_details.make_symlink("games/mine/park", at: "link"))
    expect_refused("in use", "link")
    expect sitting("", "--no-save") == fresh and sitting("", "--save games/mine/other") == fresh

    left = press(first, "nt 4")
    expect quit(first) == 0 and left.contains("★ [★]") and sitting("") == left
  })
}

test "of two games that start at once, just one plays" with scenarios {
  on_machine(() => {
    games = List.filled_by(2, _ => start_command("--save {file}", has_terminal: true))
    wait(1s)
    expect Set.of(games.map(game => game.exit_code())) == Set.of([none, some(1)])
  })
}

test "a damaged file is refused, and left as it was" with scenarios {
  on_machine(() => {
    _ = sitting(two_rides)
    whole = read_file_bytes(file) else panic("it wasn't saved")
    forbidden = save.Save { ..App.new(1).to_save(), current: 9 }.encode()
    for contents in [[], copy "hello".bytes, copy whole[..whole.size / 2], forbidden] {
      write_file(file, contents)
      expect_refused("damaged")
    }
  })
}

test "a file that can't be read, or whose folder can't be made, is refused" with scenarios {
  on_machine(() => {
    _ = sitting("")
    expect_refused("folder", "games/mine")
    expect_refused("folder", "games/new/")
    expect_refused("device", "/dev/null")
    expect_refused("folder", "{file}/inner/park")
    main_host().edit_disk(disk => disk.denied = [file])
    expect_refused("denied")
  })
}

test "what something else has put in the file isn't replaced" with scenarios {
  on_machine(() => {
    game = start()
    write_file(file, "hello")
    _ = press(game, "lllj 4")
    expect quit(game) == 1 and scenarios.read_file(file) == "hello"
  })
}

test "if saving fails, play goes on, and quitting tries once more" with scenarios {
  on_machine(() => {
    game = start()
    _ = press(game, "lllj 4")
    wait(2s)
    set_disk_fault(each(:full, :error), checks_next_run: false)
    _ = press(game, "nt 4")
    wait(1s)
    expect screen(game).contains("★ [★]") and screen(game).contains("Not saved")

    is_mended = each(false, true)
    if is_mended { set_disk_fault(:ok) }
    expect quit(game) == if is_mended { 0 } else { 1 }
    expect game.terminal_output().contains("was not saved in {file}") != is_mended
    set_disk_fault(:ok)
    expect sitting("").contains(if is_mended { "★ [★]" } else { "[★] 2" })
  })
}

test "the warning goes once a change has been saved, whichever sync had failed" with scenarios {
  on_machine(() => {
    _ = sitting("")
    game = start()
    set_disk_fault(:error_after(each(0, 1)), checks_next_run: false)
    _ = press(game, "lllj 4")
    wait(1s)
    expect screen(game).contains("Not saved")
    game.resize(60, 24)
    expect press(game, "").contains("Make the terminal") and screen(game).contains("Not saved")
    game.resize(80, 24)

    set_disk_fault(:ok)
    wait(1s)
    _ = press(game, "n")
    wait(1s)
    expect not screen(game).contains("Not saved") and quit(game) == 0
    expect sitting("").contains("★ [2]")
  })
}

test "a full disk is no failure if there's nothing new to save" with scenarios {
  on_machine(() => {
    _ = sitting("lllj 4")
    set_disk_fault(:full, optional: true)
    expect not sitting("?x").contains("Not saved")
  })
}

test "a game that starts in a read-only folder never replaces a later game's stars" with scenarios {
  on_machine(() => {
    _ = sitting("")
    scenarios.remove_file("{file}.lock")
    main_host().run_function(() => file_details.chmod("games/mine", 0o555))
    first = start()
    _ = press(first, "n")
    wait(1s)
    expect screen(first).contains("Not saved")

    main_host().run_function(() => file_details.chmod("games/mine", 0o755))
    has_rival = each(false, true)
    if has_rival { _ = sitting("lllj 4") }
    expect quit(first) == if has_rival { 1 } else { 0 }
    expect sitting("").contains(if has_rival { "[★] 2" } else { "1 [2]" })
  })
}

test "a folder that's removed during play is made again, and is still in use" with scenarios {
  on_machine(() => {
    game = start()
    main_host().run_function(() => io.remove_tree("games"))
    left = press(game, "lllj 4")
    wait(1s)
    expect_refused("in use")
    expect quit(game) == 0 and sitting("") == left
  })
}

test "whatever fails while saving, the save opens, and keeps the star that it had" with scenarios {
  on_machine(() => {
    _ = sitting("lllj 4")
    exit_code = simulate(() => {
      game = start_command("--save {file}", has_terminal: true)
      for keys in ["n", "t 4", "q"] {
        wait(300ms)
        if game.exit_code() is none { game.type_text(keys) }
      }

      game.wait_for_exit(120s)
    })

    expect exit_code is not none
    again = sitting("")
    expect ["[★] 2", "★ [2]", "★ [★]"].any(stars => again.contains(stars))
    if exit_code == 0 { expect again.contains("★ [★]") }
  })
}

fn rename(from: Path, to: Path) { main_host().run_function(() => io.rename(from, to)) }

// The folder `link` leads to `drive`, and renaming that unplugs it.
fn link_to_drive() {
  main_host().run_function(() => {
    io.make_folders("drive")
    file_details.make_symlink("drive", at: "link")
  })
}

fn all_names() -> List<Text> {
  main_host().run_function(() => io.walk("/", _ => true).map(entry => entry.name))
}

test "the game doesn't start while the save's drive is unplugged" with scenarios {
  on_machine(() => {
    link_to_drive()
    _ = sitting("lllj 4", "--save link/save")
    rename("drive", "away")
    before = all_names()
    expect_refused("no such file or folder", "link/save")
    expect all_names() == before
    rename("away", "drive")
    expect sitting("", "--save link/save").contains("[★]")
  })
}

test "a blank park opens only where it can be saved, whichever name is a link" with scenarios {
  on_machine(() => {
    (folder, name) = each(
      ("/home", "ann"),
      ("/home/ann", ".local"),
      ("/home/ann/.local", "share"),
      ("/home/ann/.local/share", "lemonade"),
      ("/home/ann/.local/share/lemonade", "save"),
    )
    link = system.any_path("{folder}/{name}")
    main_host().run_function(() => {
      io.make_folders("/mnt/drive/games")
      io.make_folders(system.any_path(folder))
      io.remove(link)
      file_details.make_symlink(
        if name == "save" { "/mnt/drive/games/save" } else { "/mnt/drive/games" },
        at: link,
      )
    })

    path = "/home/ann/.local/share/lemonade/save"
    arguments = each("", "--save {path}")
    rename("/mnt/drive", "/mnt/away")
    before = all_names()
    game = start_command(arguments, has_terminal: true)
    expect game.wait_for_exit(1s) == 1 and all_names() == before
    expect game.terminal_output().lines().size == 1 and game.terminal_output().contains(path)

    rename("/mnt/away", "/mnt/drive")
    left = sitting("lllj 4", arguments)
    expect left.contains("[★]") and sitting("", arguments) == left
  })
}

test "a star that's earned while the drive is unplugged is saved once it's back" with scenarios {
  on_machine(() => {
    link_to_drive()
    game = start("--save link/save")
    _ = press(game, "lllj 4")
    wait(1s)
    rename("drive", "away")
    leaves_mount_point = each(false, true)
    if leaves_mount_point {
      main_host().run_function(() => file_details.make_folder("drive", 0o555))
    }

    _ = press(game, "nt 4")
    wait(1s)
    expect screen(game).contains("Not saved")
    main_host().run_function(() => io.remove("drive"))
    rename("away", "drive")
    expect quit(game) == 0 and sitting("", "--save link/save").contains("★ [★]")
  })
}

test "a drive that stops answering shows the warning, and doesn't stop me quitting" with scenarios {
  on_machine(() => {
    game = start()
    _ = press(game, "lllj 4")
    wait(1s)
    set_disk_fault(:stalled("games"))
    expect press(game, "nt 4").contains("★ [★]")
    wait(11s)
    expect screen(game).contains("Not saved")
    game.type_text("q")
    expect game.wait_for_exit(21s) == 1 and game.terminal_output().contains("was not saved")
    set_disk_fault(:ok)
    expect sitting("").contains("[★] 2")
  })
}

test "whichever name stops answering, and whenever, the game goes on or says why" with scenarios {
  on_machine(() => {
    _ = sitting("")
    stalled = each("games", "games/mine", file, "games/mine/park.lock")
    if each(false, true) {
      set_disk_fault(:stalled(stalled))
      game = start_command("--save {file}", has_terminal: true)
      expect game.wait_for_exit(11s) == 1 and game.terminal_output().contains(file)
      return set_disk_fault(:ok)
    }

    // With no file, a save has to see to the folder and the lock as well.
    game = start()
    if stalled != file and each(false, true) { scenarios.remove_file(file) }
    game.type_text("lllj 4")
    wait(1ms * each(0..8))
    set_disk_fault(:stalled(stalled), optional: true)
    left = press(game, "nt 4")
    expect left.contains("★ [★]")
    wait(21s)
    saved = main_host().edit_disk(disk => save.decode(try disk.files.get(file)))
    expect screen(game).contains("Not saved") != (saved?.attempts[1].was_won else false)

    set_disk_fault(:ok)
    expect quit(game) == 0 and sitting("") == left
  })
}
