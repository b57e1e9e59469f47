// What the player sees when something happens to the save's file, folder or disk during play.
import file_details
import io
import server/scenarios { main_host, set_disk_fault, start_command, wait, write_file }
import /src/save
import ./machine {
  expect_refused, file, link_to_drive, on_machine, press, quit, rename, screen, sitting, start,
}

test "what something else has put in the file isn't replaced" with scenarios {
  on_machine(() => {
    game = start()
    write_file(file, "hello")
    _ = press(game, "lllj 4")
    expect quit(game) == 1 and scenarios.read_file(file) == "hello"
  })
}

test "if saving fails, play goes on, and quitting tries once more" with scenarios {
  on_machine(() => {
    game = start()
    _ = press(game, "lllj 4")
    wait(2s)
    set_disk_fault(each(:full, :error), checks_next_run: false)
    _ = press(game, "nt 4")
    wait(1s)
    expect screen(game).contains("★ [★]") and screen(game).contains("Not saved")

    is_mended = each(false, true)
    if is_mended { set_disk_fault(:ok) }
    expect quit(game) == if is_mended { 0 } else { 1 }
    expect game.terminal_output().contains("was not saved in {file}") != is_mended
    set_disk_fault(:ok)
    expect sitting("").contains(if is_mended { "★ [★]" } else { "[★] 2" })
  })
}

test "the warning goes once a change has been saved, whichever sync had failed" with scenarios {
  on_machine(() => {
    _ = sitting("")
    game = start()
    set_disk_fault(:error_after(each(0, 1)), checks_next_run: false)
    _ = press(game, "lllj 4")
    wait(1s)
    expect screen(game).contains("Not saved")
    game.resize(60, 24)
    expect press(game, "").contains("Make the terminal") and screen(game).contains("Not saved")
    game.resize(80, 24)

    set_disk_fault(:ok)
    wait(1s)
    _ = press(game, "n")
    wait(1s)
    expect not screen(game).contains("Not saved") and quit(game) == 0
    expect sitting("").contains("★ [2]")
  })
}

test "a full disk is no failure if there's nothing new to save" with scenarios {
  on_machine(() => {
    _ = sitting("lllj 4")
    set_disk_fault(:full, optional: true)
    expect not sitting("?x").contains("Not saved")
  })
}

test "a game that starts in a read-only folder never replaces a later game's stars" with scenarios {
  on_machine(() => {
    _ = sitting("")
    scenarios.remove_file("{file}.lock")
    main_host().run_function(() => file_details.chmod("games/mine", 0o555))
    first = start()
    _ = press(first, "n")
    wait(1s)
    expect screen(first).contains("Not saved")

    main_host().run_function(() => file_details.chmod("games/mine", 0o755))
    has_rival = each(false, true)
    if has_rival { _ = sitting("lllj 4") }
    expect quit(first) == if has_rival { 1 } else { 0 }
    expect sitting("").contains(if has_rival { "[★] 2" } else { "1 [2]" })
  })
}

test "a folder that's removed during play is made again, and is still in use" with scenarios {
  on_machine(() => {
    game = start()
    main_host().run_function(() => io.remove_tree("games"))
    left = press(game, "lllj 4")
    wait(1s)
    expect_refused("in use")
    expect quit(game) == 0 and sitting("") == left
  })
}

test "whatever fails while saving, the save opens, and keeps the star that it had" with scenarios {
  on_machine(() => {
    _ = sitting("lllj 4")
    exit_code = simulate(() => {
      game = start_command("--save {file}", has_terminal: true)
      for keys in ["n", "t 4", "q"] {
        wait(300ms)
        if game.exit_code() is none { game.type_text(keys) }
      }

      game.wait_for_exit(120s)
    })

    expect exit_code is not none
    again = sitting("")
    expect ["[★] 2", "★ [2]", "★ [★]"].any(stars => again.contains(stars))
    if exit_code == 0 { expect again.contains("★ [★]") }
  })
}

test "a star that's earned while the drive is unplugged is saved once it's back" with scenarios {
  on_machine(() => {
    link_to_drive()
    game = start("--save link/save")
    _ = press(game, "lllj 4")
    wait(1s)
    rename("drive", "away")
    leaves_mount_point = each(false, true)
    if leaves_mount_point {
      main_host().run_function(() => file_details.make_folder("drive", 0o555))
    }

    _ = press(game, "nt 4")
    wait(1s)
    expect screen(game).contains("Not saved")
    main_host().run_function(() => io.remove("drive"))
    rename("away", "drive")
    expect quit(game) == 0 and sitting("", "--save link/save").contains("★ [★]")
  })
}

test "a drive that stops answering shows the warning, and doesn't stop me quitting" with scenarios {
  on_machine(() => {
    game = start()
    _ = press(game, "lllj 4")
    wait(1s)
    set_disk_fault(:stalled("games"))
    expect press(game, "nt 4").contains("★ [★]")
    wait(11s)
    expect screen(game).contains("Not saved")
    game.type_text("q")
    expect game.wait_for_exit(21s) == 1 and game.terminal_output().contains("was not saved")
    set_disk_fault(:ok)
    expect sitting("").contains("[★] 2")
  })
}

test "whichever name stops answering, and whenever, the game goes on or says why" with scenarios {
  on_machine(() => {
    _ = sitting("")
    stalled = each("games", "games/mine", file, "games/mine/park.lock")
    if each(false, true) {
      set_disk_fault(:stalled(stalled))
      game = start_command("--save {file}", has_terminal: true)
      expect game.wait_for_exit(11s) == 1 and game.terminal_output().contains(file)
      return set_disk_fault(:ok)
    }

    // With no file, a save has to see to the folder and the lock as well.
    game = start()
    if stalled != file and each(false, true) { scenarios.remove_file(file) }
    game.type_text("lllj 4")
    wait(1ms * each(0..8))
    set_disk_fault(:stalled(stalled), optional: true)
    left = press(game, "nt 4")
    expect left.contains("★ [★]")
    wait(21s)
    saved = main_host().edit_disk(disk => save.decode(try disk.files.get(file)))
    expect screen(game).contains("Not saved") != (saved?.attempts[1].was_won else false)

    set_disk_fault(:ok)
    expect quit(game) == 0 and sitting("") == left
  })
}

test "Ctrl-C and SIGTERM say that nothing was saved over another's contents" with scenarios {
  on_machine(() => {
    game = start()
    _ = press(game, "lllj 4")
    wait(1s)
    write_file(file, "hello")
    expect press(game, "n").contains("Not saved")

    is_signaled = each(false, true)
    if is_signaled { game.signal(:term) } else { game.type_text("\x03") }
    expect game.wait_for_exit(10s) == if is_signaled { 128 + 15 } else { 1 }
    expect game.terminal_output().contains("your progress was not saved")
    expect scenarios.read_file(file) == "hello"
  })
}
