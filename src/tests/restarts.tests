// What the next game opens with, however the last one ended.
import codec
import sha256
import server/scenarios { read_file_bytes, set_disk_fault, wait, write_file }
import /src/save
import ./machine { file, on_machine, press, quit, screen, sitting, start, two_rides }
import ./player { order_row }

test "the game opens where it was left, with its undo steps" with scenarios {
  on_machine(() => {
    left = sitting(two_rides)
    game = start()
    expect screen(game) == left and left.contains("★  2  3  4  5  6  7  8 [9]")
    expect left.contains("▸ 3") and left.contains("Dividers left: 0")
    expect left.contains("5 ↻      0   4   6    18")
    for spare in 1..=3 { expect press(game, "u").contains("Dividers left: {spare}") }
    expect press(game, "u").contains("Nothing to undo.")
    expect press(game, "n").contains("▸ 4 ↻      8   8")
  })
}

test "quitting during a turn finishes it, and keeps its star" with scenarios {
  on_machine(() => {
    (key, exit_code) = each(("q", 0), ("\x03", 130))
    game = start()
    expect press(game, "lllj 3\r").contains("Turning clockwise")
    expect quit(game, key) == exit_code
    again = screen(start())
    expect again.contains("▸ 4") and again.contains("[★]")
  })
}

test "filled specials add up over several sittings" with scenarios {
  on_machine(() => {
    var rows = Set<Text>()
    for count in 1..=3 {
      _ = sitting("ot 4")
      again = sitting("")
      expect again.contains("Specials filled: {count} of 3") and not again.contains("★")
      rows.add(order_row(again))
    }

    expect rows == Set.of(["0 16 done", "4 12 done", "12 4 done"])
    last = order_row(sitting(""))
    next = order_row(sitting("o"))
    expect rows.has(next) and next != last
  })
}

test "a typed order is saved, and goes on like any other" with scenarios {
  on_machine(() => {
    _ = sitting("pe10 3 3\r")
    game = start()
    expect screen(game).contains("[9]") and order_row(screen(game)) == "10 3 3"
    filled = press(game, "t t t 8")
    expect filled.contains("8 ↻     10   3   3    12")
    expect filled.contains("Specials filled: 1 of 76")
    expect order_row(press(game, "uuuu")) == "7 5 4"
    expect press(game, "u").contains("Nothing to undo.")
    expect quit(game) == 0 and sitting("").contains("Specials filled: 1 of 76")
  })
}

// The game wrote this before it had e. It has the first ride's star, and the second's special.
const earlier_save = """
  TGVtb25hZGUgVGhyb3VnaCB0aGUgQ29ya3NjcmV3IHNhdmUKAAAAAAAAASEMqEA3g3Mbv2I50akEbAJF
  kK7Lks6ETBwxQ7tjo2ShAout+LIMCQRCCAgEYKEETBwxQ7tjo2RgAEIICAABhEwcMUO7Y6NkoQKLrfiy
  CwIEQQQEYUEEogRMHDFDu2OjZGAAQQwAYABBBAAAhEwcMUO7Y6NkYABDAAwMAGBgAIRMHDFDu2OjZGAA
  QgwMAGBgAIRMHDFDu2OjZGAAQwgECABgYACETBwxQ7tjo2RgAEIICABgYACETBwxQ7tjo2RgAEMEEAQA
  YGAAhEwcMUO7Y6NkYABDBAwQAGBgAIRMHDFDu2OjZGAAQwcFBABgYAABgout+LILAg==
  """

test "a save from before orders could be typed still opens" with scenarios {
  on_machine(() => {
    write_file(file, codec.from_base64(earlier_save) else panic("it's base64"))
    opened = sitting("")
    expect opened.contains("★ [2]") and order_row(opened) == "4 done"
    expect sitting("e8\rt 4").contains("Specials filled: 2 of 2")
  })
}

test "a killed game keeps its play, and doesn't leave the file in use" with scenarios {
  on_machine(() => {
    game = start()
    _ = press(game, "nnlj 2")
    wait(900ms)
    game.signal(:kill)
    _ = game.wait_for_exit(1s)
    again = start()
    expect screen(again).contains("3. Half and Half")
    expect screen(again).contains("▸ 2 ↻      0   0   0    24")
    expect press(again, "t").contains("Tip: your dividers are right. Ride to the end.")
  })
}

test "a game that's killed during a turn has taken that turn" with scenarios {
  on_machine(() => {
    game = start()
    _ = press(game, "lllj 3\r")
    wait(350ms)
    expect screen(game).contains("Turning clockwise")
    game.signal(:kill)
    _ = game.wait_for_exit(1s)
    expect sitting("").contains("[★]")
  })
}

test "a closed terminal or a request to stop loses nothing" with scenarios {
  on_machine(() => {
    game = start()
    _ = press(game, "l")
    left = press(game, "llj 4")
    game.signal(each(:hup, :term, :int))
    expect game.wait_for_exit(10s) is not none and sitting("") == left
  })
}

test "a second Ctrl-C doesn't stop the last save" with scenarios {
  on_machine(() => {
    game = start()
    set_disk_fault(:slow(500ms))
    game.type_text("lllj 4\x03")
    wait(100ms)
    game.signal(:int)
    expect game.wait_for_exit(10s) == 130
    set_disk_fault(:ok)
    expect sitting("").contains("[★]")
  })
}

test "while keys keep coming, the save is never a second behind" with scenarios {
  on_machine(() => {
    game = start()
    for steps in 1..=60 {
      _ = press(game, " ")
      if steps < 15 { continue }
      saved = save.decode(read_file_bytes(file) else []) else panic("the save isn't whole")
      expect saved.attempts[0].history.size > steps - 15
    }
  })
}

test "a park is saved in just these bytes, and opens with its undo steps" with scenarios {
  on_machine(() => {
    _ = sitting("lllj 4ne8\rt 4pe4 12\r2")
    contents = read_file_bytes(file) else panic("it wasn't saved")
    expect contents.size == 295
    expect codec.hex(sha256.sha256(contents))
      == "3203a20f5d8020304f787b5ea97d810e66631d974c4d84625e6aacdde23aa4f4"

    game = start()
    again = screen(game)
    expect again.contains("[★]") and again.contains("▸ 2") and order_row(again) == "4 12"
    undone = press(game, "u")
    expect undone.contains("▸ 4") and order_row(undone) == "8 8"
    expect undone.contains("Order filled!")
  })
}
