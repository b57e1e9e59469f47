// Esc, Ctrl-C, Ctrl-L and Ctrl-Z, which only the whole program can show.
import server/scenarios { wait }
import ./machine { on_machine, press, quit, screen, sitting, start }
import ./player { order_row, pasted }

test "Ctrl-C quits from the order line, and what was half typed isn't saved" with scenarios {
  on_machine(() => {
    game = start()
    fresh = screen(game)
    expect press(game, "e12 4").contains("Order: 12 4")
    wait(each(0s, 1s))
    expect quit(game, "\x03") == 130
    again = screen(start())
    expect again == fresh and order_row(again) == "8 8" and not again.contains("Order:")
  })
}

test "Esc cancels the line when the next key comes with it" with scenarios {
  on_machine(() => {
    game = start()
    _ = press(game, "e12 ")
    closed = press(game, "\x1bn")
    expect not closed.contains("Order:") and closed.contains("[2]")
    first_ride = press(game, "4\rp")
    expect order_row(first_ride) == "8 8" and first_ride.contains("▸ 0")

    _ = press(game, "e12 4\x1b\r")
    wait(3s)
    expect order_row(screen(game)) == "8 8" and screen(game).contains("▸ 1")
    _ = press(game, "e")
    expect quit(game, "\x1b\x03") == 130
  })
}

test "Ctrl-L redraws and Ctrl-Z suspends, however soon after Esc on the line" with scenarios {
  on_machine(() => {
    (key, effect) = each(("\x0c", "\x1b[2J"), ("\x1a", "\x1b[?1049l"))
    game = start()
    fresh = screen(game)
    _ = press(game, "e12 4")
    before = game.terminal_output().count(effect)
    game.type_text("\x1b")
    wait(each(100ms, 0s))
    _ = press(game, key)
    expect game.terminal_output().count(effect) > before
    game.signal(:cont)
    expect scenarios.becomes_true(1s, () => screen(game) == fresh) and quit(game) == 0
  })
}

test "a terminal that's too small keeps a paste and Esc from the line, and q quits" with scenarios {
  on_machine(() => {
    game = start()
    typing = press(game, "e4")
    game.resize(70, 24)
    expect press(game, "").contains("Make the terminal")
    _ = press(game, pasted(" 12"))
    _ = press(game, "\x1bn")
    game.resize(80, 24)
    expect press(game, "") == typing and typing.contains("Order: 4_")

    game.resize(70, 24)
    expect press(game, "").contains("Make the terminal") and quit(game) == 0
    expect order_row(sitting("")) == "8 8"
  })
}

test "the rules outlast a paste and a key with Esc, and Ctrl-C quits from them" with scenarios {
  on_machine(() => {
    game = start()
    rules = press(game, "?")
    _ = press(game, pasted("q"))
    expect press(game, "\x1bn") == rules and rules.contains("How to play")
    expect quit(game, "\x03") == 130
  })
}
