// Lemonade Through the Corkscrew: takes over the terminal, and runs the game until the player
// quits.
import cli
import io
import screen_io { ScreenIo }
import terminal
import extra/term_ui as ui
import ./app { App }
import ./view

// A puzzle: place dividers in a tank of lemonade, so that it ends a roller coaster ride with the
// right amount in each cup. Press ? in the game for the rules and keys.
data Options is cli.Cli {}

// How long the program has to finish after a signal such as SIGTERM.
const time_to_stop = 5s

// Takes over the terminal, runs the view until it ends, and then puts the terminal back.
fn run_on_screen(edit app: App) -> ui.Ending {
  (ending, received) = terminal.full_screen(time_to_stop, screen => with ScreenIo = screen.io() {
    has_color = ScreenIo.palette() is not :plain | :no_color
    ui.run(
      edit app,
      ui.Options { uses_mouse: false },
      (edit draft, edit provider) => with ui.View = edit provider {
        view.show(edit draft, has_color)
      },
    )
  })

  // If a signal stopped the program, it exits by that signal once main has returned.
  if received is some(signal) { Signals.exit_with_signal(signal) }
  ending
}

fn main() -> u8 {
  _ = cli.read<Options>("lemonade") catch e { return cli.report(e) }
  var app = App.new(Random.bytes(8).load_le64(0))
  ending = run_on_screen(edit app) catch e {
    return io.report(1, "lemonade: can't use the terminal: {e}")
  }

  match ending {
    :quit => 0
    :interrupted => 130  // as a shell reports Ctrl-C
  }
}
