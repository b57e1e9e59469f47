// Lemonade Through the Corkscrew: takes over the terminal, and runs the game until the player
// quits.
import cli
import file_changes
import io
import screen_io { ScreenIo }
import settings
import sockets
import tasks
import terminal
import extra/term_ui as ui
import ./app { App }
import ./autosave
import ./save_file
import ./view

// A puzzle: place dividers in a tank of lemonade, so that it ends a roller coaster ride with the
// right amount in each cup. Press ? in the game for the rules and keys. Your progress is
// saved in ~/.local/share/lemonade/save.
data Options {
  save: cli.File?,  // keep your progress in this file instead
  no_save: Bool,    // play a fresh game, and read and write nothing
} where save is none or not no_save, "--save and --no-save can't be given together"

Options is cli.Cli { save as "--save FILE" }

// A file that's refused is never written.
claim before save_file.SaveFile.write(_, _) { save_file.open returned _ }

// No file is read whole past the limit in README.md, and no save that's past it is written.
claim before io.File.read_all(_, max_bytes) { max_bytes <= 16_000_000 }
claim before file_changes.Snapshot.replace_if_unchanged(_, _, data) { data.size <= 16_000_000 }

// How long the program has to finish after a signal such as SIGTERM.
const time_to_stop = 5s

// Takes over the terminal, runs the view until it ends, and then puts the terminal back.
fn run_on_screen(edit app: App) {
  (_, received) = terminal.full_screen(time_to_stop, screen => with ScreenIo = screen.io() {
    has_color = ScreenIo.palette() is not :plain | :no_color
    ui.run_with_hand_over(
      edit app,
      ui.Options { uses_mouse: false, redraw_on: autosave.health_changed },
      (edit draft, edit provider) => with ui.View = edit provider {
        view.show(edit draft, has_color)
      },
      // The view asks for this at a Ctrl-Z that term_ui has missed.
      on_hand_over: (edit _) => { _ = ScreenIo.suspend() },
    )
  })

  // If a signal stopped the program, it exits by that signal once main has returned.
  if received is some(signal) { Signals.exit_with_signal(signal) }
}

// Returns the exit code.
fn play(edit app: App) -> u8 {
  run_on_screen(edit app) catch e { return io.report(1, "lemonade: can't use the terminal: {e}") }

  // 130 is how a shell reports Ctrl-C.
  if app.has_quit { 0 } else { 130 }
}

fn play_saved(path: Path, folder: Path, seed: u64) -> u8 {
  var (file, app) = save_file.open(path, folder, seed) catch e {
    return io.report(1, "lemonade: can't open {path}: {e}")
  }

  // Once the terminal has been put back, a second Ctrl-C would otherwise stop the last save.
  sockets.ignore_signals([:int], () => {
    exit_code = tasks.cancel_when_with(
      edit file,
      () => play(edit app),
      (edit held) => autosave.run(edit held),
    )
    autosave.save_now(edit file, app) catch e {
      return io.report(1, "lemonade: your progress was not saved in {path}: {e}")
    }

    exit_code
  })
}

pub fn main() -> u8 {
  options = cli.read<Options>("lemonade") catch e { return cli.report(e) }
  seed = Random.bytes(8).load_le64(0)
  if options.no_save {
    var app = App.new(seed)
    return play(edit app)
  }

  if options.save is some(file) {
    return play_saved(file.path(), "{file.setting().parent_folder()}", seed)
  }

  folder = settings.path("HOME/.local/share/lemonade")
    else return io.report(1, "lemonade: HOME isn't set, so give --save FILE or --no-save")
  play_saved("{folder}/save", folder, seed)
}
