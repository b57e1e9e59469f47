// A helper for the scripts that type into the built program, PROGRAM, on a terminal of its own.
import exec
import settings
import tasks
import extra/tui

// `screen` is a terminal emulator, which the program's output is played on.
pub data Sitting { child: exec.Child, screen: tui.Pane }

// The save is in the script's own folder, so the real one under HOME is never touched.
pub fn start() -> Sitting {
  program = settings.text("PROGRAM") else panic("PROGRAM isn't set")
  options = exec.Start {
    input: :terminal,
    output: :terminal,
    error: :terminal,
    rows: 24,
    columns: 80,
    input_permit: exec.any_input(),
  }

  :started(child) = exec.start("{program} --save park", options) else panic("it didn't start")
  Sitting { child, screen: tui.Pane.new(80, 24, 0) }
}

pub fn Sitting.press(self, keys: Str) {
  terminal = Exec.stream(@child, :input) else panic("it has no terminal")
  terminal.add(keys.bytes)
}

// Returns none if the output has ended.
fn Sitting.next_output(self) -> List<u8>? {
  terminal = Exec.stream(@child, :input) else panic("it has no terminal")
  tasks.limit_waits(10s, () => terminal.next())
}

pub fn Sitting.wait_for(edit self, text: Str) {
  while not @screen.frame(0).text().contains(text) {
    output = @next_output() catch _ { none }
    _ = @screen.push(output else panic("it didn't show {text}, but {@screen.frame(0).text()}"))
  }
}

pub fn Sitting.quit(self) {
  @press("q")
  @wait_for_exit(0)
}

pub fn Sitting.wait_for_exit(self, expected: Int) {
  // Read to the end, since it can't end while the terminal's buffer is full.
  while @next_output() is not none {}
  :exited(code) = exec.wait_for_end(@child) else panic("it didn't exit")
  if code != expected { panic("it exited with {code}, not {expected}") }
}
