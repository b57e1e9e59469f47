// Helpers for the tests that play the game with no terminal or disk. A Session runs the view.
import extra/term_ui as ui
import extra/tui { Key }
import /src/app { App }
import /src/grid { Edge }
import /src/keyboard { press }
import /src/view

// From where the cursor starts, these put a divider where the first ride needs it.
pub const first_solution = "lllj "

pub fn render(edit session: ui.Session, edit state: App) -> Text {
  session
    .render((edit provider) => with ui.View = edit provider {
      view.show(edit state, has_color: true)
    })
    .text()
}

// Returns the text on the screen after these keys are typed.
pub fn screen_after(keys: Str) -> Text {
  var state = App.new(1), session = ui.Session.new((80, 24))
  session.send_keys(keys)
  render(edit session, edit state)
}

// Presses these keys with no screen, so Esc never joins the key after it.
pub fn state_after(keys: Str) -> App {
  var state = App.new(1)
  for key in keys.chars { press(edit state, key_for(key)) }
  state
}

pub fn key_for(sent: Char) -> Key {
  match sent {
    '\r' => :enter
    '\t' => :tab
    '\x1b' => :escape
    '\x7f' => :backspace
    else => :char(sent)
  }
}

// A turn that's in motion is left for the next key to finish, so the tests look at a copy.
pub fn settled(take state: App) -> App {
  state.finish_motion()
  state
}

// Steers the cursor to an edge while the tank is upright.
pub fn steer_to(edit state: App, edge: Edge) {
  if state.cursor.is_flat() != edge.is_flat() { press(edit state, :char('r')) }
  for _ in 0..5 {
    if state.cursor.x != edge.x {
      press(edit state, if state.cursor.x < edge.x { :right } else { :left })
    }

    if state.cursor.y != edge.y {
      press(edit state, if state.cursor.y < edge.y { :down } else { :up })
    }
  }
}

// Returns the words of the log's last row, such as "4 12 done".
pub fn order_row(screen: Str) -> Text {
  row = screen.lines().first_where(line => line.contains("  order ")) else panic("there's no order")
  (row.cut_text("  order ").1 else "").words().list().join(" ")
}

// Returns what a terminal sends for this paste.
pub fn pasted(text: Str) -> Text { "\x1b[200~{text}\x1b[201~" }

// Every key that a terminal can report with no modifier, leaving out text that isn't ASCII.
pub fn plain_keys() -> List<Key> {
  named: List<Key> = [
    :enter,
    :tab,
    :backspace,
    :escape,
    :up,
    :down,
    :left,
    :right,
    :home,
    :end,
    :page_up,
    :page_down,
    :insert,
    :delete,
    :function(1),
  ]
  named + List.filled_by(95, at => Key.char(Char(u8(' ' + at))))
}
