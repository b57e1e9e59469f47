// What the screen shows.
import extra/term_ui as ui
import extra/tui { Frame, Run, Style }
import ./app { App }
import ./game { Game }
import ./keyboard
import ./motion
import ./order_line { OrderLine }
import ./panel
import ./picture

const min_columns = 80
const min_rows = 24

const key_summary: List<(Str, Str)> = [
  ("←↑↓→", "move"),
  ("r", "rotate"),
  ("space", "place"),
  ("enter", "turn"),
  ("bksp", "back"),
  ("t", "tip"),
  ("?", "help"),
  ("q", "quit"),
]

const typing_summary: List<(Str, Str)> = [
  ("0-9", "an amount for each cup, A first"),
  ("space", "between them"),
  ("bksp", "rub out"),
]

const rules = """
  Place your dividers, and then ride. You win if each cup ends with exactly what was ordered. The cups turn with the tank.

  A square holds 4 units. Lemonade falls, levels out in pockets, and is lost through gaps in the outer wall. Overflow is dealt to its ways down a unit at a time, from the left: two ends get half each, and an odd unit goes left.

  arrows, hjkl   move the cursor       enter, .      take a turn
  r              rotate the cursor     backspace, ,  rewind a turn
  space          place or pick up      0 to 9        go to that turn
  c              clear the dividers    n, p          next, previous ride
  t              get a tip             o, O          new order, house order
  u              undo space/c/o/O/e    e             type in an order
  """

// This runs again after every key or timer, so it changes the state only inside a handler.
pub fn show(edit state: App, has_color: Bool) {
  ui.with_size((columns, rows) => {
    if columns < min_columns or rows < min_rows {
      ui.text("Make the terminal at least {min_columns} by {min_rows}, or press q to quit.")
      panel.save_warning()
      ui.intercept_keys(event => keyboard.handle_only_q(edit state, event))
    } else {
      ui.row(() => {
        ui.spacer()
        ui.column(width: :fixed(min_columns), () => board(state, has_color))
        ui.spacer()
      })

      if state.is_showing_rules {
        ui.dialog("rules", "How to play", width: :fixed(min_columns), () => rules_page())
      }

      ui.intercept_keys(event => keyboard.handle(edit state, event))
    }
  })

  if state.motion is not none and ui.every("frame", motion.frame_time) { state.next_frame() }
}

fn board(state: App, has_color: Bool) {
  ui.row(height: :fixed(picture.rows), gap: 1, () => {
    ui.canvas(
      width: :fixed(picture.columns),
      (edit frame) => draw_tank(edit frame, state, has_color),
    )
    panel.show(state)
  })

  if state.order_line is some(line) { return prompt(line) }
  (message, style) = status(state)
  ui.label(" {message}", style: style)
  ui.styled_text(key_hints(key_summary))
}

// This takes the rows of the status and the keys.
fn prompt(line: OrderLine) {
  field = "{line.text}_".pad_end(order_line.max_size + 1)
  endings = key_hints([("enter", "take this order"), ("esc", "cancel")])
  ui.styled_text([Run { text: " Order: {field} ", style: panel.lemon }] + endings)
  ui.styled_text(key_hints(typing_summary))
}

fn key_hints(keys: [(Str, Str)]) -> List<Run> {
  keys.flat_map(((key, action)) => {
    [
      Run { text: " {key}", style: Style { bold: true } },
      Run { text: " {action} ", style: panel.quiet },
    ]
  })
}

fn draw_tank(edit frame: Frame, state: App, has_color: Bool) {
  track = state.game().puzzle.course
  watched = state.motion
    else return picture.draw(edit frame, track, state.game().tank(), state.cursor, has_color)
  if watched.swing() == 0 {
    picture.draw(edit frame, track, watched.tank, none, has_color)
  } else {
    picture.draw_swung(edit frame, track, watched.tank, watched.swing(), has_color)
  }
}

fn status(state: App) -> (Text, Style) {
  playing = state.game()
  if not state.notice.is_empty() { return (state.notice, panel.lemon) }
  if playing.is_won() {
    next = if state.attempts.all(attempt => attempt.has_star) {
      "That's every ride in the park! Press o for a new order."
    } else {
      "Press n for the next ride, or o for a new order."
    }

    return ("Order filled! {next}", panel.good)
  }

  if playing.turn == playing.last_turn() {
    return ("{complaints(playing)}. Press 0 to go back.", panel.bad)
  }

  way = playing.puzzle.course.turns[playing.turn]
  if state.motion is not none { return ("Turning {way.name}.", Style {}) }
  ("Next is a quarter turn {way.name}.", Style {})
}

fn complaints(playing: Game) -> Text {
  var found = List<Text>()
  for at, amount in playing.puzzle.course.amounts_in_cups(playing.tank()) {
    label = playing.puzzle.course.cups[at].label
    extra = amount - playing.puzzle.order[at]
    if extra != 0 {
      found.push("{label} is {extra.abs()} {if extra > 0 { "over" } else { "short" }}")
    }
  }

  found.join(", ")
}

fn rules_page() {
  ui.text(rules)
  ui.label("")
  ui.styled_text([
    Run { text: "Your progress is saved, except with --no-save. " },
    Run { text: "Press a key to go back.", style: panel.quiet },
  ])
}
