// The panel beside the tank: the order, and a log of where the lemonade was after each turn.
import extra/term_ui as ui
import extra/tui { Run, Style }
import ./app { App }
import ./autosave { Autosave }
import ./bitmap { Paint }
import ./game { Game }
import ./picture
import ./specials

pub const columns = 32

pub const lemon = Style { color: :yellow, bold: true }
pub const good = Style { color: :green, bold: true }
pub const bad = Style { color: :red, bold: true }
pub const quiet = Style { dim: true }

// The log's first column, and each of its numbers.
const heading_width = 8
const number_width = 4

pub fn show(state: App) {
  attempt = state.attempt()
  riding = attempt.game.tank()
  advice = if attempt.has_house_order() {
    attempt.ride.advice
  } else {
    "A special order. Press O for the house order."
  }

  ui.column(width: :fixed(columns), () => {
    ui.label("Lemonade Through the Corkscrew", style: lemon)
    ui.styled_text(progress(state))
    save_warning()
    ui.label("{state.current + 1}. {attempt.ride.name}", style: Style { bold: true })
    ui.column(height: :fixed(2), () => ui.text(advice))
    ui.label(
      "Specials filled: {attempt.filled_specials.size} of {specials.for_ride(attempt.ride).size}"
    )
    ui.styled_text(divider_rack(attempt.game))
    ui.label("")
    ride_log(attempt.game, is_done: attempt.filled_specials.has(attempt.game.puzzle.order))
    ui.label("")
    ui.label(
      "{riding.amount_held()} in tank + {riding.amount_spilled()} spilled = {riding.starting_amount}"
    )
  })
}

// Takes one row, which is blank while all is well.
pub fn save_warning() {
  ui.label(if Autosave.is_failing() { "Not saved" } else { "" }, style: bad)
}

fn progress(state: App) -> List<Run> {
  var runs = List<Run>()
  for at, attempt in state.attempts {
    mark = if attempt.has_star { "★" } else { "{at + 1}" }
    style = if attempt.has_star { lemon } else { Style {} }
    runs.push(Run { text: if at == state.current { "[{mark}]" } else { " {mark} " }, style })
  }

  runs
}

fn divider_rack(playing: Game) -> List<Run> {
  [
    Run { text: "Dividers left: {playing.spare_dividers()} " },
    Run {
      text: " ━━━".repeat(playing.spare_dividers()),
      style: Style { color: Paint.divider.color },
    },
    Run { text: " ───".repeat(playing.dividers.size), style: quiet },
  ]
}

// `is_done` says that the order is a special that has been filled before.
fn ride_log(playing: Game, is_done: Bool = false) {
  var header: List<Run> = [Run { text: "  turn".pad_end(heading_width), style: quiet }]
  for at, cup in playing.puzzle.course.cups {
    header.push(Run { text: "  " })
    header.push(Run { text: " {cup.label}", style: picture.cup_style(at) })
  }

  ui.styled_text(header + [Run { text: "  rest spill", style: quiet }])
  for turn in 0..=playing.last_turn() { ui.styled_text(log_row(playing, turn)) }
  var order = playing.puzzle.order.map(amount => number(amount, lemon))
  if is_done { order.push(Run { text: "  done", style: good }) }
  ui.styled_text([Run { text: "  order".pad_end(heading_width), style: lemon }] + order)
}

fn log_row(playing: Game, turn: Size) -> List<Run> {
  entry = playing.log_entry(turn)
  style = Style { bold: turn == playing.turn, dim: turn > playing.furthest_turn }
  pointer = if turn == playing.turn { "▸" } else { " " }
  arrow = match entry.way {
    none => "·"
    some(:clockwise) => "↻"
    some(:counterclockwise) => "↺"
  }

  var runs: List<Run> = [Run { text: "{pointer} {turn} {arrow}   ", style }]
  if turn > playing.furthest_turn { return runs }

  for at, amount in entry.in_cups {
    verdict = if amount == playing.puzzle.order[at] { good } else { bad }
    runs.push(number(amount, if turn == playing.last_turn() { verdict } else { style }))
  }

  runs.push(Run { text: "{entry.in_rest_of_tank}".pad_start(6), style })
  if entry.leaked > 0 {
    runs.push(Run { text: "-{entry.leaked}".pad_start(6), style: bad })
  }

  runs
}

fn number(amount: Int, style: Style) -> Run {
  Run { text: "{amount}".pad_start(number_width), style }
}
