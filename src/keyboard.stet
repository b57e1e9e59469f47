// What each key does. `handle` reads an event from the terminal as a key, and `press` gives that
// key to the board, the rules or the order line, whichever has the keyboard.
import extra/term_ui as ui
import extra/tui { Event, Key }
import ./app { App }
import ./autosave { Autosave }
import ./order_line { OrderLine }

// Returns false to leave the event to term_ui, which is how Ctrl-C, Ctrl-L and Ctrl-Z work.
pub fn handle(edit state: App, event: Event) -> Bool {
  // A paste never changes the park. On the line, nor does any key but Enter or one that has Esc.
  claim event is :key(..) or state.has_park_of(old state)
  claim if old state.order_line is not none and old state.motion is none {
    state.has_park_of(old state)
      or event is :key(:enter, :plain)
      or (event is :key(_, mods) and mods.has_alt)
  }

  // Esc and a quick key arrive as that key with Alt. That cancels the order line, and the key then
  // does its usual job. Off the line, it does nothing.
  has_escape = event is :key(_, mods) and mods.has_alt
  if has_escape {
    if state.order_line is none { return false }
    press(edit state, :escape)
  }

  match event {
    :key(:char('q'), :plain | :alt) if state.is_on_board() => quit(edit state)
    :key(key, :plain | :alt) => press_and_save(edit state, key)
    // This is how some terminals send Backspace.
    :key(:char('h'), :ctrl | :ctrl_alt) => press_and_save(edit state, :backspace)
    // term_ui doesn't know its own keys when they come with Esc.
    :key(:char('c'), :ctrl_alt) => ui.quit()
    :key(:char('l'), :ctrl_alt) => ui.repaint()
    :key(:char('z'), :ctrl_alt) => ui.hand_over()
    :paste(text) => if edit state.order_line is some(line) { line.paste(text) }
    else => return has_escape
  }

  true
}

// This takes `handle`'s place while there's no room for the board.
pub fn handle_only_q(edit state: App, event: Event) -> Bool {
  if event is not :key(:char('q'), :plain) { return false }
  quit(edit state)
  true
}

fn quit(edit state: App) {
  state.has_quit = true
  ui.quit()
}

fn press_and_save(edit state: App, key: Key) {
  press(edit state, key)
  Autosave.offer(state)
}

pub fn press(edit state: App, key: Key) {
  // Typing changes nothing in the park, unless it's Enter and takes just the order on the line.
  claim if old state.order_line is some(line) and old state.motion is none {
    state.has_park_of(old state)
      or (key is :enter
        and state.has_changed_order(old state)
        and line.says(state.game().puzzle.order))
  }

  // Esc leaves no line for a later Enter to take, and the rules are never in its way.
  claim if key is :escape and not old state.is_showing_rules { state.order_line is none }
  claim not state.is_showing_rules or state.order_line is none

  // No turn is left in motion once the line has opened.
  claim if state.order_line is not none { state.motion is none }

  state.notice.clear()
  state.finish_motion()
  if state.is_on_board() {
    press_on_board(edit state, key)
  } else if state.is_showing_rules {
    state.is_showing_rules = false
  } else {
    press_on_order_line(edit state, key)
  }
}

fn press_on_board(edit state: App, key: Key) {
  match key {
    :up | :char('k') => state.move_cursor(:top)
    :down | :char('j') => state.move_cursor(:bottom)
    :left | :char('h') => state.move_cursor(:left)
    :right | :char('l') => state.move_cursor(:right)
    :char('r') => state.rotate_cursor()
    :char(' ') => state.toggle_divider()
    :char('c') => state.clear_dividers()
    :char('u') => state.undo()
    :char('t') => state.give_tip()
    :enter | :char('.') => state.take_turn()
    :backspace | :char(',') => state.rewind()
    :char('n') => state.change_ride(1)
    :char('p') => state.change_ride(-1)
    :char('o') => state.take_new_order()
    :char('O') => state.take_house_order()
    :char('e') => state.order_line = OrderLine.new()
    :char('?') => state.is_showing_rules = true
    :char(other) => if other.to_digit(10) is some(turn) { state.go_to(turn) }
    else => {}
  }
}

fn press_on_order_line(edit state: App, key: Key) {
  edit line = state.order_line else return
  match key {
    :char(',') | :tab => line.add(' ')
    :char(typed) => line.add(typed)
    :backspace => line.rub_out()
    :enter => state.take_typed_order()
    :escape => state.order_line = none
    else => {}
  }
}
