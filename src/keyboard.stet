// What each key does.
import extra/term_ui as ui
import extra/tui { Event, Key, Mods }
import ./app { App }
import ./autosave { Autosave }
import ./order_line { OrderLine }

// Takes the keys, but leaves the likes of Ctrl-C and Ctrl-Z to term_ui.
pub fn on_key(handle: fn(Key)) {
  ui.intercept_keys(event => {
    match event {
      :key(key, :plain) => handle(key)
      :key(:char('h'), :ctrl) => handle(:backspace)  // This is how some terminals send it.
      else => return false
    }

    true
  })
}

pub fn answer(edit state: App, key: Key) {
  if key is :char('q') and not state.is_showing_rules and state.order_line is none {
    ui.quit()
  } else {
    press(edit state, key)
    Autosave.offer(state)
  }
}

pub fn press(edit state: App, key: Key) {
  // Typing changes nothing in the park, unless it's Enter and takes just the order on the line.
  claim if old state.order_line is some(line) and old state.motion is none {
    state.has_park_of(old state)
      or (key is :enter
        and state.has_changed_order(old state)
        and line.says(state.game().puzzle.order))
  }

  // Esc leaves no line for a later Enter to take, and the rules are never in its way.
  claim if key is :escape and not old state.is_showing_rules { state.order_line is none }
  claim not state.is_showing_rules or state.order_line is none

  // No turn is left in motion once the line has opened.
  claim if state.order_line is not none { state.motion is none }

  state.notice.clear()
  state.finish_motion()
  if state.is_showing_rules {
    state.is_showing_rules = false
    return
  }

  if state.order_line is not none { return press_on_order_line(edit state, key) }

  match key {
    :up | :char('k') => state.move_cursor(:top)
    :down | :char('j') => state.move_cursor(:bottom)
    :left | :char('h') => state.move_cursor(:left)
    :right | :char('l') => state.move_cursor(:right)
    :char('r') => state.rotate_cursor()
    :char(' ') => state.toggle_divider()
    :char('c') => state.clear_dividers()
    :char('u') => state.undo()
    :char('t') => state.give_tip()
    :enter | :char('.') => state.take_turn()
    :backspace | :char(',') => state.rewind()
    :char('n') => state.change_ride(1)
    :char('p') => state.change_ride(-1)
    :char('o') => state.take_new_order()
    :char('O') => state.take_house_order()
    :char('e') => state.order_line = OrderLine.new()
    :char('?') => state.is_showing_rules = true
    :char(other) => if other.to_digit(10) is some(turn) { state.go_to(turn) }
    else => {}
  }
}

fn press_on_order_line(edit state: App, key: Key) {
  edit line = state.order_line else return
  match key {
    :char(',') | :tab => line.add(' ')
    :char(typed) => line.add(typed)
    :backspace => line.rub_out()
    :enter => state.take_typed_order()
    :escape => state.order_line = none
    else => {}
  }
}

// Takes what's meant for the line but doesn't arrive as a plain key, and returns whether it did.
pub fn offer_to_order_line(edit state: App, event: Event) -> Bool {
  claim state.has_park_of(old state) or (event is :key(_, mods) and mods.has_alt)

  edit line = state.order_line else return false
  match event {
    :paste(text) => line.paste(text)
    // This is how Esc and a quick key arrive.
    :key(key, mods) if mods.has_alt => {
      press(edit state, :escape)
      answer_without_alt(edit state, key, mods)
    }
    else => return false
  }

  true
}

// term_ui doesn't know its own keys when they come with Alt, so their jobs are done here too.
fn answer_without_alt(edit state: App, key: Key, mods: Mods) {
  match (key, mods) {
    (_, :alt) => answer(edit state, key)
    (:char('h'), :ctrl_alt) => answer(edit state, :backspace)
    (:char('l'), :ctrl_alt) => ui.repaint()
    (:char('z'), :ctrl_alt) => ui.hand_over()
    (:char('c'), :ctrl_alt) => {
      state.is_interrupted = true
      ui.quit()
    }
    else => {}
  }
}
