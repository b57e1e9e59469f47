// The player's park, and what they can do to it. An App has their attempt at each ride, and the
// state of the interface. It knows nothing about the screen.
import random
import ./attempt { Attempt }
import ./game { Game }
import ./grid { Edge, Side }
import ./motion { Motion }
import ./order_line { OrderLine }
import ./rides
import ./save { Save }
import ./specials

pub type App {
  pub readonly attempts: List<Attempt>,
  pub readonly current: Size = 0,
  // This is fixed to the tank, so it stays on its edge through a turn.
  pub readonly cursor: Edge = Edge { x: 6, y: 7 },
  // The turn that's being watched. The game stays at the stop before it until it's over.
  pub readonly motion: Motion? = none,
  // The answer to the last key, such as a tip or a refusal.
  pub notice: Text = "",
  pub is_showing_rules: Bool = false,
  // The order that's being typed, if the line is open.
  pub order_line: OrderLine? = none,
  // The player has left with q. Any other way out, such as Ctrl-C, is an interruption.
  pub has_quit: Bool = false,
  rng: random.Rng,
}
  claim @current < @attempts.size
  // No action takes a star away, or gives one for anything but filling the house order.
  claim every method {
    @attempts.size == old @attempts.size and every at, before in old @attempts {
      if before.has_star {
        @attempts[at].has_star
      } else {
        not @attempts[at].has_star or @attempts[at].deserves_star()
      }
    }
  }
  // No action takes back a filled special, or counts one for anything but filling it.
  claim every method {
    @attempts.size == old @attempts.size and every at, before in old @attempts {
      every order: List<Size> {
        if before.filled_specials.has(order) {
          @attempts[at].filled_specials.has(order)
        } else {
          not @attempts[at].filled_specials.has(order) or @attempts[at].has_filled_special(order)
        }
      }
    }
  }
  // No action changes the dividers or the order without leaving a step to undo, or loses a step.
  claim every method except [undo] {
    @attempts.size == old @attempts.size
      and every at, before in old @attempts { @attempts[at].remembers(before) }
  }

// The seed chooses the new orders.
pub fn App.new(seed: u64) -> App {
  claim every attempt in result.attempts {
    not attempt.has_star and attempt.filled_specials.is_empty()
  }

  attempts = rides.all().map(ride => Attempt { ride, game: Game.new(ride.puzzle) })
  App { attempts, rng: random.new(seed) }
}

// Returns a park as it was left. `restore` checks the parts first.
pub fn App.resumed(take attempts: List<Attempt>, current: Size, cursor: Edge, seed: u64) -> App {
  proved require current < attempts.size

  App { attempts, current, cursor, rng: random.new(seed) }
}

pub spec fn App.is_kept_in(self, saved: Save) -> Bool {
  @current == saved.current
    and @cursor == saved.cursor
    and @attempts.size == saved.attempts.size
    and every at, attempt in @attempts { attempt.is_kept_in(saved.attempts[at]) }
}

// This leaves out a turn that's being watched, so finish that first.
pub fn App.to_save(self) -> Save {
  claim @is_kept_in(result)

  Save {
    current: @current,
    cursor: @cursor,
    attempts: @attempts.map(attempt => attempt.to_saved()),
  }
}

pub fn App.attempt(self) -> read Attempt { @attempts[@current] }

pub fn App.game(self) -> read Game { @attempts[@current].game }

// The keys go to the board, since neither the rules nor the order line is open.
pub fn App.is_on_board(self) -> Bool { not @is_showing_rules and @order_line is none }

// Goes this many rides along, wrapping around at either end.
pub fn App.change_ride(edit self, by: Int) { @current = (@current + by).floor_mod(@attempts.size) }

pub fn App.take_new_order(edit self) {
  // It isn't the house order, so it can't earn the star.
  claim not @attempt().has_house_order()
  claim @game().puzzle.order != (old self).game().puzzle.order

  edit attempt = @attempts[@current]
  present = attempt.game.puzzle.order
  fresh = specials.deal(attempt.ride, present, attempt.filled_specials, edit @rng)
    else panic("every ride has at least two special orders")
  attempt.change_to(Game.new(fresh))
}

pub fn App.take_house_order(edit self) {
  edit attempt = @attempts[@current]
  if not attempt.has_house_order() { attempt.change_to(Game.new(attempt.ride.puzzle)) }
}

const no_such_order =
  "That order can't be filled on this ride, or doesn't need all of its dividers."

// The two have the same rides, with the same one showing, and the same cursor.
pub spec fn App.has_park_of(self, other: App) -> Bool {
  identical(@attempts, other.attempts) and @current == other.current and @cursor == other.cursor
}

// The ride that was showing has a different order, and is in the station with no dividers. The
// other rides and the cursor are as they were.
pub spec fn App.has_changed_order(self, earlier: App) -> Bool {
  @current == earlier.current
    and @cursor == earlier.cursor
    and @attempts.size == earlier.attempts.size
    and @game().puzzle.order != earlier.game().puzzle.order
    and @game().dividers.is_empty()
    and @game().furthest_turn == 0
    and every at, before in earlier.attempts { at == @current or identical(@attempts[at], before) }
}

// Takes this order, if it's the house order or one of the ride's specials.
pub fn App.take_order(edit self, order: [Size]) {
  claim @has_park_of(old self) or (@has_changed_order(old self) and @game().puzzle.order == order)
  claim if order == (old self).attempt().ride.puzzle.order { @game().puzzle.order == order }

  edit attempt = @attempts[@current]
  if order == attempt.game.puzzle.order { return }
  match specials.puzzle_for(attempt.ride, order) {
    some(chosen) => attempt.change_to(Game.new(chosen))
    none => @notice = no_such_order
  }
}

// Closes the order line, and takes what it says.
pub fn App.take_typed_order(edit self) {
  claim @order_line is none
  claim @has_park_of(old self)
    or (@has_changed_order(old self)
      and old @order_line is some(typed)
      and typed.says(@game().puzzle.order))

  line = @order_line.take() else return
  cups = @game().puzzle.course.cups.size
  if line.amount_count() == 0 { return }
  if line.amount_count() != cups {
    @notice = "This ride has {cups.with_noun("cup")}."
  } else if line.amounts() is some(order) {
    @take_order(order)
  } else {
    @notice = no_such_order
  }
}

// Moves the cursor one square toward this side of the screen, unless that would leave the tank.
pub fn App.move_cursor(edit self, screen_side: Side) {
  side = @game().tank().tilt().facing(screen_side)
  moved = Edge { x: @cursor.x + 2 * side.across, y: @cursor.y + 2 * side.down }
  if moved.is_inside() { @cursor = moved }
}

// Swaps between a square's bottom and its right, or uses its top or left beside the outer wall.
pub fn App.rotate_cursor(edit self) {
  shift = if @cursor.is_flat() { 1 } else { -1 }
  rotated = Edge { x: @cursor.x + shift, y: @cursor.y - shift }
  @cursor = if rotated.is_inside() { rotated } else { Edge { x: @cursor.x - 1, y: @cursor.y - 1 } }
}

pub fn App.toggle_divider(edit self) {
  var next = copy @game()
  next.toggle_divider(@cursor) catch refusal {
    @notice = refusal.message
    return
  }

  @attempts[@current].change_to(next)
}

pub fn App.give_tip(edit self) {
  match @game().tip() {
    :ride => @notice = "Tip: your dividers are right. Ride to the end."
    :pick_up(edge) => {
      @cursor = edge
      @notice = "Tip: pick up the divider at the cursor."
    }
    :place(edge) => {
      @cursor = edge
      @notice = "Tip: one way to fill this order has a divider at the cursor."
    }
  }
}

pub fn App.clear_dividers(edit self) {
  var next = copy @game()
  next.clear_dividers()
  @attempts[@current].change_to(next)
}

// Takes back this ride's latest step.
pub fn App.undo(edit self) {
  claim @cursor == old @cursor and @current == old @current
  claim every at, before in old @attempts {
    steps = before.history.items().size
    if at == @current and steps > 0 {
      identical(@attempts[at].game, before.history.items()[steps - 1].restored())
        and identical(@attempts[at].history.items()[..], before.history.items()[..steps - 1])
    } else {
      identical(@attempts[at], before)
    }
  }

  edit attempt = @attempts[@current]
  if attempt.history.pop() is some(earlier) {
    attempt.game = earlier.restored()
  } else {
    @notice = "Nothing to undo."
  }
}

pub fn App.go_to(edit self, turn: Size) {
  // Filling the house order always earns the star.
  claim if turn <= (old self).game().last_turn() {
    @game().turn == turn and if @attempt().deserves_star() { @attempt().has_star }
  }

  // Filling a special order always counts.
  claim if turn <= (old self).game().last_turn() {
    order = @game().puzzle.order
    if @attempt().has_filled_special(order) { @attempt().filled_specials.has(order) }
  }

  edit attempt = @attempts[@current]
  if turn > attempt.game.last_turn() {
    @notice = "This ride ends after turn {attempt.game.last_turn()}."
    return
  }

  attempt.game.go_to(turn)
  if not attempt.game.is_won() { return }
  if attempt.has_house_order() {
    attempt.has_star = true
  } else {
    attempt.filled_specials.add(attempt.game.puzzle.order)
  }
}

pub fn App.take_turn(edit self) {
  turn = @game().puzzle.course.turns.get(@game().turn) else return
  @motion = Motion.new(@game().tank(), turn)
}

pub fn App.next_frame(edit self) {
  edit watched = @motion else return
  watched.next_frame()
  if watched.is_over() { @finish_motion() }
}

// Skips to the end of the turn that's being watched. Call this before any other action.
pub fn App.finish_motion(edit self) {
  if @motion.take() is not none { @go_to(@game().turn + 1) }
}

pub fn App.rewind(edit self) {
  if @game().turn > 0 { @go_to(@game().turn - 1) }
}
