// The state of the interface, and what the player can do to it. It knows nothing about the screen.
import ./game { Game }
import ./grid { Edge, Side }
import ./motion { Motion }
import ./rides

// A ride, and the player's work on it.
pub data Attempt { name: Text, advice: Text, game: Game, was_won: Bool = false }

pub type App {
  pub readonly attempts: List<Attempt>,
  pub readonly current: Size = 0,
  // This is fixed to the tank, so it stays on its edge through a turn.
  pub readonly cursor: Edge = Edge { x: 6, y: 7 },
  // The turn that's being watched. The game stays at the stop before it until it's over.
  pub readonly motion: Motion? = none,
  // What the last key couldn't do.
  pub notice: Text = "",
  pub is_showing_rules: Bool = false,
}

pub fn App.new() -> App {
  App {
    attempts: rides.all().map(ride => {
      Attempt { name: ride.name, advice: ride.advice, game: Game.new(ride.puzzle) }
    }),
  }
}

pub fn App.attempt(self) -> read Attempt { @attempts[@current] }

pub fn App.game(self) -> read Game { @attempts[@current].game }

// Goes this many rides along, wrapping around at either end.
pub fn App.change_ride(edit self, by: Int) { @current = (@current + by).floor_mod(@attempts.size) }

// Moves the cursor one square toward this side of the screen, unless that would leave the tank.
pub fn App.move_cursor(edit self, screen_side: Side) {
  side = @game().tank().tilt().facing(screen_side)
  moved = Edge { x: @cursor.x + 2 * side.across, y: @cursor.y + 2 * side.down }
  if moved.is_inside() { @cursor = moved }
}

// Swaps between a square's bottom and its right, or uses its top or left beside the outer wall.
pub fn App.rotate_cursor(edit self) {
  shift = if @cursor.is_flat() { 1 } else { -1 }
  rotated = Edge { x: @cursor.x + shift, y: @cursor.y - shift }
  @cursor = if rotated.is_inside() { rotated } else { Edge { x: @cursor.x - 1, y: @cursor.y - 1 } }
}

pub fn App.toggle_divider(edit self) {
  @attempts[@current].game.toggle_divider(@cursor) catch refusal { @notice = refusal.message }
}

pub fn App.clear_dividers(edit self) { @attempts[@current].game.clear_dividers() }

pub fn App.go_to(edit self, turn: Size) {
  edit attempt = @attempts[@current]
  if turn > attempt.game.last_turn() {
    @notice = "This ride ends after turn {attempt.game.last_turn()}."
    return
  }

  attempt.game.go_to(turn)
  if attempt.game.is_won() { attempt.was_won = true }
}

pub fn App.take_turn(edit self) {
  turn = @game().puzzle.course.turns.get(@game().turn) else return
  @motion = Motion.new(@game().tank(), turn)
}

pub fn App.next_frame(edit self) {
  edit watched = @motion else return
  watched.next_frame()
  if watched.is_over() { @finish_motion() }
}

// Skips to the end of the turn that's being watched. Call this before any other action.
pub fn App.finish_motion(edit self) {
  if @motion.take() is not none { @go_to(@game().turn + 1) }
}

pub fn App.rewind(edit self) {
  if @game().turn > 0 { @go_to(@game().turn - 1) }
}
