// A ride, and the player's work on it: the game, its undo steps and what it has earned.
import ./game { Game, Snapshot }
import ./rides { Ride }
import ./save { SavedAttempt }
import ./stack { Stack }

pub data Attempt {
  ride: Ride,
  game: Game,
  has_star: Bool = false,
  filled_specials: Set<List<Size>> = Set(),
  // The game as it was just before each step. It isn't a List, since term_ui copies the state for
  // every key and frame.
  history: Stack<Snapshot> = Stack.new(),
}

// Changes the game. If that changes the dividers or the order, it's a step that can be undone.
pub fn Attempt.change_to(edit self, take next: Game) {
  if next.dividers != @game.dividers or next.puzzle.order != @game.puzzle.order {
    @history.push(@game.snapshot())
  }

  @game = next
}

pub fn Attempt.has_house_order(self) -> Bool { @game.puzzle.order == @ride.puzzle.order }

// The ride is over, and the player's dividers have served its house order.
pub spec fn Attempt.deserves_star(self) -> Bool {
  @game.turn == @game.puzzle.course.turns.size
    and @game.puzzle.course.served(@game.dividers) == @ride.puzzle.order
    and @game.puzzle.order == @ride.puzzle.order
}

// The ride is over, and the player's dividers have served this order, which is the present one and
// isn't the house order.
pub spec fn Attempt.has_filled_special(self, order: List<Size>) -> Bool {
  @game.turn == @game.puzzle.course.turns.size
    and @game.puzzle.course.served(@game.dividers) == order
    and @game.puzzle.order == order
    and order != @ride.puzzle.order
}

// If the dividers or the order have changed, the earlier game has been added to the history. If
// not, the history is as it was.
pub spec fn Attempt.remembers(self, earlier: Attempt) -> Bool {
  if @game.dividers == earlier.game.dividers and @game.puzzle.order == earlier.game.puzzle.order {
    identical(@history, earlier.history)
  } else {
    identical(@history.items(), earlier.history.items() + [earlier.game.snapshot()])
  }
}

// The two have the same star, filled specials, game and undo steps.
pub spec fn Attempt.is_kept_in(self, saved: SavedAttempt) -> Bool {
  @has_star == saved.was_won
    and @filled_specials == saved.filled_specials
    and @game.puzzle.order == saved.present.order
    and @game.dividers == saved.present.dividers
    and @game.turn == saved.present.turn
    and @game.furthest_turn == saved.present.furthest_turn
    and @history.items().size == saved.history.size
    and every at, step in @history.items() { step.is_at(saved.history[at]) }
}

pub fn Attempt.to_saved(self) -> SavedAttempt {
  claim @is_kept_in(result)

  SavedAttempt {
    was_won: @has_star,
    filled_specials: @filled_specials,
    history: @history.to_list().map(step => step.position()),
    present: @game.snapshot().position(),
  }
}
