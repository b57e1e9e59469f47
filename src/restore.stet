// Builds the park again from a save. Anyone can write a save, so all that it holds is checked here,
// against the rides and their rules.
import ./app { App }
import ./attempt { Attempt }
import ./game { Snapshot }
import ./puzzle { Puzzle }
import ./rides { Ride }
import ./save { Position, Save, SavedAttempt }
import ./specials
import ./stack { Stack }

// Returns none if the save holds anything that the rules forbid.
pub fn park_from(saved: Save, seed: u64) -> App? {
  claim if result is some(opened) { opened.is_kept_in(saved) }

  all_rides = rides.all()
  if saved.attempts.size != all_rides.size or saved.current >= all_rides.size { return none }
  if not saved.cursor.is_inside() { return none }
  var attempts = List<Attempt>()
  for at, ride in all_rides { attempts.push(try attempt_from(saved.attempts[at], ride)) }

  App.resumed(attempts, saved.current, saved.cursor, seed)
}

// Returns none if it holds anything that this ride's rules forbid.
fn attempt_from(saved: SavedAttempt, take ride: Ride) -> Attempt? {
  claim if result is some(opened) { opened.is_kept_in(saved) }

  dealt = specials.for_ride(ride)
  if not saved.filled_specials.all(order => dealt.any(special => special.order == order)) {
    return none
  }

  // Making a puzzle rides its layout, so each is made once, and only if it's needed.
  needed = Set.of(saved.history.map(position => position.order) + [saved.present.order])
  var puzzles = List<Frozen<Puzzle>>()
  for order in needed {
    puzzles.push(Frozen.of(try specials.puzzle_for(ride, order)))
  }

  var history = Stack.new<Snapshot>()
  for done, position in saved.history {
    // So far, it has one step for each saved position.
    invariant history.items().size == done
    invariant every at, step in history.items() { step.is_at(saved.history[at]) }

    history.push(try snapshot_from(position, puzzles))
  }

  game = (try snapshot_from(saved.present, puzzles)).restored()

  // This comes last, since it's only quick once each step is known to have few dividers.
  if not has_possible_steps(saved, ride.puzzle.order) { return none }
  Attempt { ride, game, has_star: saved.was_won, filled_specials: saved.filled_specials, history }
}

// Returns none if none of these puzzles has the position's order, or if its rules forbid the rest.
fn snapshot_from(position: Position, puzzles: [Frozen<Puzzle>]) -> Snapshot? {
  claim if result is some(found) { found.is_at(position) }

  Position { order, dividers, turn, furthest_turn } = position
  puzzle = try puzzles.first_where(puzzle => puzzle.order == order)
  if not turn <= furthest_turn <= puzzle.course.turns.size { return none }
  if dividers.size > puzzle.allowance() { return none }
  for at, edge in dividers {
    if not puzzle.course.is_slot(edge) or dividers[..at].has(edge) { return none }
  }

  Snapshot.new(puzzle, dividers, turn, furthest_turn)
}

// Returns whether these positions start as a ride does, and each is one step from the last.
fn has_possible_steps(saved: SavedAttempt, house_order: [Size]) -> Bool {
  first = saved.history.first() else saved.present
  if first.order != house_order or not first.dividers.is_empty() { return false }
  for at, position in saved.history {
    if not is_one_step(position, saved.history.get(at + 1) else saved.present) { return false }
  }

  true
}

fn is_one_step(last: Position, next: Position) -> Bool {
  if next.dividers.is_empty() {
    return next.order != last.order or not last.dividers.is_empty()
  }

  is_placing = next.dividers[..next.dividers.size - 1] == last.dividers
  is_picking_up =
    last.dividers.any(edge => next.dividers == last.dividers.filter(other => other != edge))
  next.order == last.order and (is_placing or is_picking_up)
}
