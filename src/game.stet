// A puzzle in play: the player's dividers, and how far along the ride they are.
//
// That's held in three forms, each of which leaves out what can be worked out again:
// - A `Game` is what's being played. It has the tank at every stop, so that any turn can be shown.
// - A `Snapshot` is an undo step. It drops the stops, which take far more memory than the rest.
// - A `save.Position` is what's in the file. It also drops the puzzle, and keeps just its order.
//   It's plain data that may break the rules, so only restore.stet makes a Snapshot from one.
import ./course { units_outside_cups }
import ./flow { square_capacity }
import ./grid { Edge, Turn }
import ./puzzle { Puzzle }
import ./save { Position }
import ./tank { Tank }

pub table Refusal | message: Str {
  not_a_slot      | "There's already a wall there."
  out_of_dividers | "No dividers left. Pick one up first."
}

pub type Game {
  pub readonly puzzle: Puzzle,
  pub readonly dividers: List<Edge>,
  // The tank in the station, and after each turn.
  pub readonly stops: List<Tank>,
  // The stop that's being looked at, and the furthest that has been with these dividers.
  pub readonly turn: Size,
  pub readonly furthest_turn: Size,
}
  // Every stop belongs to the dividers that are in the tank now.
  claim identical(@stops, @puzzle.course.ride(@dividers))
  claim @turn <= @furthest_turn <= @puzzle.course.turns.size
  claim @dividers.size <= @puzzle.solution.size
  claim every edge in @dividers { @puzzle.course.is_slot(edge) }
  claim grid.has_no_repeats(@dividers)

pub fn Game.new(take puzzle: Puzzle) -> Game {
  dividers = List<Edge>()
  Game { stops: puzzle.course.ride(dividers), puzzle, dividers, turn: 0, furthest_turn: 0 }
}

// A game without its stops.
pub type Snapshot { puzzle: Frozen<Puzzle>, dividers: List<Edge>, turn: Size, furthest_turn: Size }
  claim @turn <= @furthest_turn <= @puzzle.course.turns.size
  claim @dividers.size <= @puzzle.solution.size
  claim every edge in @dividers { @puzzle.course.is_slot(edge) }
  claim grid.has_no_repeats(@dividers)

pub fn Snapshot.new(
  take puzzle: Frozen<Puzzle>,
  take dividers: List<Edge>,
  turn: Size,
  furthest_turn: Size,
) -> Snapshot {
  proved require turn <= furthest_turn <= puzzle.course.turns.size
  proved require dividers.size <= puzzle.solution.size
  proved require every edge in dividers { puzzle.course.is_slot(edge) }
  proved require grid.has_no_repeats(dividers)

  Snapshot { puzzle, dividers, turn, furthest_turn }
}

pub fn Game.snapshot(self) -> Snapshot {
  claim if result.restored() returns again { identical(again, self) }

  Snapshot {
    puzzle: Frozen.of(@puzzle),
    dividers: @dividers,
    turn: @turn,
    furthest_turn: @furthest_turn,
  }
}

pub fn Snapshot.restored(self) -> Game {
  Game {
    puzzle: @puzzle.value,
    dividers: @dividers,
    stops: @puzzle.course.ride(@dividers),
    turn: @turn,
    furthest_turn: @furthest_turn,
  }
}

pub spec fn Snapshot.is_at(self, position: Position) -> Bool {
  @puzzle.order == position.order
    and @dividers == position.dividers
    and @turn == position.turn
    and @furthest_turn == position.furthest_turn
}

pub fn Snapshot.position(self) -> Position {
  Position { order: @puzzle.order, dividers: @dividers, turn: @turn, furthest_turn: @furthest_turn }
}

pub fn Game.last_turn(self) -> Size { @puzzle.course.turns.size }

// Returns the tank as the player sees it now.
pub fn Game.tank(self) -> read Tank {
  // It accounts for all of the starting lemonade, and stands among the player's own dividers.
  claim result.amount_held() + result.amount_spilled()
    == @puzzle.course.filled.size * square_capacity
  claim every edge in @dividers { result.walls.has(edge) }

  // It has had this many turns, and none of its lemonade has got past a wall or a divider.
  claim result.turns_taken == @turn and result.is_settled()
  claim @puzzle.course.is_loaded_in(result, @dividers) and @puzzle.course.is_poured_into(result)

  @stops[@turn]
}

// What the log says about one stop.
pub data LogEntry {
  // The turn that led here, which is none in the station.
  way: Turn?,
  in_cups: List<Size>,
  in_rest_of_tank: Int,
  leaked: Size,
}

pub fn Game.log_entry(self, turn: Size) -> LogEntry {
  require turn <= @last_turn()
  claim if result.way is some(way) {
    turn > 0 and @stops[turn].tilt() == @stops[turn - 1].tilt().after(way)
  } else {
    turn == 0
  }

  claim result.in_cups == @puzzle.course.amounts_in_cups(@stops[turn])
  claim result.in_rest_of_tank == units_outside_cups(@stops[turn].units, @puzzle.course.cups)
  claim result.leaked == @stops[turn].amount_leaked()

  // With the leaks of the earlier turns, it adds up to the starting amount.
  claim result.in_cups.sum()
      + result.in_rest_of_tank
      + result.leaked
      + @stops[..turn].sum(stop => stop.amount_leaked())
    == @puzzle.course.filled.size * square_capacity

  stop = @stops[turn]
  in_cups = @puzzle.course.amounts_in_cups(stop)
  LogEntry {
    way: if turn == 0 { none } else { @puzzle.course.turns[turn - 1] },
    in_rest_of_tank: stop.amount_held() - in_cups.sum(),
    in_cups,
    leaked: stop.amount_leaked(),
  }
}

pub fn Game.spare_dividers(self) -> Size { @puzzle.allowance() - @dividers.size }

// Places a divider here, or picks up the one that's here. Either starts the ride again.
pub fn Game.toggle_divider(edit self, edge: Edge) {
  claim identical(@puzzle, old @puzzle)
  claim succeeds
    == ((old @dividers).has(edge)
      or (@puzzle.course.is_slot(edge) and old @dividers.size < @puzzle.solution.size))
  claim if fails { identical(self, old self) } else { @turn == 0 and @furthest_turn == 0 }
  claim if succeeds {
    every other: Edge {
      @dividers.has(other) == ((old @dividers).has(other) != (other == edge))
    }
  }

  if @dividers.has(edge) { return @rebuild(@dividers.filter(other => other != edge)) }
  if not @puzzle.course.is_slot(edge) { fail Refusal.not_a_slot }
  if @spare_dividers() == 0 { fail Refusal.out_of_dividers }
  @rebuild(@dividers + [edge])
}

pub fn Game.clear_dividers(edit self) {
  claim @dividers.is_empty() and @turn == 0 and @furthest_turn == 0
  claim identical(@puzzle, old @puzzle)

  @rebuild([])
}

fn Game.rebuild(edit self, take dividers: List<Edge>) {
  proved require grid.has_no_repeats(dividers)
  proved require dividers.size <= @puzzle.solution.size
  proved require every edge in dividers { @puzzle.course.is_slot(edge) }

  @stops = @puzzle.course.ride(dividers)
  @dividers = dividers
  @turn = 0
  @furthest_turn = 0
}

// Goes back or forward to the tank as it is after this many turns.
pub fn Game.go_to(edit self, turn: Size) {
  require turn <= @last_turn()
  claim @turn == turn and @furthest_turn == max(old @furthest_turn, turn)
  claim identical(@stops, old @stops) and @dividers == old @dividers
  claim identical(@puzzle, old @puzzle)

  @turn = turn
  @furthest_turn = max(@furthest_turn, turn)
}

pub fn Game.is_won(self) -> Bool {
  claim result
    == (@turn == @puzzle.course.turns.size and @puzzle.course.served(@dividers) == @puzzle.order)

  @turn == @last_turn() and @puzzle.course.amounts_in_cups(@stops[@turn]) == @puzzle.order
}

pub type Tip = ride | pick_up(Edge) | place(Edge)

// Returns the next thing to do. Unless the dividers already fill the order, it leads toward the
// order's own layout.
pub fn Game.tip(self) -> Tip {
  claim (result is :ride) == (@puzzle.course.served(@dividers) == @puzzle.order)
  claim if result is :pick_up(edge) {
    @spare_dividers() == 0 and @dividers.has(edge) and not @puzzle.solution.has(edge)
  }

  claim if result is :place(edge) {
    @spare_dividers() > 0 and @puzzle.solution.has(edge) and not @dividers.has(edge)
  }

  if @puzzle.course.amounts_in_cups(@stops[@last_turn()]) == @puzzle.order { return :ride }
  if @spare_dividers() == 0 {
    stray = @dividers.first_where(edge => not @puzzle.solution.has(edge))
      else panic("the order's own layout fills it, however it was placed")
    return :pick_up(stray)
  }

  missing = @puzzle.solution.first_where(edge => not @dividers.has(edge))
    else panic("the layout has more dividers than are placed")
  :place(missing)
}

// Every order can be filled: none of its layout's dividers is refused, and riding to the end wins.
// Nothing in the program calls this. It's here for its claim.
pub fn can_be_won(puzzle: Puzzle) -> Bool {
  claim succeeds and result

  var playing = Game.new(puzzle)
  for placed, edge in puzzle.solution {
    invariant identical(playing.puzzle, puzzle) and playing.dividers == puzzle.solution[..placed]

    playing.toggle_divider(edge)
  }

  playing.go_to(playing.last_turn())
  playing.is_won()
}

// From any layout, doing what the tips say is never refused, and wins within two tips for each
// divider. Nothing in the program calls this. It's here for its claim.
pub fn tips_win(start: Game) -> Bool {
  claim succeeds and result

  var playing = copy start
  for followed in 0..2 * start.puzzle.allowance() {
    invariant changes_between(playing.dividers, start.puzzle.solution)
      <= 2 * start.puzzle.allowance() - followed

    (:pick_up(edge) | :place(edge)) = playing.tip() else break
    spec before = playing.dividers
    playing.toggle_divider(edge)
    proof toggling_gets_closer(before, playing.dividers, start.puzzle.solution, edge)
  }

  playing.go_to(playing.last_turn())
  playing.tip() is :ride and playing.is_won()
}

// How many dividers have to be picked up or placed, to get from one layout to the other.
spec fn changes_between(from: [Edge], to: [Edge]) -> Int {
  from.count(edge => not to.has(edge)) + to.count(edge => not from.has(edge))
}

proof fn toggling_gets_closer(before: [Edge], after: [Edge], goal: [Edge], edge: Edge) {
  require before.has(edge) != goal.has(edge)
  require after
    == if before.has(edge) { before.filter(other => other != edge) } else { before + [edge] }
  claim changes_between(after, goal) < changes_between(before, goal)
}
