// A ride as the park built it: a tank with its cups and lemonade, and the turns that it will take.
import ./flow { square_capacity }
import ./grid { Edge, Square, Tilt, Turn, is_connected }
import ./tank { Tank, Unit }

pub data Cup { label: Char, squares: List<Square> }

pub type Course {
  pub readonly walls: Set<Edge>,
  pub readonly filled: List<Square>,
  // These are in the order of their labels.
  pub readonly cups: List<Cup>,
  pub readonly turns: List<Turn>,
}
  claim every square in @filled { square.is_inside() }
  claim are_apart(@cups)

// The cups are inside the tank, and no square is listed twice, in one cup or in two.
spec fn are_apart(cups: [Cup]) -> Bool {
  every at, cup in cups {
    grid.has_no_repeats(cup.squares) and every square in cup.squares {
      square.is_inside() and every earlier in 0..at { not cups[earlier].squares.has(square) }
    }
  }
}

// Reads a drawing of the upright tank, in which every other character is a square:
//
//     - or |    a wall
//     ~         a square that starts full
//     A to C    a square of that cup, or in lower case, one that also starts full
//     *         a divider, which isn't part of the course (see `dividers_in`)
pub fn Course.new(drawing: Str, take turns: List<Turn>) -> Course {
  claim result.turns == old turns

  var filled = List<Square>(), cups = List<Cup>()
  for square in grid.inside_squares() {
    if mark_on(drawing, square) is '~' | 'a'..='c' { filled.push(square) }
  }

  for done, label in "ABC".bytes {
    invariant every cup in cups {
      every square in cup.squares { mark_on(drawing, square).upper_ascii() < 'A' + done }
    }

    squares =
      grid.inside_squares().filter(square => mark_on(drawing, square).upper_ascii() == label)
    if not squares.is_empty() { cups.push(Cup { label: Char(label), squares }) }
  }

  Course { walls: Set.of(edges_marked(drawing, "-|")), filled, cups, turns }
}

pub fn dividers_in(drawing: Str) -> List<Edge> { edges_marked(drawing, "*") }

fn mark_on(drawing: Str, square: Square) -> u8 {
  drawing.lines()[2 * square.row - 1].get(2 * square.column - 1) else ' '
}

fn edges_marked(drawing: Str, marks: Str) -> List<Edge> {
  var edges = List<Edge>()
  for row, line in drawing.lines() {
    for column, mark in line.bytes {
      if marks.bytes.has(mark) { edges.push(Edge { x: column + 1, y: row + 1 }) }
    }
  }

  edges
}

// Returns whether a divider may stand here.
pub fn Course.is_slot(self, edge: Edge) -> Bool { edge.is_inside() and not @walls.has(edge) }

pub fn Course.slots(self) -> List<Edge> {
  edges = grid.inside_squares().flat_map(square => [square.edge(:right), square.edge(:bottom)])
  edges.filter(edge => @is_slot(edge))
}

// Returns the tank as it stands in the station, and then as it settles after each turn.
pub fn Course.ride(self, dividers: [Edge]) -> List<Tank> {
  claim result.size == @turns.size + 1
  claim every stop in result { @is_loaded_in(stop, dividers) }
  claim every turn, stop in result { stop.is_settled() and stop.turns_taken == turn }

  // It starts upright, and each stop is the one before it, turned the course's way and settled.
  claim result[0].tilt() == Tilt {}
  claim every at, turn in @turns { identical(result[at + 1], result[at].after(turn)) }
  claim every at, turn in @turns { result[at + 1].tilt() == result[at].tilt().after(turn) }

  // Between one stop and the next, no unit crosses a wall or a divider, or comes back from a spill.
  claim every at in 0..@turns.size { result[at + 1].follows(result[at]) }
  claim every stop in result { @is_poured_into(stop) }

  // The leaks of the turns so far add up to the amount spilled.
  claim every turn, stop in result {
    result[..turn + 1].sum(each => each.amount_leaked()) == stop.amount_spilled()
  }

  var walls = copy @walls
  walls.extend(dividers)
  var station = Tank.new(walls, @filled)
  station.settle()
  var stops: List<Tank> = [station]
  for done, turn in @turns {
    invariant stops.size == done + 1 and stops[0].tilt() == Tilt {}
    invariant every stop in stops { @is_loaded_in(stop, dividers) }
    invariant every stop in stops { @is_poured_into(stop) }
    invariant every at, stop in stops { stop.is_settled() and stop.turns_taken == at }
    invariant every at in 0..done { identical(stops[at + 1], stops[at].after(@turns[at])) }
    invariant every at in 0..done {
      stops[at + 1].follows(stops[at])
        and stops[at + 1].tilt() == stops[at].tilt().after(@turns[at])
    }

    invariant every at, stop in stops {
      stops[..at + 1].sum(each => each.amount_leaked()) == stop.amount_spilled()
    }

    stops.push(stops[done].after(turn))
  }

  stops
}

// The tank has all of this course's lemonade, held or spilled, and all of its walls and dividers.
pub spec fn Course.is_loaded_in(self, riding: Tank, dividers: [Edge]) -> Bool {
  riding.starting_amount == @filled.size * square_capacity and every edge: Edge {
    riding.walls.has(edge) == (@walls.has(edge) or dividers.has(edge))
  }
}

// No unit is on the far side of a wall or a divider from the square that it was poured into.
pub spec fn Course.is_poured_into(self, riding: Tank) -> Bool {
  riding.units.size == @filled.size * square_capacity and every at, unit in riding.units {
    is_connected(riding.walls, @filled[at / square_capacity], unit.square)
  }
}

pub fn Course.amounts_in_cups(self, riding: Tank) -> List<Size> {
  // Each cup has just what's in its own squares.
  claim result.size == @cups.size and every at, cup in @cups {
    result[at] == cup.squares.sum(square => riding.units.count(unit => unit.square == square))
  }

  // No unit is counted twice, or after it has spilled.
  claim result.sum() + units_outside_cups(riding.units, @cups) == riding.amount_held()

  proof cups_share_out(riding.units, @cups)
  @cups.map(cup => riding.amount_in(cup.squares))
}

// How many units are in the tank but in no cup.
pub spec fn units_outside_cups(units: [Unit], cups: [Cup]) -> Int {
  units.count(unit => unit.square.is_inside() and not cups.any(cup => cup.squares.has(unit.square)))
}

proof fn cups_share_out(units: [Unit], cups: [Cup]) {
  require are_apart(cups)
  claim cups.sum(cup => units.count(unit => cup.squares.has(unit.square)))
      + units_outside_cups(units, cups)
    == units.count(unit => unit.square.is_inside())

  if cups.size > 0 { cups_share_out(units, cups[..cups.size - 1]) }
}

// Returns how much is in each cup at the end of a ride with these dividers.
pub fn Course.served(self, dividers: [Edge]) -> List<Size> {
  @amounts_in_cups(@ride(dividers)[@turns.size])
}
