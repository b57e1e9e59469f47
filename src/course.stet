// A ride as the park built it: a tank with its cups and lemonade, and the turns that it will take.
import ./flow { square_capacity }
import ./grid { Edge, Square, Turn }
import ./tank { Tank }

pub data Cup { label: Char, squares: List<Square> }

pub data Course {
  walls: Set<Edge>,
  filled: List<Square>,
  // These are in the order of their labels.
  cups: List<Cup>,
  turns: List<Turn>,
}

// Reads a drawing of the upright tank, in which every other character is a square:
//
//     - or |    a wall
//     ~         a square that starts full
//     A to C    a square of that cup, or in lower case, one that also starts full
//     *         a divider, which isn't part of the course (see `dividers_in`)
pub fn Course.new(drawing: Str, take turns: List<Turn>) -> Course {
  var filled = List<Square>(), cups = List<Cup>()
  for square in grid.inside_squares() {
    if mark_on(drawing, square) is '~' | 'a'..='c' { filled.push(square) }
  }

  for label in "ABC".bytes {
    squares =
      grid.inside_squares().filter(square => mark_on(drawing, square).upper_ascii() == label)
    if not squares.is_empty() { cups.push(Cup { label: Char(label), squares }) }
  }

  Course { walls: Set.of(edges_marked(drawing, "-|")), filled, cups, turns }
}

pub fn dividers_in(drawing: Str) -> List<Edge> { edges_marked(drawing, "*") }

fn mark_on(drawing: Str, square: Square) -> u8 {
  drawing.lines()[2 * square.row - 1].get(2 * square.column - 1) else ' '
}

fn edges_marked(drawing: Str, marks: Str) -> List<Edge> {
  var edges = List<Edge>()
  for row, line in drawing.lines() {
    for column, mark in line.bytes {
      if marks.bytes.has(mark) { edges.push(Edge { x: column + 1, y: row + 1 }) }
    }
  }

  edges
}

// Returns whether a divider may stand here.
pub fn Course.is_slot(self, edge: Edge) -> Bool { edge.is_inside() and not @walls.has(edge) }

pub fn Course.slots(self) -> List<Edge> {
  edges = grid.inside_squares().flat_map(square => [square.edge(:right), square.edge(:bottom)])
  edges.filter(edge => @is_slot(edge))
}

// Returns the tank as it stands in the station, and then as it settles after each turn.
pub fn Course.ride(self, dividers: [Edge]) -> List<Tank> {
  claim result.size == @turns.size + 1
  claim every stop in result { @is_loaded_in(stop, dividers) }

  var walls = copy @walls
  walls.extend(dividers)
  var riding = Tank.new(walls, @filled)
  riding.settle()
  var stops: List<Tank> = [riding]
  for turn in @turns {
    riding.turn(turn)
    riding.settle()
    stops.push(riding)
  }

  stops
}

// The tank has all of this course's lemonade, held or spilled, and all of its walls and dividers.
pub spec fn Course.is_loaded_in(self, riding: Tank, dividers: [Edge]) -> Bool {
  riding.starting_amount == @filled.size * square_capacity and every edge: Edge {
    riding.walls.has(edge) == (@walls.has(edge) or dividers.has(edge))
  }
}

pub fn Course.amounts_in_cups(self, riding: Tank) -> List<Size> {
  @cups.map(cup => riding.amount_in(cup.squares))
}

// Returns how much is in each cup at the end of a ride with these dividers.
pub fn Course.served(self, dividers: [Edge]) -> List<Size> {
  @amounts_in_cups(@ride(dividers)[@turns.size])
}
