// The geometry of the tank's cross section: its squares, the edges between them, and its tilt.
//
// Positions are fixed to the tank, as it stands in the station. A turn changes only which way is
// down, so walls and lemonade never have to be moved to follow it.

// The tank is this many squares wide and tall.
pub const span = 6

// The tank is ringed by one more square on each side, which is where spilled lemonade lands.
const far = span + 1

pub type Coordinate = Int where 0 <= it <= far

pub data Square { column: Coordinate, row: Coordinate }

// The line between two squares, which a wall or a divider can stand on. It's named by its middle,
// measured in half squares, so it has the same name from both sides.
pub data Edge { x: Int, y: Int }

pub table Side | across: Int | down: Int {
  top          | 0           | -1
  right        | 1           | 0
  bottom       | 0           | 1
  left         | -1          | 0
}

pub type Turn = clockwise | counterclockwise

// How many quarter turns clockwise the tank is from upright.
pub data Tilt { quarters: Quarters = 0 }

type Quarters = Int where 0 <= it <= 3

pub fn Square.is_inside(self) -> Bool { 1 <= @column <= span and 1 <= @row <= span }

pub fn Square.beside(self, side: Side) -> Square {
  require @is_inside()

  Square { column: @column + side.across, row: @row + side.down }
}

pub fn Square.edge(self, side: Side) -> Edge {
  Edge { x: 2 * @column + side.across, y: 2 * @row + side.down }
}

pub spec fn has_no_repeats<T: Exact>(items: [T]) -> Bool {
  every later in 0..items.size {
    every earlier in 0..later { items[earlier] != items[later] }
  }
}

// Returns the tank's squares, a row at a time from the top left.
pub fn inside_squares() -> List<Square> {
  claim has_no_repeats(result) and every square in result { square.is_inside() }

  List.filled_by(span * span, at => Square { column: 1 + at % span, row: 1 + at / span })
}

// Returns whether this edge is between two of the tank's squares, and so not in its outer wall.
pub fn Edge.is_inside(self) -> Bool {
  2 <= @x <= 2 * span and 2 <= @y <= 2 * span and (@x + @y) % 2 == 1
}

pub fn Edge.is_flat(self) -> Bool { @x % 2 == 0 }

pub fn Tilt.after(self, turn: Turn) -> Tilt {
  // Turning clockwise brings what was on the right to the bottom.
  claim result.facing(:bottom) == @facing(if turn is :clockwise { :right } else { :left })

  Tilt { quarters: (@quarters + if turn is :clockwise { 1 } else { 3 }) % 4 }
}

// Returns the side of the tank that faces this side of the screen.
pub fn Tilt.facing(self, screen_side: Side) -> Side {
  Side.all[(Int(screen_side) + 4 - @quarters) % 4]
}

// Returns where a square of the tank is on the screen.
pub fn Tilt.on_screen(self, square: Square) -> Square {
  match @quarters {
    0 => square
    1 => Square { column: far - square.row, row: square.column }
    2 => Square { column: far - square.column, row: far - square.row }
    else => Square { column: square.row, row: far - square.column }
  }
}

pub fn Tilt.edge_on_screen(self, edge: Edge) -> Edge {
  var place = edge
  for _ in 0..@quarters { place = Edge { x: 2 * far - place.y, y: place.x } }
  place
}

// Lemonade is drawn going the way that it goes: what faces the bottom of the screen is below.
pub proof fn sides_match_the_screen(tilt: Tilt, square: Square, side: Side) {
  require square.is_inside()
  claim tilt.on_screen(square.beside(tilt.facing(side))) == tilt.on_screen(square).beside(side)
}

// Two squares touch, and no wall stands between them.
pub spec fn is_open_step(walls: Set<Edge>, from: Square, to: Square) -> Bool {
  (from.column - to.column).abs() + (from.row - to.row).abs() == 1
    and not walls.has(Edge { x: from.column + to.column, y: from.row + to.row })
}

// There's a wall on every edge between this region and the other squares.
pub spec fn is_walled_in(walls: Set<Edge>, region: [Square]) -> Bool {
  every from in region {
    every to: Square {
      if is_open_step(walls, from, to) { region.has(to) }
    }
  }
}

// There's a way from one square to the other that crosses no wall: whatever walls in the first
// walls in the second too.
pub spec fn is_connected(walls: Set<Edge>, from: Square, to: Square) -> Bool {
  every region: List<Square> {
    if region.has(from) and is_walled_in(walls, region) { region.has(to) }
  }
}

// Returns the square on this side, or none if a wall is in the way.
pub fn step(walls: Set<Edge>, from: Square, side: Side) -> Square? {
  require from.is_inside()
  claim if result is some(to) { is_open_step(walls, from, to) }
  claim (result is none) == not is_open_step(walls, from, from.beside(side))

  if walls.has(from.edge(side)) { none } else { from.beside(side) }
}
