// The tank and its lemonade. Each unit is tracked by itself, from the station to wherever it ends.
import ./flow { Flow, is_route, square_capacity }
import ./grid { Edge, Square, Tilt, Turn, is_connected }

pub type State = moving | resting | spilled(turn: Int)

pub data Unit {
  square: Square,
  state: State,
  // The squares that it passed through in the last tick, ending with the one that it's in.
  trail: List<Square>,
}

pub type Tank {
  // The tank's own walls, and the dividers.
  pub readonly walls: Set<Edge>,
  pub readonly starting_amount: Size,
  pub readonly units: List<Unit>,
  pub readonly turns_taken: Int = 0,
  flow: Flow,
}
  // No lemonade appears or vanishes.
  claim @units.size == @starting_amount
  claim every unit in @units { (unit.state is :spilled(_)) == not unit.square.is_inside() }
  claim every unit in @units {
    if unit.state is :spilled(turn) { 0 <= turn <= @turns_taken }
  }
  claim @turns_taken >= 0
  // The units at rest are the ones that the pockets' deals put there.
  claim @flow.is_sound(@walls) and rest_as_dealt(@units, @flow)
  claim every method { @follows(old self) }

spec fn rest_as_dealt(units: [Unit], current: Flow) -> Bool {
  every square: Square {
    units.count(unit => unit.square == square and unit.state is :resting)
      == current.amount_in(square)
  }
}

// The walls are the same as in the earlier tank, and no unit has got to the far side of any. A unit
// that had spilled is where it was, and any other that has spilled did so on the latest turn.
pub spec fn Tank.follows(self, earlier: Tank) -> Bool {
  identical(@walls, earlier.walls)
    and @units.size == earlier.units.size
    and every at, unit in @units {
      was = earlier.units[at]
      is_connected(@walls, was.square, unit.square)
        and if was.state is :spilled(_) {
          unit.square == was.square and unit.state == was.state
        } else {
          unit.state is not :spilled(_) or unit.state == :spilled(@turns_taken)
        }
    }
}

proof fn route_connects(walls: Set<Edge>, route: [Square], from: Square, to: Square) {
  require is_route(walls, route, from, to)
  claim is_connected(walls, from, to)

  if route.size > 1 {
    route_connects(walls, route[..route.size - 1], from, route[route.size - 2])
  }
}

// Returns an upright tank in which these squares have just been filled.
pub fn Tank.new(take walls: Set<Edge>, filled: [Square]) -> Tank {
  require filled.all(square => square.is_inside())
  claim result.starting_amount == filled.size * square_capacity
  claim identical(result.walls, old walls)
  claim every at, unit in result.units { unit.square == filled[at / square_capacity] }
  claim result.turns_taken == 0 and result.tilt() == Tilt {}

  units = List.filled_by(filled.size * square_capacity, at => {
    square = filled[at / square_capacity]
    Unit { square, state: :moving, trail: [square] }
  })

  Tank { walls, starting_amount: units.size, units, flow: Flow.new(Tilt {}) }
}

pub fn Tank.tilt(self) -> Tilt { @flow.tilt }

pub fn Tank.amount_held(self) -> Size { @units.count(unit => unit.square.is_inside()) }

pub fn Tank.amount_spilled(self) -> Size {
  claim @amount_held() + result == @starting_amount

  @units.count(unit => unit.state is :spilled(_))
}

pub fn Tank.amount_in(self, squares: [Square]) -> Size {
  claim if grid.has_no_repeats(squares) {
    result == squares.sum(square => @units.count(unit => unit.square == square))
  }

  proof counts_by_square(@units, squares)
  @units.count(unit => squares.has(unit.square))
}

proof fn counts_by_square(units: [Unit], squares: [Square]) {
  claim if grid.has_no_repeats(squares) {
    units.count(unit => squares.has(unit.square))
      == squares.sum(square => units.count(unit => unit.square == square))
  }

  if squares.size > 0 { counts_by_square(units, squares[..squares.size - 1]) }
}

pub fn Tank.resting_in(self, square: Square) -> Size {
  @units.count(unit => unit.square == square and unit.state is :resting)
}

// Returns the lemonade at rest as layers, each of which is all the squares at one height of a pool.
// If a layer has fewer units than squares, those on its right are empty.
pub fn Tank.layers(self) -> List<List<Square>> { @flow.layers() }

// Returns how much has escaped since the latest turn began.
pub fn Tank.amount_leaked(self) -> Size {
  @units.count(unit => unit.state == :spilled(@turns_taken))
}

// Returns the same, by the square outside each gap.
pub fn Tank.leaks(self) -> Map<Square, Int> {
  claim every square: Square {
    (result.get(square) else 0)
      == @units.count(unit => unit.square == square and unit.state == :spilled(@turns_taken))
  }

  claim result.values().sum() == @amount_leaked()

  var amounts = Map<Square, Int>()
  for unit in @units {
    if unit.state == :spilled(@turns_taken) { amounts.increment(unit.square) }
  }

  amounts
}

pub fn Tank.is_settled(self) -> Bool { not @units.any(unit => unit.state is :moving) }

// Turns the tank a quarter, which sets all of its lemonade moving.
pub fn Tank.turn(edit self, turn: Turn) {
  claim @starting_amount == old @starting_amount and identical(@walls, old @walls)
  claim @tilt() == (old self).tilt().after(turn) and @turns_taken == old @turns_taken + 1
  claim every unit in @units { unit.state is not :resting }

  // Every deal starts again from the left, wherever an earlier turn's odd unit went.
  claim identical(@flow, Flow.new(@tilt()))

  // The turn itself takes no unit anywhere.
  claim every at in 0..@units.size { @units[at].square == (old @units)[at].square }

  @turns_taken += 1
  @flow = Flow.new(@flow.tilt.after(turn))
  for edit unit in @units {
    if unit.state is :resting { unit.state = :moving }
    unit.trail = [unit.square]
  }
}

// Gives each moving unit one move. The lowest go first, so that those above can land on them.
pub fn Tank.tick(edit self) {
  claim @starting_amount == old @starting_amount and identical(@walls, old @walls)
  claim @tilt() == (old self).tilt() and @turns_taken == old @turns_taken

  // Lemonade never crosses a wall or a divider.
  claim every at in 0..@units.size {
    is_route(@walls, @units[at].trail, (old @units)[at].square, @units[at].square)
  }

  var units = @units.map(unit => Unit { ..unit, trail: [unit.square] })
  order = @moving_order()
  for done, at in order {
    invariant @flow.is_sound(@walls) and rest_as_dealt(units, @flow)
    invariant every later in done..order.size {
      units[order[later]].state == @units[order[later]].state
    }

    unit = @units[at]
    if unit.state is not :moving { continue }
    units[at] = moved(unit, edit @flow, @walls, @turns_taken)
  }

  prove every at, unit in units { is_connected(@walls, @units[at].square, unit.square) } by {
    route_connects(@walls, unit.trail, @units[at].square, unit.square)
  }

  @units = units
}

pub fn Tank.settle(edit self) {
  claim @starting_amount == old @starting_amount and identical(@walls, old @walls)
  claim @tilt() == (old self).tilt() and @turns_taken == old @turns_taken
  claim @is_settled()

  while not @is_settled() { @tick() }
}

// Returns the tank as it settles after this turn.
pub fn Tank.after(self, turn: Turn) -> Tank {
  claim result.follows(self) and result.is_settled()
  claim result.tilt() == @tilt().after(turn) and result.turns_taken == @turns_taken + 1
  claim result.amount_spilled() == @amount_spilled() + result.amount_leaked()

  var next = copy self
  next.turn(turn)
  next.settle()
  next
}

pub spec fn Tank.height(self, square: Square) -> Int { -@tilt().on_screen(square).row }

// No square is overfull. Lemonade at rest has a wall or a full square under it, and no gap beside
// it.
pub proof fn rests_in_pockets(tank: Tank, square: Square, next: Square) {
  claim tank.resting_in(square) <= square_capacity
  claim if tank.resting_in(square) > 0 and grid.is_open_step(tank.walls, square, next) {
    (if tank.height(next) < tank.height(square) { tank.resting_in(next) == square_capacity })
      and (if tank.height(next) == tank.height(square) { next.is_inside() })
  }

  flow.amount_is_supported(tank.flow, tank.walls, square, next)
}

// There's a way from one square to the other through lemonade at rest, however it winds.
pub spec fn Tank.is_joined(self, from: Square, to: Square) -> Bool {
  every pool: List<Square> {
    if pool.has(from) and @is_whole_pool(pool) { pool.has(to) }
  }
}

spec fn Tank.is_whole_pool(self, pool: [Square]) -> Bool {
  every from in pool {
    every to: Square {
      if grid.is_open_step(@walls, from, to) and @resting_in(to) > 0 { pool.has(to) }
    }
  }
}

// No arm of a pool stands higher than a square of it that has room. At the same height it has no
// more, but for an odd unit on the left.
pub proof fn rests_level(tank: Tank, with_room: Square, wet: Square) {
  require with_room.is_inside(), tank.resting_in(with_room) < square_capacity
  require tank.is_joined(with_room, wet)
  claim tank.height(wet) <= tank.height(with_room)
  claim if tank.height(wet) == tank.height(with_room) {
    is_on_left = tank.tilt().on_screen(wet).column < tank.tilt().on_screen(with_room).column
    tank.resting_in(wet) <= tank.resting_in(with_room) + Int(is_on_left)
  }

  pool = tank.flow.pool_at(tank.walls, with_room)
  prove every from in pool {
    every to: Square {
      if grid.is_open_step(tank.walls, from, to) and tank.resting_in(to) > 0 { pool.has(to) }
    }
  } by {
    flow.pool_is_whole(tank.flow, tank.walls, with_room, from, to)
  }

  prove tank.is_whole_pool(pool) and pool.has(with_room)
  flow.pool_is_level(tank.flow, tank.walls, with_room, wet)
}

// Returns the positions in `units`, from the bottom of the screen up and from left to right.
fn Tank.moving_order(self) -> List<Int> {
  claim result.size == @units.size
  claim grid.has_no_repeats(result) and every at in result { 0 <= at < @units.size }

  List.filled_by(@units.size, at => at).sorted_by(at => {
    place = @flow.tilt.on_screen(@units[at].square)
    (-place.row, place.column)
  })
}

fn moved(unit: Unit, edit current: Flow, walls: Set<Edge>, turn: Int) -> Unit {
  claim is_route(walls, result.trail, unit.square, result.square)
  claim (result.state is :spilled(_)) == not result.square.is_inside()
  claim if result.state is :spilled(on_turn) { on_turn == turn }
  claim current.tilt == old current.tilt
  claim if (old current).is_sound(walls) {
    current.is_sound(walls)
      and current.has_gained(old current, result.square, Int(result.state is :resting))
  }

  move = current.next_move(walls, unit.square)
  square = move.route[move.route.size - 1]
  if not square.is_inside() {
    return Unit { square, state: :spilled(turn), trail: move.route }
  }

  Unit { square, state: if move.comes_to_rest { :resting } else { :moving }, trail: move.route }
}
