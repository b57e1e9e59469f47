import random
import ./grid { Side }
import ./model { Model, Spot }

fn at(column: grid.Coordinate, row: grid.Coordinate) -> Square { Square { column, row } }

fn outer_wall() -> Set<Edge> {
  Set.of(grid.inside_squares().flat_map(square => {
    Side.all.map(side => square.edge(side)).filter(edge => not edge.is_inside())
  }))
}

fn settled(inner_walls: [Edge], filled: [Square]) -> Tank {
  var walls = outer_wall()
  walls.extend(inner_walls)
  var tank = Tank.new(walls, filled)
  tank.settle()
  tank
}

fn amounts_in_row(tank: Tank, row: grid.Coordinate) -> List<Int> {
  List.filled_by(grid.span, column => tank.amount_in([at(column + 1, row)]))
}

test "lemonade falls and levels out, with the odd units on the left" {
  tank = settled([], [at(6, 1), at(6, 2)])
  expect amounts_in_row(tank, 6) == [2, 2, 1, 1, 1, 1]
}

test "it finds the same level on both sides of a wall that it can pass under" {
  wall = List.filled_by(5, row => at(2, row + 1).edge(:right))
  tank = settled(wall, [
    at(1, 1),
    at(1, 2),
    at(1, 3),
    at(1, 4),
    at(1, 5),
    at(2, 1),
    at(2, 2),
    at(2, 3),
    at(2, 4),
  ])
  expect amounts_in_row(tank, 6) == [4, 4, 4, 4, 4, 4]
  expect amounts_in_row(tank, 5) == [2, 2, 2, 2, 2, 2]
}

test "the two arms of a U share one level, though they don't touch" {
  // The arms are columns 1 and 3, which meet only in the bottom row.
  var walls: List<Edge> = [at(2, 6).edge(:top), at(3, 6).edge(:right)]
  for row in 1..=5 {
    for column in 1..=3 { walls.push(at(column, row).edge(:right)) }
  }

  arm = each(1, 3)
  tank = settled(walls, List.filled_by(6, row => at(arm, row + 1)))
  expect amounts_in_row(tank, 6) == [4, 4, 4, 0, 0, 0]
  expect amounts_in_row(tank, 5) == [4, 0, 4, 0, 0, 0]
  expect amounts_in_row(tank, 4) == [2, 0, 2, 0, 0, 0]
}

test "once one side is full to the brim, the rest goes to the other" {
  walls = [at(1, 6).edge(:right), at(2, 5).edge(:bottom), at(3, 5).edge(:bottom)]
  tank = settled(walls, [at(2, 1), at(2, 2), at(2, 3), at(2, 4)])
  expect amounts_in_row(tank, 6) == [4, 3, 3, 2, 2, 2]
}

test "what runs out of a gap is spilled on that turn, and stays out" {
  var walls = outer_wall()
  _ = walls.swap_remove(at(6, 1).edge(:right))
  var tank = Tank.new(walls, [at(1, 6), at(2, 6)])
  tank.settle()
  expect tank.amount_spilled() == 0

  for _ in 0..4 {
    tank.turn(:clockwise)
    tank.settle()
    expect tank.units.all(unit => unit.square == at(7, 1) and unit.state == :spilled(1))
  }
}

test "an empty tank and a full one ride unchanged" {
  filled = each([], grid.inside_squares())
  var tank = settled([at(3, 3).edge(:right), at(3, 3).edge(:bottom)], filled)
  for _ in 0..4 {
    tank.turn(:counterclockwise)
    tank.settle()
    expect filled.all(square => tank.amount_in([square]) == 4) and tank.amount_spilled() == 0
  }
}

// Tanks range from bare to mazes, from watertight to leaky, and from empty to full.
fn random_tank(edit rng: random.Rng) -> (Set<Edge>, List<Square>) {
  (wall_chance, gap_chance, fill_chance) =
    (0.6 * rng.float(), 0.3 * rng.float().powi(3), rng.float())
  var walls = Set<Edge>(), filled = List<Square>()
  for edge in outer_wall() {
    if not rng.chance(gap_chance) { walls.add(edge) }
  }

  for square in grid.inside_squares() {
    for edge in [square.edge(:right), square.edge(:bottom)] {
      if edge.is_inside() and rng.chance(wall_chance) { walls.add(edge) }
    }

    if rng.chance(fill_chance) { filled.push(square) }
  }

  (walls, filled)
}

// No unit could get lower by going through its pool to this square, nor even out the pool's arms.
fn expect_level_with(tank: Tank, start: Square) {
  amount = tank.amount_in([start])
  if amount == 4 { return }

  var pool: List<Square> = [start], done = 0
  while pool.get(done) is some(square) {
    done += 1
    depth = tank.tilt().on_screen(square).row - tank.tilt().on_screen(start).row
    expect depth > 0 or (depth == 0 and tank.amount_in([square]) <= amount + 1)
    for side in Side.all {
      next = grid.step(tank.walls, square, side) else continue
      if next.is_inside() and tank.amount_in([next]) > 0 { pool.push_unique(next) }
    }
  }
}

// Says what a settled tank looks like, without regard to how the lemonade got there.
fn expect_at_rest(tank: Tank) {
  tilt = tank.tilt()
  for square in grid.inside_squares() {
    amount = tank.amount_in([square])
    expect amount <= 4
    expect_level_with(tank, square)
    if amount > 0 and grid.step(tank.walls, square, tilt.facing(:bottom)) is some(below) {
      expect below.is_inside() and tank.amount_in([below]) == 4
    }

    for side in [Side.left, Side.right] {
      next = grid.step(tank.walls, square, tilt.facing(side)) else continue
      expect if next.is_inside() {
        (amount - tank.amount_in([next])).abs() <= 1
      } else {
        amount == 0
      }
    }
  }
}

test "in any tank, the lemonade soon comes to rest, level and supported" (seed: u64) {
  var rng = random.new(seed)
  (walls, filled) = random_tank(edit rng)
  var tank = Tank.new(walls, filled)
  for _ in 0..5 {
    for _ in 0..100 {
      if not tank.is_settled() { tank.tick() }
    }

    expect tank.is_settled()
    expect_at_rest(tank)
    tank.turn(if rng.chance(0.7) { :clockwise } else { :counterclockwise })
  }
}

fn spot_of(square: Square) -> Spot { (square.column, square.row) }

fn model_of(walls: Set<Edge>, filled: [Square]) -> Model {
  var pairs = Set<(Spot, Spot)>()
  for edge in walls {
    a = (edge.x / 2, edge.y / 2)
    b = ((edge.x + 1) / 2, (edge.y + 1) / 2)
    pairs.extend([(a, b), (b, a)])
  }

  Model { walls: pairs, moving: filled.flat_map(square => List.filled(4, spot_of(square))) }
}

test "every turn ends as it does in the plain model" (seed: u64) {
  var rng = random.new(seed)
  (walls, filled) = random_tank(edit rng)
  var tank = Tank.new(walls, filled), plain = model_of(walls, filled)
  for _ in 0..5 {
    tank.settle()
    plain.settle()
    expect tank.amount_spilled() == plain.spilled
    for square in grid.inside_squares() {
      expect tank.amount_in([square]) == plain.amount_at(spot_of(tank.tilt().on_screen(square)))
    }

    is_clockwise = rng.chance(0.7)
    tank.turn(if is_clockwise { :clockwise } else { :counterclockwise })
    for _ in 0..if is_clockwise { 1 } else { 3 } { plain.turn_clockwise() }
  }
}
