// Where a moving unit of lemonade goes next, while the tank is held at one tilt.
//
// A unit falls if there's room below it. Otherwise it has landed on a *surface*: the squares at its
// height that it can reach by running sideways, or by passing through lemonade that has filled the
// squares below. If that surface has ways down, the unit is dealt to one of them. If it has none,
// it's a pocket, and the unit is dealt to one of its squares and rests there.
part proofs/amounts, proofs/pockets

import ./deal { Deal }
import ./grid { Edge, Side, Square, Tilt, is_open_step }

// How many units fill a square.
pub const square_capacity = 4

pub type Flow {
  pub readonly tilt: Tilt,
  // A square is flooded once the whole of its surface is full. Only then does it bear any weight.
  flooded: Set<Square> = Set(),
  // These are keyed by the squares that they deal to.
  overflows: Deals = Map(),
  pockets: Deals = Map(),
}
  claim every ways_down, deal in @overflows { deal.shares.size == ways_down.size }
  claim every squares, deal in @pockets { deal.shares.size == squares.size }

type Deals = Map<List<Square>, Deal>

pub data Move {
  // Every square that the unit passes through, including the first and the last.
  route: List<Square>,
  comes_to_rest: Bool,
}

// The squares with room that a search has reached, from left to right, and how it got to each.
data Surface { squares: List<Square>, came_from: Map<Square, Square> }

// A route runs between these squares without ever passing through a wall.
pub spec fn is_route(walls: Set<Edge>, route: [Square], from: Square, to: Square) -> Bool {
  route.size >= 1
    and route[0] == from
    and route[route.size - 1] == to
    and every at in 1..route.size { is_open_step(walls, route[at - 1], route[at]) }
}

// There's no wall under this square, and what's below it isn't flooded.
spec fn Flow.can_fall(self, walls: Set<Edge>, from: Square) -> Bool {
  from.is_inside() and {
    below = from.beside(@tilt.facing(:bottom))
    is_open_step(walls, from, below) and not @flooded.has(below)
  }
}

// A unit that can't fall may run to any square that's open to it, but upward only from under the
// surface.
spec fn Flow.can_run(self, walls: Set<Edge>, from: Square, to: Square) -> Bool {
  from.is_inside()
    and not @can_fall(walls, from)
    and is_open_step(walls, from, to)
    and (@flooded.has(from) or @tilt.on_screen(to).row >= @tilt.on_screen(from).row)
}

// No unit can run out of this region.
spec fn Flow.is_closed(self, walls: Set<Edge>, region: [Square]) -> Bool {
  every from in region {
    every to: Square {
      if @can_run(walls, from, to) { region.has(to) }
    }
  }
}

// A unit can run from one square to the other in some number of steps, so no closed region has the
// first without the second.
spec fn Flow.can_reach(self, walls: Set<Edge>, from: Square, to: Square) -> Bool {
  opaque

  every region: List<Square> {
    if region.has(from) and @is_closed(walls, region) { region.has(to) }
  }
}

// Each surface is at one height, in all of its arms, and each pocket that's filling is still a
// whole surface with no way down.
spec fn Flow.is_flat(self, walls: Set<Edge>) -> Bool {
  @is_layered(walls)
    and every squares, _ in @pockets { @is_flooded(squares) or @is_pocket(walls, squares) }
}

spec fn Flow.is_flooded(self, squares: [Square]) -> Bool {
  every square in squares { @flooded.has(square) }
}

// How many units the pockets' deals have put in this square.
pub spec fn Flow.amount_in(self, square: Square) -> Int {
  opaque

  if @flooded.has(square) { return square_capacity }
  pocket = @pockets.keys().first_where(squares => squares.has(square)) else return 0
  share_of(@pockets, pocket, pocket.find(square) else 0)
}

// The surfaces are flat, and a pocket that hasn't flooded still has room.
pub spec fn Flow.is_sound(self, walls: Set<Edge>) -> Bool {
  @is_flat(walls) and every squares, _ in @pockets {
    @is_flooded(squares) or share_of(@pockets, squares, squares.size - 1) < square_capacity
  }
}

// This square has this many more units than before, and the others have what they had.
pub spec fn Flow.has_gained(self, before: Flow, to: Square, units: Int) -> Bool {
  every square: Square {
    @amount_in(square) == before.amount_in(square) + if square == to { units } else { 0 }
  }
}

spec fn share_of(deals: Deals, places: List<Square>, at: Int) -> Int {
  if deals.get(places) is some(deal) { deal.shares.get(at) else 0 } else { 0 }
}

// How many units have been dealt to this list of places.
spec fn units_dealt(deals: Deals, places: List<Square>) -> Int {
  if deals.get(places) is some(deal) { deal.shares.sum() } else { 0 }
}

// One unit has gone to the place whose turn it was, and no other deal has moved on.
spec fn is_next_deal(before: Deals, after: Deals, places: List<Square>, to: Square) -> Bool {
  places.size >= 1
    and to == places[units_dealt(before, places).floor_mod(places.size)]
    and every others: List<Square> {
      units_dealt(after, others) == units_dealt(before, others) + Int(others == places)
    }
}

pub fn Flow.new(tilt: Tilt) -> Flow {
  claim result.tilt == tilt and result.flooded.is_empty()
  claim result.overflows.is_empty() and result.pockets.is_empty()
  claim every walls: Set<Edge> { result.is_sound(walls) } by { dry_is_layered(result, walls) }
  claim every square: Square { result.amount_in(square) == 0 }

  Flow { tilt }
}

// Returns the squares of each pocket that a unit has come to rest in.
pub fn Flow.layers(self) -> List<List<Square>> { @pockets.keys() }

// Decides where the unit that's in this square goes, and counts it as having gone there.
pub fn Flow.next_move(edit self, walls: Set<Edge>, from: Square) -> Move {
  require from.is_inside()
  claim result.route.size >= 1
  claim is_route(walls, result.route, from, result.route[result.route.size - 1])
  claim @tilt == old @tilt
  claim if (old self).is_sound(walls) {
    @is_sound(walls)
      and @has_gained(old self, result.route[result.route.size - 1], Int(result.comes_to_rest))
  }

  claim if result.comes_to_rest { result.route[result.route.size - 1].is_inside() }

  // It falls if it can. If not, it follows its overflow's deal, or with no way down, its pocket's.
  claim if (old self).room_below(walls, from) is some(below) {
    result.route == [from, below] and not result.comes_to_rest and identical(self, old self)
  } else {
    to = result.route[result.route.size - 1]
    squares = (old self).find_surface(walls, from).squares
    ways_down = squares.filter(square => (old self).is_way_down(walls, square))
    result.comes_to_rest == ways_down.is_empty()
      and if result.comes_to_rest {
        is_next_deal(old @pockets, @pockets, squares, to) and identical(@overflows, old @overflows)
      } else {
        is_next_deal(old @overflows, @overflows, ways_down, to)
          and identical(self, Flow { ..old self, overflows: @overflows })
      }
  }

  if @room_below(walls, from) is some(below) {
    return Move { route: [from, below], comes_to_rest: false }
  }

  surface = @find_surface(walls, from)
  ways_down = surface.squares.filter(square => @is_way_down(walls, square))
  is_pocket = ways_down.is_empty()
  prove if is_pocket and @is_flat(walls) and surface.squares.size >= 1 {
    @is_pocket(walls, surface.squares)
  } by {
    prove @is_trapped(walls, from)
    surface_is_pocket(self, walls, from, surface.squares)
  }

  spec before = self
  to = if is_pocket { @fill(surface.squares) } else { @overflow(ways_down) }
  prove if before.is_sound(walls) {
    @is_sound(walls) and @has_gained(before, to, Int(is_pocket))
  } by {
    if is_pocket {
      fill_keeps_flat(before, self, walls, surface.squares)
      fill_keeps_amounts(before, self, walls, surface.squares, to)
    } else {
      same_flood_keeps_reach(before, self, walls)
    }
  }

  Move { route: route_to(walls, surface.came_from, from, to), comes_to_rest: is_pocket }
}

fn Flow.room_below(self, walls: Set<Edge>, square: Square) -> Square? {
  claim (result is not none) == @can_fall(walls, square)
  claim if result is some(below) { below == square.beside(@tilt.facing(:bottom)) }

  below = try grid.step(walls, square, @tilt.facing(:bottom))
  if @flooded.has(below) { none } else { below }
}

fn Flow.is_way_down(self, walls: Set<Edge>, square: Square) -> Bool {
  claim result == (not square.is_inside() or @can_fall(walls, square))

  not square.is_inside() or @room_below(walls, square) is not none
}

fn Flow.find_surface(self, walls: Set<Edge>, start: Square) -> Surface {
  claim every to, from in result.came_from { is_open_step(walls, from, to) }

  // It has each square with room that the unit can reach, once, from left to right on the screen.
  claim every square: Square {
    result.squares.has(square) == (@can_reach(walls, start, square) and not @flooded.has(square))
  }

  claim every right in 0..result.squares.size {
    every left in 0..right {
      (a, b) = (result.squares[left], result.squares[right])
      a != b and @tilt.on_screen(a).column <= @tilt.on_screen(b).column
    }
  }

  var reached: List<Square> = [start], came_from = Map<Square, Square>(), done = 0
  while reached.get(done) is some(square) {
    invariant every other: Square {
      reached.has(other) == (other == start or came_from.has(other))
    }

    invariant @is_search_from(walls, start, reached, done)

    done += 1
    if @is_way_down(walls, square) { continue }

    for at, side in Side.all {
      invariant @is_search_from(walls, start, reached, done - 1)
      invariant done <= reached.size and reached[done - 1] == square
      invariant every other: Square {
        reached.has(other) == (other == start or came_from.has(other))
      }

      invariant every i in 0..at {
        to = square.beside(@tilt.facing(Side.all[i]))
        if @can_run(walls, square, to) { reached.has(to) }
      }

      // Lemonade is only pushed upward from under the surface.
      if side is :top and not @flooded.has(square) { continue }
      next = grid.step(walls, square, @tilt.facing(side)) else continue
      if next == start or came_from.has(next) { continue }
      prove @can_run(walls, square, next)
      prove @can_reach(walls, start, next)
      came_from[next] = square
      reached.push(next)
    }
  }

  reached.retain(square => not @flooded.has(square))
  reached.sort_by(square => @tilt.on_screen(square).column)
  Surface { squares: reached, came_from }
}

// The search has listed only what can be reached, once each, and has been everywhere that its first
// `done` squares lead.
spec fn Flow.is_search_from(
  self,
  walls: Set<Edge>,
  start: Square,
  reached: [Square],
  done: Int,
) -> Bool {
  0 <= done <= reached.size and every at, square in reached {
    @can_reach(walls, start, square)
      and (every earlier in 0..at { reached[earlier] != square })
      and every to: Square {
        if at < done and @can_run(walls, square, to) { reached.has(to) }
      }
  }
}

fn Flow.overflow(edit self, ways_down: List<Square>) -> Square {
  claim is_next_deal(old @overflows, @overflows, ways_down, result)
  claim identical(self, Flow { ..old self, overflows: @overflows })

  edit deal = @overflows.get_or_insert_by(ways_down, () => Deal.new(ways_down.size))
  ways_down[deal.next()]
}

fn Flow.fill(edit self, squares: List<Square>) -> Square {
  claim is_next_deal(old @pockets, @pockets, squares, result)
  claim @tilt == old @tilt and identical(@overflows, old @overflows)
  claim @is_after_filling(old self, squares) and @has_dealt_to(old self, squares, result)

  edit deal = @pockets.get_or_insert_by(squares, () => Deal.new(squares.size))
  chosen = squares[deal.next()]
  if deal.smallest_share() == square_capacity { @flooded.extend(squares) }
  chosen
}

fn route_to(
  walls: Set<Edge>,
  came_from: Map<Square, Square>,
  start: Square,
  end: Square,
) -> List<Square> {
  proved require every to, from in came_from { is_open_step(walls, from, to) }
  claim is_route(walls, result, start, end)

  var route: List<Square> = [end]
  while route[0] != start {
    route.insert(0, came_from.get(route[0]) else panic("the search began at the start"))
  }

  route
}
