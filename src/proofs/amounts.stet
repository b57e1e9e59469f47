// Why the lemonade at rest matches the pockets' deals, and so is level and never overfills a
// square.
part of flow

// One more unit rests in the square that this pocket's deal chose, and the pocket floods if that
// fills it.
spec fn Flow.has_dealt_to(self, before: Flow, pocket: List<Square>, chosen: Square) -> Bool {
  @pockets.has(pocket)
    and (any at, square in pocket {
      square == chosen and every other in 0..pocket.size {
        share_of(@pockets, pocket, other)
          == share_of(before.pockets, pocket, other) + Int(other == at)
      }
    })
    and (every other: List<Square> {
      other == pocket or @pockets.get(other) == before.pockets.get(other)
    })
    and if share_of(@pockets, pocket, pocket.size - 1) == square_capacity {
      @floods(before, pocket)
    } else {
      @floods(before, [])
    }
}

// A pocket's squares hold its own shares, and nothing from any other pocket.
proof fn pocket_holds_shares(flow: Flow, walls: Set<Edge>, pocket: List<Square>) {
  require flow.is_flat(walls), flow.is_pocket(walls, pocket)
  claim every at, square in pocket { flow.amount_in(square) == share_of(flow.pockets, pocket, at) }

  prove every at, square in pocket {
    flow.amount_in(square) == share_of(flow.pockets, pocket, at)
  } by {
    if flow.pockets.keys().first_where(squares => squares.has(square)) is some(other) {
      pockets_are_apart(flow, walls, pocket, other, square)
    }
  }
}

// A square that isn't flooded is dry, unless it's in a pocket that's filling.
proof fn wet_is_in_pocket(flow: Flow, square: Square) {
  claim flow.flooded.has(square)
    or flow.amount_in(square) == 0
    or any pocket, _ in flow.pockets { pocket.has(square) }
}

// Dealing a unit to a pocket adds it to the chosen square, and to no other.
proof fn fill_keeps_amounts(
  before: Flow,
  after: Flow,
  walls: Set<Edge>,
  pocket: List<Square>,
  chosen: Square,
) {
  require before.is_sound(walls), before.is_pocket(walls, pocket), after.is_flat(walls)
  require after.has_dealt_to(before, pocket, chosen)
  claim after.is_sound(walls) and after.has_gained(before, chosen, 1)

  pocket_holds_shares(before, walls, pocket)
  prove every square in pocket { not before.flooded.has(square) }
  prove grid.has_no_repeats(pocket) and pocket.has(chosen)
  prove share_of(before.pockets, pocket, pocket.size - 1) < square_capacity
  prove every at in 0..pocket.size { share_of(after.pockets, pocket, at) <= square_capacity }
  prove after.is_sound(walls)
  prove every at, square in pocket {
    after.amount_in(square) == share_of(after.pockets, pocket, at)
  } by {
    if not after.is_flooded(pocket) { pocket_holds_shares(after, walls, pocket) }
  }

  prove every square in pocket {
    after.amount_in(square) == before.amount_in(square) + Int(square == chosen)
  }

  prove every square: Square {
    if not pocket.has(square) { after.amount_in(square) == before.amount_in(square) }
  } by {
    wet_is_in_pocket(before, square)
    wet_is_in_pocket(after, square)
    prove after.flooded.has(square) == before.flooded.has(square)
    if not before.flooded.has(square)
        and before.pockets.keys().first_where(squares => squares.has(square)) is some(other) {
      prove after.pockets.has(other) and other != pocket
      pocket_holds_shares(before, walls, other)
      pocket_holds_shares(after, walls, other)
    }
  }
}

// A square is flooded and full, or has its share of a pocket, or is dry.
proof fn amount_is_bounded(flow: Flow, walls: Set<Edge>, square: Square) {
  require flow.is_sound(walls)
  claim 0 <= flow.amount_in(square) <= square_capacity
  claim if flow.flooded.has(square) { flow.amount_in(square) == square_capacity }
  claim if flow.amount_in(square) > 0 { square.is_inside() and not flow.can_fall(walls, square) }
  claim if flow.amount_in(square) > 0 and not flow.flooded.has(square) {
    flow.is_trapped(walls, square)
  }

  // Lemonade that isn't in a flooded square is a share of some pocket, which it can't leave.
  prove flow.can_reach(walls, square, square)

  if not flow.flooded.has(square)
      and flow.pockets.keys().first_where(squares => squares.has(square)) is some(pocket) {
    prove flow.is_pocket(walls, pocket)
    pocket_holds_shares(flow, walls, pocket)
  }
}

// A wet square can't fall or spill, and what's open below it is flooded.
pub proof fn amount_is_supported(flow: Flow, walls: Set<Edge>, square: Square, next: Square) {
  require flow.is_sound(walls)
  claim flow.amount_in(square) <= square_capacity
  claim if flow.amount_in(square) > 0 and is_open_step(walls, square, next) {
    drop = flow.tilt.on_screen(next).row - flow.tilt.on_screen(square).row
    (drop < 0 or next.is_inside()) and (drop <= 0 or flow.amount_in(next) == square_capacity)
  }

  amount_is_bounded(flow, walls, square)
}

// Returns this square and the wet ones that can be reached from it, or from where it drains to.
pub spec fn Flow.pool_at(self, walls: Set<Edge>, low: Square) -> [Square] {
  squares_where(square => square == low or @is_wet_near(walls, low, square))
}

spec fn Flow.is_wet_near(self, walls: Set<Edge>, low: Square, square: Square) -> Bool {
  @amount_in(square) > 0 and @can_reach(walls, @landing(walls, low), square)
}

spec fn Flow.landing(self, walls: Set<Edge>, from: Square) -> Square {
  if @can_fall(walls, from) { from.beside(@tilt.facing(:bottom)) } else { from }
}

// A pool has every wet square that touches it.
pub proof fn pool_is_whole(flow: Flow, walls: Set<Edge>, low: Square, from: Square, to: Square) {
  require flow.is_sound(walls), low.is_inside(), flow.pool_at(walls, low).has(from)
  require is_open_step(walls, from, to), flow.amount_in(to) > 0
  claim flow.pool_at(walls, low).has(to)

  amount_is_bounded(flow, walls, from)
  amount_is_bounded(flow, walls, to)
  start = flow.landing(walls, low)
  prove flow.can_reach(walls, start, start)
  if flow.can_fall(walls, from) {
    prove from == low
    prove if flow.can_run(walls, to, from) { flow.can_reach(walls, to, from) }
    prove to == start
  } else {
    prove flow.can_reach(walls, start, from)
    prove flow.can_run(walls, from, to)
    prove flow.can_reach(walls, start, to)
  }
}

// If a square has room, the rest of its pool is below it or shares its deal.
pub proof fn pool_is_level(flow: Flow, walls: Set<Edge>, low: Square, wet: Square) {
  require flow.is_sound(walls), low.is_inside(), flow.amount_in(low) < square_capacity
  require flow.pool_at(walls, low).has(wet)
  claim flow.pool_at(walls, low).has(low)
  claim flow.tilt.on_screen(wet).row >= flow.tilt.on_screen(low).row
  claim if flow.tilt.on_screen(wet).row == flow.tilt.on_screen(low).row {
    flow.amount_in(wet)
      <= flow.amount_in(low)
        + Int(flow.tilt.on_screen(wet).column < flow.tilt.on_screen(low).column)
  }

  amount_is_bounded(flow, walls, low)
  amount_is_bounded(flow, walls, wet)
  start = flow.landing(walls, low)
  prove not flow.flooded.has(start) and flow.has_flat_surface(walls, start, flow.row(start))
  if wet != low and flow.row(wet) == flow.row(low) {
    reach_reverses(flow, walls, low, wet)
    if flow.pockets.keys().first_where(squares => squares.has(wet)) is some(pocket) {
      prove flow.is_pocket(walls, pocket) and pocket.has(low)
      pocket_holds_shares(flow, walls, pocket)
    }
  }
}
