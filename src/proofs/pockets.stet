// Why a pocket stays a pocket, and lies at one height, as others flood around it.
part of flow

// These squares are a whole surface, from left to right, and it has no way down.
spec fn Flow.is_pocket(self, walls: Set<Edge>, squares: [Square]) -> Bool {
  squares.size >= 1
    and @runs_left_to_right(squares)
    and every square in squares { @is_pocket_of(walls, square, squares) }
}

spec fn Flow.is_pocket_of(self, walls: Set<Edge>, from: Square, squares: [Square]) -> Bool {
  @is_trapped(walls, from) and every to: Square {
    squares.has(to) == (@can_reach(walls, from, to) and not @flooded.has(to))
  }
}

spec fn Flow.runs_left_to_right(self, squares: [Square]) -> Bool {
  squares.strictly_sorted((a, b) => @tilt.on_screen(a).column < @tilt.on_screen(b).column)
}

// A unit here can reach no way down.
spec fn Flow.is_trapped(self, walls: Set<Edge>, from: Square) -> Bool {
  every to: Square {
    if @can_reach(walls, from, to) { to.is_inside() and not @can_fall(walls, to) }
  }
}

spec fn Flow.row(self, square: Square) -> Int { @tilt.on_screen(square).row }

// Flooded squares lie in whole layers, each on a wall or on another, and so every surface is flat.
spec fn Flow.is_layered(self, walls: Set<Edge>) -> Bool {
  (every square in @flooded { square.is_inside() and not @can_fall(walls, square) })
    and (every square in @flooded {
      every to: Square {
        if is_open_step(walls, square, to) and @row(to) == @row(square) { @flooded.has(to) }
      }
    })
    and every from: Square {
      @flooded.has(from) or @has_flat_surface(walls, from, @row(from))
    }
}

// What can be reached from here is a surface at this row, or is flooded and below it.
spec fn Flow.has_flat_surface(self, walls: Set<Edge>, from: Square, row: Int) -> Bool {
  every to: Square {
    if @can_reach(walls, from, to) {
      if @flooded.has(to) { @row(to) > row } else { @row(to) == row }
    }
  }
}

spec fn squares_where(is_wanted: fn(Square) -> Bool) -> [Square] {
  opaque

  claim every square: Square { result.has(square) == is_wanted(square) }

  squares = range_list(0, 64).map(at => Square { column: at % 8, row: at / 8 })
  prove every square: Square { squares[8 * square.row + square.column] == square }
  squares.filter(is_wanted)
}

// A step that doesn't end at a way down can be taken backward, so a trap can reach any square that
// reaches it.
proof fn reach_reverses(flow: Flow, walls: Set<Edge>, from: Square, to: Square) {
  require flow.can_reach(walls, from, to), flow.is_trapped(walls, to)
  claim flow.can_reach(walls, to, from)

  beyond = squares_where(square => not flow.can_reach(walls, to, square))
  prove flow.is_closed(walls, beyond)
}

// Two pockets that share a square are the same pocket.
proof fn pockets_are_apart(flow: Flow, walls: Set<Edge>, a: [Square], b: [Square], shared: Square) {
  require flow.is_pocket(walls, a), flow.is_pocket(walls, b), a.has(shared), b.has(shared)
  claim a == b

  same_members_sorted(a, b, (x, y) => flow.tilt.on_screen(x).column < flow.tilt.on_screen(y).column)
}

// A surface with no way down is the same from each of its squares.
proof fn surface_is_pocket(flow: Flow, walls: Set<Edge>, from: Square, squares: [Square]) {
  require flow.is_layered(walls), flow.is_pocket_of(walls, from, squares), squares.size >= 1
  require every right in 0..squares.size {
    every left in 0..right {
      squares[left] != squares[right]
        and flow.tilt.on_screen(squares[left]).column <= flow.tilt.on_screen(squares[right]).column
    }
  }

  claim flow.is_pocket(walls, squares)

  prove every square in squares { flow.is_pocket_of(walls, square, squares) } by {
    reach_reverses(flow, walls, from, square)
  }
}

// This pocket has flooded since before, and nothing else has.
spec fn Flow.floods(self, before: Flow, pocket: [Square]) -> Bool {
  @tilt == before.tilt and every square: Square {
    @flooded.has(square) == (before.flooded.has(square) or pocket.has(square))
  }
}

// A flood opens no new way out of any other pocket, since nothing there was above it.
proof fn flood_leaves_others(
  before: Flow,
  after: Flow,
  walls: Set<Edge>,
  pocket: [Square],
  other: [Square],
) {
  require before.is_pocket(walls, pocket),
    before.is_pocket(walls, other),
    after.floods(before, pocket)
  require every square in other { not pocket.has(square) }
  claim after.is_pocket(walls, other)

  prove every from in other { after.is_pocket_of(walls, from, other) } by {
    flood_leaves_reach(before, after, walls, pocket, from)
  }
}

proof fn flood_leaves_reach(
  before: Flow,
  after: Flow,
  walls: Set<Edge>,
  pocket: [Square],
  from: Square,
) {
  require after.floods(before, pocket), before.is_trapped(walls, from)
  require every square in pocket { not before.can_reach(walls, from, square) }
  claim every to: Square {
    after.can_reach(walls, from, to) == before.can_reach(walls, from, to)
  }

  reached = squares_where(square => before.can_reach(walls, from, square))
  prove after.is_closed(walls, reached)
  reached_after = squares_where(square => after.can_reach(walls, from, square))
  prove after.is_closed(walls, reached_after)
  prove before.is_closed(walls, reached_after)
  prove reached.has(from) and reached_after.has(from)
}

// A flood joins only surfaces that are one row above it, so they're still flat.
proof fn flood_keeps_surface_flat(
  before: Flow,
  after: Flow,
  walls: Set<Edge>,
  pocket: [Square],
  from: Square,
) {
  require before.is_layered(walls), before.is_pocket(walls, pocket), after.floods(before, pocket)
  require not after.flooded.has(from)
  claim after.has_flat_surface(walls, from, before.row(from))

  row = before.row(from)
  prove every to in pocket { not before.can_reach(walls, from, to) } by {
    if before.can_reach(walls, from, to) { reach_reverses(before, walls, from, to) }
  }

  region = squares_where(square => before.rises_to(walls, pocket, square, row))
  prove every a in region {
    every b: Square {
      if after.can_run(walls, a, b) { region.has(b) }
    }
  } by {
    step_keeps_row(before, after, walls, pocket, a, b, row)
  }

  prove after.is_closed(walls, region) and region.has(from)
  prove every to: Square {
    if after.can_reach(walls, from, to) { before.rises_to(walls, pocket, to, row) }
  }
}

// A step that the flood has opened stays with surfaces at the same row.
proof fn step_keeps_row(
  before: Flow,
  after: Flow,
  walls: Set<Edge>,
  pocket: [Square],
  from: Square,
  to: Square,
  row: Int,
) {
  require before.is_layered(walls), before.is_pocket(walls, pocket), after.floods(before, pocket)
  require before.rises_to(walls, pocket, from, row), after.can_run(walls, from, to)
  claim before.rises_to(walls, pocket, to, row)

  prove before.can_reach(walls, from, from) and before.can_reach(walls, to, to)

  if before.can_run(walls, from, to) { return }

  if pocket.has(from) {
    // The step is up from the pocket, to a square that used to be a way down.
    prove before.is_pocket_of(walls, from, pocket)
  } else {
    // The step is from just above the pocket, either into it or sideways.
    below = from.beside(before.tilt.facing(:bottom))
    if to != below {
      prove before.row(to) == row and is_open_step(walls, to, from)
    }
  }
}

// Once this pocket floods, all of the surface that can be reached from here will be at this row.
spec fn Flow.rises_to(self, walls: Set<Edge>, pocket: [Square], from: Square, row: Int) -> Bool {
  opaque

  every to: Square {
    if @can_reach(walls, from, to) {
      if @flooded.has(to) { @row(to) > row } else { @row(to) - Int(pocket.has(to)) == row }
    }
  }
}

proof fn flood_keeps_layers(before: Flow, after: Flow, walls: Set<Edge>, pocket: [Square]) {
  require before.is_layered(walls), before.is_pocket(walls, pocket), after.floods(before, pocket)
  claim after.is_layered(walls)

  prove every from: Square {
    if not after.flooded.has(from) { after.has_flat_surface(walls, from, after.row(from)) }
  } by {
    flood_keeps_surface_flat(before, after, walls, pocket, from)
  }

  prove every square in pocket {
    every to: Square {
      if is_open_step(walls, square, to) and after.row(to) == after.row(square) {
        before.can_reach(walls, square, to)
      }
    }
  }
}

// With nothing flooded, a unit can only run sideways.
proof fn dry_is_layered(flow: Flow, walls: Set<Edge>) {
  require flow.flooded.is_empty()
  claim flow.is_layered(walls)

  prove every from: Square { flow.has_flat_surface(walls, from, flow.row(from)) } by {
    prove flow.is_closed(walls, squares_where(square => flow.row(square) == flow.row(from)))
  }
}

// This pocket has been dealt to, and may have flooded.
spec fn Flow.is_after_filling(self, before: Flow, pocket: List<Square>) -> Bool {
  (@floods(before, pocket) or @floods(before, []))
    and every squares, _ in @pockets { squares == pocket or before.pockets.has(squares) }
}

proof fn same_flood_keeps_reach(before: Flow, after: Flow, walls: Set<Edge>) {
  require after.floods(before, [])
  claim after.is_layered(walls) == before.is_layered(walls)
  claim every squares: List<Square> {
    after.is_pocket(walls, squares) == before.is_pocket(walls, squares)
  }

  prove every region: List<Square> {
    after.is_closed(walls, region) == before.is_closed(walls, region)
  }

  prove every from: Square {
    every to: Square {
      after.can_reach(walls, from, to) == before.can_reach(walls, from, to)
    }
  }
}

// Dealing a unit to a pocket keeps every surface flat, whether or not the pocket floods.
proof fn fill_keeps_flat(before: Flow, after: Flow, walls: Set<Edge>, pocket: List<Square>) {
  require before.is_flat(walls),
    before.is_pocket(walls, pocket),
    after.is_after_filling(before, pocket)
  claim after.is_flat(walls)

  if after.floods(before, []) {
    same_flood_keeps_reach(before, after, walls)
  } else {
    flood_keeps_layers(before, after, walls, pocket)
    prove every other, _ in after.pockets {
      after.is_flooded(other) or after.is_pocket(walls, other)
    } by {
      if other != pocket and not before.is_flooded(other) {
        prove every square in other { not pocket.has(square) } by {
          if pocket.has(square) { pockets_are_apart(before, walls, pocket, other, square) }
        }

        flood_leaves_others(before, after, walls, pocket, other)
      }
    }
  }
}
