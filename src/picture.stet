// Draws the tank the way up that it is now, with the amount in each pool and at each leak.
import extra/tui { Frame, Style }
import ./bitmap { Bitmap, Paint }
import ./course { Course }
import ./flow { square_capacity }
import ./grid { Edge, Side, Square, Tilt }
import ./tank { Tank }

// The picture's size in characters, including a margin for spills.
pub const columns = 47
pub const rows = 22

// The pixels from one wall to the next, and the position of the tank's top left corner.
const pitch = 6
const margin_left = 5
const margin_top = 3

const cup_paints: List<Paint> = [:cup_a, :cup_b, :cup_c]

pub fn draw(edit frame: Frame, track: Course, riding: Tank, cursor: Edge?, has_color: Bool) {
  var pixels = paint_tank(track, riding, has_color)
  if has_color and cursor is some(edge) { paint_dashes(edit pixels, riding.tilt(), edge, :cursor) }
  pixels.draw(edit frame, has_color)
  if not has_color and cursor is some(edge) { put_arrows(edit frame, riding.tilt(), edge) }
  label_cups(edit frame, pixels, track, riding.tilt())
  label_pools(edit frame, riding)
  for square, amount in riding.leaks() {
    put_label(edit frame, riding.tilt(), square, "-{amount}", Style { color: :red, bold: true })
  }
}

// Draws the tank partway through a swing, when there's no room for labels.
pub fn draw_swung(edit frame: Frame, track: Course, riding: Tank, degrees: Int, has_color: Bool) {
  half = pitch * grid.span / 2
  paint_tank(track, riding, has_color)
    .swung(degrees, margin_left + half, margin_top + half)
    .draw(edit frame, has_color)
}

pub fn cup_style(cup: Size) -> Style {
  Style { color: :numbered(255), background: cup_paints[cup].color, bold: true }
}

// Returns the pixel where the walls at the top left of a square would meet.
fn corner(tilt: Tilt, square: Square) -> (Int, Int) {
  place = tilt.on_screen(square)
  (margin_left + pitch * (place.column - 1), margin_top + pitch * (place.row - 1))
}

fn paint_tank(track: Course, riding: Tank, has_color: Bool) -> Bitmap {
  tilt = riding.tilt()
  var pixels = Bitmap.new(columns, 2 * rows)
  pixels.fill(margin_left, margin_top, pitch * grid.span + 1, pitch * grid.span + 1, :air)
  for at, cup in track.cups {
    for square in cup.squares {
      (x, y) = corner(tilt, square)
      pixels.fill(x, y, pitch + 1, pitch + 1, cup_paints[at])
    }
  }

  for square in grid.inside_squares() {
    (x, y) = corner(tilt, square)
    pixels.fill(x, y, 1, 1, :guide)
  }

  paint_streams(edit pixels, riding)
  paint_lemonade(edit pixels, riding, has_color)
  for edge in riding.walls { paint_edge(edit pixels, tilt, edge, :divider) }
  for edge in track.walls { paint_edge(edit pixels, tilt, edge, :wall) }
  pixels
}

// A unit that has just run sideways is a film along its route. Any other is part of a falling
// stream.
fn paint_streams(edit pixels: Bitmap, riding: Tank) {
  tilt = riding.tilt()
  var falling = Map<Square, Int>()
  for unit in riding.units {
    if unit.state is not :moving { continue }
    row = tilt.on_screen(unit.square).row
    run = unit.trail.filter(square => tilt.on_screen(square).row == row)
    if run.size == 1 {
      falling.increment(unit.square)
      continue
    }

    for square in run {
      (x, y) = corner(tilt, square)
      pixels.fill(x, y + pitch - 2, pitch + 1, 2, :stream)
    }
  }

  for square, units in falling {
    (x, y) = corner(tilt, square)
    width = if units >= square_capacity { pitch + 1 } else { units + 1 }
    pixels.fill(x + (pitch + 1 - width) / 2, y, width, pitch + 1, :stream)
  }
}

// This runs over the lines between squares, so the walls have to be painted after it.
fn paint_lemonade(edit pixels: Bitmap, riding: Tank, has_color: Bool) {
  // Even one unit has to show. The lowest pixel shares a character with the floor, so it takes
  // color to see it.
  min_depth = if has_color { 1 } else { 2 }
  for layer in riding.layers() {
    deep = max(min_depth, depth(riding, layer))
    for square in layer {
      (x, y) = corner(riding.tilt(), square)
      pixels.fill(x, y + pitch - deep, pitch + 1, deep + 1, :lemonade)
    }
  }

  for square, _ in riding.leaks() {
    (x, y) = corner(riding.tilt(), square)
    if riding.tilt().on_screen(square).row > grid.span {
      pixels.fill(x + 2, y, 3, 3, :stream)
    } else {
      pixels.fill(x, y + pitch - 1, pitch + 1, 2, :stream)
    }
  }
}

// Returns how many pixels deep a layer is. Its units are averaged over its squares, so that the
// surface is flat.
fn depth(riding: Tank, layer: [Square]) -> Int {
  units = layer.sum(square => riding.resting_in(square))
  (pitch - 1) * units / (square_capacity * layer.size)
}

// Returns the pixel in the middle of an edge, and whether the edge lies flat on the screen.
fn place_edge(tilt: Tilt, edge: Edge) -> (Int, Int, Bool) {
  place = tilt.edge_on_screen(edge)
  x = margin_left + pitch * (place.x - 1) / 2
  y = margin_top + pitch * (place.y - 1) / 2
  (x, y, place.is_flat())
}

fn paint_edge(edit pixels: Bitmap, tilt: Tilt, edge: Edge, paint: Paint) {
  (x, y, is_flat) = place_edge(tilt, edge)
  if is_flat {
    pixels.fill(x - pitch / 2, y, pitch + 1, 1, paint)
  } else {
    pixels.fill(x, y - pitch / 2, 1, pitch + 1, paint)
  }
}

// Marks an edge, and leaves whatever is there showing between the dashes.
fn paint_dashes(edit pixels: Bitmap, tilt: Tilt, edge: Edge, paint: Paint) {
  (x, y, is_flat) = place_edge(tilt, edge)
  for along in [-2, 0, 2] {
    if is_flat {
      pixels.fill(x + along, y, 1, 1, paint)
    } else {
      pixels.fill(x, y + along, 1, 1, paint)
    }
  }
}

// Marks an edge where there's no color, and leaves whatever is there showing between the arrows.
fn put_arrows(edit frame: Frame, tilt: Tilt, edge: Edge) {
  (x, y, is_flat) = place_edge(tilt, edge)
  reach = if is_flat { 2 } else { 1 }
  frame.put(x - reach, y / 2, "►", Style { bold: true })
  frame.put(x + reach, y / 2, "◄", Style { bold: true })
}

fn label_cups(edit frame: Frame, pixels: Bitmap, track: Course, tilt: Tilt) {
  for at, cup in track.cups {
    (x, y) = cup.squares.map(square => corner(tilt, square)).min() else panic("a cup has a square")
    is_wet = pixels.paint_at(x + 1, y + 2) is :lemonade
    frame.put(x + 1, (y + 1) / 2, "{cup.label}", if is_wet { on_lemonade } else { cup_style(at) })
  }
}

const on_lemonade = Style { color: :numbered(16), background: Paint.lemonade.color, bold: true }

fn label_pools(edit frame: Frame, riding: Tank) {
  tilt = riding.tilt()
  for pool in pools(riding) {
    lowest = pool.min_by(square => (-tilt.on_screen(square).row, tilt.on_screen(square).column))
      else panic("a pool has a square")
    put_label(
      edit frame,
      tilt,
      lowest,
      "{pool.sum(square => riding.resting_in(square))}",
      on_lemonade,
    )
  }
}

fn put_label(edit frame: Frame, tilt: Tilt, square: Square, text: Str, style: Style) {
  (x, y) = corner(tilt, square)
  frame.put(x + pitch / 2 - (text.size - 1) / 2, (y + pitch / 2) / 2, text, style)
}

// Groups the squares that are drawn wet, and that touch with no wall between them.
fn pools(riding: Tank) -> List<List<Square>> {
  var unclaimed = Set.of(riding.layers().flat_map(layer => layer))
  var found = List<List<Square>>()
  for first in grid.inside_squares() {
    if not unclaimed.swap_remove(first) { continue }
    var pool: List<Square> = [first], done = 0
    while pool.get(done) is some(square) {
      done += 1
      for side in Side.all {
        next = grid.step(riding.walls, square, side) else continue
        if unclaimed.swap_remove(next) { pool.push(next) }
      }
    }

    found.push(pool)
  }

  found
}
