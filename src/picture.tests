import random
import ./rides { each_ride }

fn text_at(ride: Size, turn: Size) -> Text {
  riddle = rides.all()[ride].puzzle
  text_of(riddle.course, riddle.course.ride(riddle.solution)[turn])
}

fn text_of(track: Course, stop: Tank) -> Text {
  var frame = Frame.new((columns, rows))
  draw(edit frame, track, stop, none, has_color: true)
  frame.text()
}

test "upside down, the divider holds its pool and the rest is shown leaving the gap" {
  expect text_at(1, 2).lines()[17..].map(line => line.trim_end()) == [
    "     █▒▒▒▒▒▒▒▒▒▒▒▒▒▒▒▒▒▓                 █",
    "     █▒▒12▒▒▒▒▒▒▒▒▒▒▒▒▒▓                 █",
    "     █▄▄▄▄▄▄▄▄▄▄▄▄▄▄▄▄▄▄ ▄▄▄ ▄▄▄▄▄▄▄▄▄▄▄▄█",
    "                         ░░░",
    "                         -20",
  ]
}

test "the numbers in the picture are all that's in the tank, and all that left on that turn" {
  riddle = each_ride().puzzle
  var spilled_before = 0
  for stop in riddle.course.ride(riddle.solution.filter(_ => each(true, false))) {
    numbers = text_of(riddle.course, stop).bytes
      .split_where(byte => not (byte.is_digit() or byte == '-'))
      .filter_map(digits => digits.to_int())
    expect numbers.filter(number => number > 0).sum() == stop.amount_held()
    expect numbers.filter(number => number < 0).sum() == spilled_before - stop.amount_spilled()
    spilled_before = stop.amount_spilled()
  }
}

test "a pool whose units don't divide evenly is drawn flat" {
  expect text_at(0, 2).lines()[18..20].map(line => line.trim_end())
    == ["     █  8                                █", "     █▄▄▄▄▄▄▄▄▄▄▄▄▄▄▄▄▄▄▄▄▄▄▄▄▄▄▄▄▄▄▄▄▄▄▄█"]
}

test "a top layer with fewer units than squares is drawn all the way across" {
  // On Boomerang's third turn, 4 units lie on a pool that's 5 squares wide.
  riddle = rides.all()[7].puzzle
  pixels = paint_tank(riddle.course, riddle.course.ride(riddle.solution)[3], has_color: true)
  film = List.filled_by(
    5,
    at => pixels.paint_at(margin_left + pitch * (at + 1) + 3, margin_top + 5 * pitch - 1),
  )
  expect film == List.filled(5, Paint.lemonade)
}

const full_depth = pitch - 1

// Counts the pixels of lemonade down the middle of a square.
fn drawn_depth(pixels: Bitmap, tilt: Tilt, square: Square) -> Int {
  (x, y) = corner(tilt, square)
  List
    .filled_by(full_depth, at => pixels.paint_at(x + pitch / 2, y + 1 + at))
    .count(paint => paint is :lemonade)
}

// Returns this square, and those that the picture joins to it by lemonade.
fn drawn_pool(pixels: Bitmap, stop: Tank, start: Square) -> List<Square> {
  var pool: List<Square> = [start], done = 0
  while pool.get(done) is some(square) {
    done += 1
    for side in Side.all {
      next = grid.step(stop.walls, square, side) else continue
      if next.is_inside() and drawn_depth(pixels, stop.tilt(), next) > 0 { pool.push_unique(next) }
    }
  }

  pool
}

fn expect_drawn_level(pixels: Bitmap, stop: Tank, square: Square) {
  tilt = stop.tilt()
  row = tilt.on_screen(square).row
  deep = drawn_depth(pixels, tilt, square)
  pool = drawn_pool(pixels, stop, square)
  level = pool.filter(other => tilt.on_screen(other).row == row)

  // It's drawn wet, or full, just when the lemonade at its height is.
  expect (deep > 0) == level.any(other => stop.resting_in(other) > 0)
  expect (deep == full_depth) == level.all(other => stop.resting_in(other) == square_capacity)

  // There's no step in the surface, or between its arms.
  expect level.all(other => drawn_depth(pixels, tilt, other) == deep)
  expect deep == full_depth or pool.all(other => tilt.on_screen(other).row >= row)
}

test "among any dividers, every pool is drawn with one flat surface" (seed: u64, has_color: Bool) {
  var rng = random.new(seed)
  all_rides = rides.all()
  track = all_rides[rng.below(all_rides.size)].puzzle.course
  chance = 0.4 * rng.float()
  for stop in track.ride(track.slots().filter(_ => rng.chance(chance))) {
    pixels = paint_tank(track, stop, has_color)
    for square in grid.inside_squares() { expect_drawn_level(pixels, stop, square) }
  }
}

// The characters that a player with no color sees.
data Screen { lines: List<List<Char>> }

fn screen_without_color(track: Course, stop: Tank, cursor: Edge) -> Screen {
  var frame = Frame.new((columns, rows))
  draw(edit frame, track, stop, cursor, has_color: false)
  Screen { lines: frame.text().lines().map(line => line.pad_end(columns).char_list()) }
}

// Returns the column and row of a place on the screen that's given in half squares, as an edge is.
fn cell_at(x: Int, y: Int) -> (Int, Int) { (3 * x + 2, 3 * y / 2) }

// Returns the characters along an edge or inside a square, leaving out its corners.
fn Screen.shapes_at(self, x: Int, y: Int) -> List<Char> {
  (column, row) = cell_at(x, y)
  reach = if x % 2 == 0 { 2 } else { 0 }
  top = if y % 2 == 0 { row - 1 } else { row }
  @lines[top..row + 1].flat_map(line => copy line[column - reach..column + reach + 1])
}

// Returns the cell that each pair of the cursor's arrows points at.
fn Screen.cursors(self) -> List<(Int, Int)> {
  var found = List<(Int, Int)>()
  for row, line in @lines {
    if line.find('►') is some(left) and line.find('◄') is some(right) {
      found.push(((left + right) / 2, row))
    }
  }

  found
}

const wall_shapes = "█▄"
const divider_shapes = "═║"
const lemonade_shapes = "▒░"

fn is_one_of(shape: Char, shapes: Str) -> Bool { shapes.char_list().has(shape) }

fn expect_readable(screen: Screen, track: Course, stop: Tank, square: Square) {
  for side in Side.all {
    edge = square.edge(side)
    allowed = if track.walls.has(edge) {
      wall_shapes
    } else if stop.walls.has(edge) {
      divider_shapes
    } else {
      " {lemonade_shapes}"
    }

    place = stop.tilt().edge_on_screen(edge)
    shapes = screen.shapes_at(place.x, place.y).filter(shape => not is_one_of(shape, "►◄"))
    expect shapes.size >= 2 and shapes.all(shape => is_one_of(shape, allowed))
  }

  // A square looks wet just when there's lemonade at its height, and never has a wall in it.
  spot = stop.tilt().on_screen(square)
  inside = screen.shapes_at(2 * spot.column, 2 * spot.row)
  is_wet = stop.resting_in(square) > 0 or stop.layers().any(layer => layer.has(square))
  expect inside.any(shape => is_one_of(shape, lemonade_shapes)) == is_wet
  expect not inside.any(shape => is_one_of(shape, "{wall_shapes}{divider_shapes}"))
}

test "without color, every edge, the cursor and all the lemonade can be read at each stop" (
  seed: u64,
) {
  var rng = random.new(seed)
  for ride in rides.all() {
    track = ride.puzzle.course
    chance = 0.4 * rng.float()
    for stop in track.ride(track.slots().filter(_ => rng.chance(chance))) {
      edges = grid.inside_squares().flat_map(square => Side.all.map(side => square.edge(side)))
      cursor = rng.choice(edges.filter(edge => edge.is_inside())) else panic("there are edges")
      screen = screen_without_color(track, stop, cursor)
      for square in grid.inside_squares() { expect_readable(screen, track, stop, square) }

      place = stop.tilt().edge_on_screen(cursor)
      expect screen.cursors() == [cell_at(place.x, place.y)]
    }
  }
}
