// Square pixels for the terminal, two to a character, so that the tank keeps its shape as it turns.
import extra/tui { Color, Frame, Style }

// When two pixels share a character, the later paint here is the glyph and the other is its
// background. `solid` is the glyph when both are the same.
pub table Paint | color: Color   | solid: Str {
  nothing       | :usual         | " "
  air           | :numbered(234) | " "
  cup_a         | :numbered(17)  | " "
  cup_b         | :numbered(22)  | " "
  cup_c         | :numbered(53)  | " "
  guide         | :numbered(239) | "█"
  lemonade      | :numbered(220) | "▒"
  stream        | :numbered(228) | "░"
  divider       | :numbered(205) | "▓"
  wall          | :numbered(250) | "█"
  cursor        | :numbered(51)  | "█"
}

pub type Bitmap { width: Size, height: Size, pixels: List<Paint> }

pub fn Bitmap.new(width: Size, height: Size) -> Bitmap {
  Bitmap { width, height, pixels: List.filled(width * height, Paint.nothing) }
}

fn Bitmap.covers(self, x: Int, y: Int) -> Bool { 0 <= x < @width and 0 <= y < @height }

pub fn Bitmap.paint_at(self, x: Int, y: Int) -> Paint {
  if @covers(x, y) { @pixels[y * @width + x] } else { :nothing }
}

// Paints as much of a rectangle as is on the bitmap.
pub fn Bitmap.fill(edit self, left: Int, top: Int, width: Int, height: Int, paint: Paint) {
  for y in top..top + height {
    for x in left..left + width {
      if @covers(x, y) { @pixels[y * @width + x] = paint }
    }
  }
}

// Returns the picture turned clockwise around a pixel. It shrinks as it goes, so that the corners
// of an upright square stay within that square's height.
pub fn Bitmap.swung(self, degrees: Int, center_x: Int, center_y: Int) -> Bitmap {
  angle = F64(degrees).to_radians()
  shrink = angle.cos().abs() + angle.sin().abs()
  (cos, sin) = (shrink * angle.cos(), shrink * angle.sin())
  var turned = Bitmap.new(@width, @height)
  for at, edit pixel in turned.pixels {
    // Taking the strongest of several samples keeps thin walls unbroken.
    for (nudge_x, nudge_y) in [(-0.2, -0.2), (0.2, -0.2), (-0.2, 0.2), (0.2, 0.2)] {
      x = F64(at % @width - center_x) + nudge_x
      y = F64(at / @width - center_y) + nudge_y
      sample =
        @paint_at(center_x + nearest(x * cos + y * sin), center_y + nearest(y * cos - x * sin))
      if Int(sample) > Int(pixel) { pixel = sample }
    }
  }

  turned
}

fn nearest(position: F64) -> Int { position.round().to_int() else panic("a position is small") }

pub fn Bitmap.draw(self, edit frame: Frame, has_color: Bool) {
  for row in 0..@height.ceil_div(2) {
    for column in 0..@width {
      (glyph, style) = if has_color {
        character(@paint_at(column, 2 * row), @paint_at(column, 2 * row + 1))
      } else {
        (@shape_at(column, 2 * row), Style {})
      }

      frame.put(column, row, glyph, style)
    }
  }
}

fn character(upper: Paint, lower: Paint) -> (Str, Style) {
  if upper == lower {
    return (upper.solid, Style { color: upper.color, background: upper.color })
  }

  if Int(upper) > Int(lower) {
    return ("▀", Style { color: upper.color, background: lower.color })
  }

  ("▄", Style { color: lower.color, background: upper.color })
}

// With no color, a half block can't say what it's made of. So only walls are blocks, and the rest
// have shapes of their own. This is the shape for a pixel and the one below it.
fn Bitmap.shape_at(self, x: Int, y: Int) -> Str {
  (upper, lower) = (@paint_at(x, y), @paint_at(x, y + 1))
  match if Int(upper) > Int(lower) { upper } else { lower } {
    :wall => character(upper, lower).0
    :divider => {
      is_flat = @paint_at(x - 1, y + 1) is :divider or @paint_at(x + 1, y + 1) is :divider
      if is_flat { "═" } else { "║" }
    }
    :lemonade => if upper == lower { "▒" } else { "░" }
    :stream => "░"
    :guide => "·"
    :nothing | :air | :cup_a | :cup_b | :cup_c => " "
    :cursor => panic("with no color, the cursor is drawn as arrows and never painted")
  }
}
