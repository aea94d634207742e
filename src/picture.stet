// Pictures of the world, drawn with two pixels in each cell of the terminal.
import extra/tui { Frame, Style }

// `code` is one of the terminal's 256 colors. An ink that's solid is drawn as a block, and any
// other as background, so that the shapes still show on a terminal with no colors.
pub table Ink | code: u8 | is_solid: Bool {
  sea         | 24       | false
  ripple      | 25       | false
  heaped      | 31       | false
  hollow      | 17       | false
  foam        | 152      | true
  sky         | 67       | false
  sack        | 94       | true
  sand        | 180      | true
  grass       | 65       | true
  cliff       | 245      | true
  plating     | 234      | true
  planks      | 137      | true
  white       | 255      | true
  red         | 160      | true
  lamp        | 220      | false
  launch      | 208      | true
}

// The part of the world that a picture shows, in meters, by its edges.
pub data Window { left: F64, right: F64, top: F64, bottom: F64 }

// Fills the frame, asking `ink_at` about the middle of each pixel.
pub fn Window.paint(self, edit frame: Frame, ink_at: fn(F64, F64) -> Ink) {
  for row in 0..frame.rows {
    upper = between(@top, @bottom, 2 * row, 2 * frame.rows)
    lower = between(@top, @bottom, 2 * row + 1, 2 * frame.rows)
    for column in 0..frame.columns {
      x = between(@left, @right, column, frame.columns)
      put_pixels(edit frame, column, row, ink_at(x, upper), ink_at(x, lower))
    }
  }
}

// Writes text that starts at a point of the world. Whatever is outside the window is cut off.
pub fn Window.label(self, edit frame: Frame, x: F64, y: F64, text: Str, color: Ink, on: Ink) {
  style = Style { color: :numbered(color.code), background: :numbered(on.code), bold: true }
  column = index_of(x, @left, @right, frame.columns)
  frame.put(column, index_of(y, @top, @bottom, frame.rows), text, style)
}

fn between(first: F64, last: F64, index: Int, count: Int) -> F64 {
  first + (last - first) * (F64(index) + 0.5) / F64(count)
}

fn index_of(value: F64, first: F64, last: F64, count: Int) -> Int {
  ((value - first) / (last - first) * F64(count)).floor().to_int() else panic("it isn't a number")
}

fn put_pixels(edit frame: Frame, column: Int, row: Int, upper: Ink, lower: Ink) {
  (glyph, front, back) = if upper == lower {
    (if upper.is_solid { "█" } else { " " }, upper, upper)
  } else if lower.is_solid and not upper.is_solid {
    ("▄", lower, upper)
  } else {
    ("▀", upper, lower)
  }

  frame.put(column, row, glyph, Style {
    color: :numbered(front.code),
    background: :numbered(back.code),
  })
}

test "a shape is drawn in half cells, and a label goes where its point is" {
  window = Window { left: 0.0, right: 4.0, top: 4.0, bottom: 0.0 }
  var frame = Frame.new((4, 2))
  window.paint(edit frame, (x, y) => if x < 3.0 and y < x + 0.5 { :plating } else { :sea })
  window.label(edit frame, 3.5, 3.5, "*", :white, :sea)
  window.label(edit frame, -9.0, 99.0, "?", :white, :sea)
  expect frame.text().lines().map(line => line.trim_end()) == ["  ▄*", "▄██"]
}
