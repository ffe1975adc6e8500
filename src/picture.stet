// Pictures in character cells. A cell is about twice as tall as it's wide, so each one shows two
// square pixels, one above the other.
import colors { ColorSupport }
import vectors { Vec2, vec2 }
import extra/tui { Color, Frame, Style }

// Where there's no color, an ink that comes later here hides an earlier one (see `glyph_for`).
pub table Ink      | color: Color   | glyph: Str {
  dark             | :numbered(232) | " "
  lit              | :numbered(230) | "·"
  uncovered        | :numbered(152) | "░"
  covered          | :numbered(235) | "█"
  selected_covered | :numbered(55)  | "▓"
  spill            | :numbered(131) | "x"
  selected_spill   | :numbered(202) | "X"
  beam             | :numbered(94)  | "·"
  beam_shade       | :numbered(236) | " "
  screen_shade     | :numbered(97)  | "▀"
  lamp             | :numbered(226) | "*"
  prop_1           | :numbered(216) | "1"
  prop_2           | :numbered(114) | "2"
  prop_3           | :numbered(75)  | "3"
  prop_4           | :numbered(222) | "4"
  prop_5           | :numbered(231) | "5"
  prop_6           | :numbered(44)  | "6"
  prop_7           | :numbered(250) | "7"
  selected_prop    | :numbered(177) | "█"
  boards           | :numbered(233) | "="
  curtain          | :numbered(124) | "▒"
  curtain_fold     | :numbered(88)  | "░"
  trim             | :numbered(220) | "▓"
  stem             | :numbered(34)  | "-"
  rose             | :numbered(205) | "@"
}

pub type Medium = colors | glyphs

pub fn Medium.of(support: ColorSupport) -> Medium {
  match support {
    :plain | :no_color => :glyphs
    :ansi16 | :ansi256 | :true_color => :colors
  }
}

// Returns what to put in a cell that has these two pixels.
fn Medium.cell(self, upper: Ink, lower: Ink) -> (Str, Style) {
  match self {
    :glyphs => (glyph_for(upper, lower), Style {})

    // Some fonts leave gaps around a block, so a cell of one color is drawn as a space.
    :colors => (
      if upper == lower { " " } else { "▀" },
      Style { color: upper.color, background: lower.color },
    )
  }
}

// The player has to see both bare figure and shadow, so a cell with both has a glyph of its own.
table glyph_for(upper: Ink, lower: Ink) -> Str {
  :covered or :selected_covered | :uncovered                    => "▀"
  :uncovered                    | :covered or :selected_covered => "▄"
  :spill or :selected_spill     | :uncovered                    => "%"
  :uncovered                    | :spill or :selected_spill     => "%"
  _                             | _                             => later_of(upper, lower).glyph
}

fn later_of(a: Ink, b: Ink) -> Ink {
  if Int(a) > Int(b) { a } else { b }
}

// The rectangle that a picture has to show, in the units of what it shows. Its y axis points up.
pub data Region { center: Vec2<F64>, width: F64, height: F64 }

pub fn Region.pixel_size(self, frame: Frame) -> F64 {
  max(@width / F64(frame.columns), @height / F64(2 * frame.rows))
}

// Fills the frame with the largest picture of `region` that fits in it without being stretched.
// Where the frame has room left over, `ink_at` is asked about points outside the region.
pub fn paint(edit frame: Frame, medium: Medium, region: Region, ink_at: fn(Vec2<F64>) -> Ink) {
  pixel = region.pixel_size(frame)
  for row in 0..frame.rows {
    y = region.center.y + F64(frame.rows - 2 * row - 1) * pixel
    for column in 0..frame.columns {
      x = region.center.x + F64(2 * column + 1 - frame.columns) / 2.0 * pixel
      upper = ink_at(vec2(x, y + pixel / 2.0))
      lower = ink_at(vec2(x, y - pixel / 2.0))
      (glyph, style) = medium.cell(upper, lower)
      frame.put(column, row, glyph, style)
    }
  }
}
