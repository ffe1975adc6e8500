// Reads pictures back from a frame, as a player would see them.
import extra/tui { Color, Frame }
import ./picture { Ink }

// Returns the color of each pixel, row by row. A row of cells has two rows of pixels.
pub fn colors_of(frame: Frame) -> List<List<Color>> {
  var rows = List<List<Color>>()
  for runs in frame.runs() {
    var upper = List<Color>(), lower = List<Color>()
    for run in runs {
      for glyph in run.text.chars {
        upper.push(if glyph == '▀' { run.style.color } else { run.style.background })
        lower.push(run.style.background)
      }
    }

    rows.push(upper)
    rows.push(lower)
  }

  rows
}

// Returns the column and row of each pixel that has one of these inks.
pub fn pixels_of(frame: Frame, inks: [Ink]) -> List<(Int, Int)> {
  var found = List<(Int, Int)>()
  for row, colors in colors_of(frame) {
    for column, color in colors {
      if inks.any(ink => ink.color == color) { found.push((column, row)) }
    }
  }

  found
}

// Returns the width and height of the smallest box around the pixels.
pub fn extent(pixels: [(Int, Int)]) -> (Int, Int) {
  (spread(pixels.map(pixel => pixel.0)), spread(pixels.map(pixel => pixel.1)))
}

fn spread(numbers: [Int]) -> Int {
  (some(low), some(high)) = (numbers.min(), numbers.max()) else return 0
  high - low + 1
}
