// Reads pictures back from a frame, as a player would see them.
import extra/tui { Frame }
import ./picture { Ink }

// Returns the column and row of each pixel that has one of these inks. A cell has two rows.
pub fn pixels_of(frame: Frame, inks: [Ink]) -> List<(Int, Int)> {
  var found = List<(Int, Int)>()
  for row, runs in frame.runs() {
    var column = 0
    for run in runs {
      for glyph in run.text.chars {
        upper = if glyph == '▀' { run.style.color } else { run.style.background }
        if inks.any(ink => ink.color == upper) { found.push((column, 2 * row)) }
        if inks.any(ink => ink.color == run.style.background) { found.push((column, 2 * row + 1)) }
        column += 1
      }
    }
  }

  found
}

// Returns the width and height of the smallest box around the pixels.
pub fn extent(pixels: [(Int, Int)]) -> (Int, Int) {
  (spread(pixels.map(pixel => pixel.0)), spread(pixels.map(pixel => pixel.1)))
}

fn spread(numbers: [Int]) -> Int {
  (some(low), some(high)) = (numbers.min(), numbers.max()) else return 0
  high - low + 1
}
