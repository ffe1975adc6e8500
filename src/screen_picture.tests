import extra/tui { Color, Run, Style }
import ./figures { Figure }
import ./levels { Level }
import ./pixels { colors_of, pixels_of }
import ./pose { Pose }
import ./prop { Prop }

// The colors that README.md promises. They're spelled out, so that a slip in Ink is caught.
const cream = Color.numbered(230)
const pale_blue = Color.numbered(152)
const black = Color.numbered(235)
const red = Color.numbered(131)
const purple = Color.numbered(55)
const orange = Color.numbered(202)

fn drawn(puzzle: Puzzle, medium: Medium, size: (Int, Int)) -> Frame {
  var frame = Frame.new(size)
  draw(edit frame, medium, puzzle)
  frame
}

// Two tiles whose shadows are 10 by 10. The first starts 4 to the left of its mark, at (-16, 13),
// and the second 4 to the right of its own, at (11, -14). The second is selected.
fn two_tiles() -> Puzzle {
  marks = [Pose { across: -12, up: 13 }, Pose { across: 7, up: -14 }].map(pose => Prop {
    solid: :block(8.0, 8.0, 0.01),
    pose,
  })

  var puzzle = Puzzle.new(Figure { title: "", marks })
  puzzle.select(1)
  puzzle.move(:farther)  // It starts a step nearer the lamp than the first.
  puzzle
}

test "each part of the screen has the color, or the glyph, that the player is told it has" {
  (x, y, color, glyph) = each(
    (0, 0, cream, '·'),
    (-19, 13, red, 'x'),
    (-14, 13, black, '█'),
    (-9, 13, pale_blue, '░'),
    (4, -14, pale_blue, '░'),
    (9, -14, purple, '▓'),
    (14, -14, orange, 'X'),
  )

  // At this size a pixel is one step.
  (column, row) = (24 + x, 20 - y)
  expect colors_of(drawn(two_tiles(), :colors, (48, 20)))[row][column] == color
  expect drawn(two_tiles(), :glyphs, (48, 20)).text().lines()[row / 2].char_list()[column] == glyph
}

test "without color, a gap between the cottage's roof and its walls shows" {
  var puzzle = Puzzle.new(figures.cottage)
  for at in [1, 0] {
    puzzle.select(at)
    puzzle.ask_for_help()
  }

  // The walls are 22 steps wide. The gap is the lower pixel of a cell whose upper one is the roof.
  puzzle.move(:lower)
  expect colors_of(drawn(puzzle, :colors, (48, 20)))[21][13..35].all(color => color == pale_blue)
  expect drawn(puzzle, :glyphs, (48, 20)).text().lines()[10].contains("████{"▀".repeat(22)}████")
}

test "the screen's six colors all differ on a terminal that only has sixteen" {
  inks: List<Ink> = [:lit, :uncovered, :covered, :spill, :selected_covered, :selected_spill]
  sent = inks.map(ink => {
    tui.format_runs([Run { text: "▀", style: Style { color: ink.color } }], :ansi16)
  })

  expect Set.of(sent).size == 6
}

test "nothing is drawn beyond the screen's edges, though a shadow may fall there" {
  // The screen takes up columns 6 to 53 of the wide frame, and rows 6 to 45 of the tall one.
  (size, left, top) = each(((60, 20), 6, 0), ((48, 26), 0, 6))
  puzzle = Puzzle.new(figures.rabbit)
  for row, colors in colors_of(drawn(puzzle, :colors, size)) {
    for column, color in colors {
      is_on_screen = left <= column < left + 48 and top <= row < top + 40
      expect (color != Ink.dark.color) == is_on_screen
    }
  }
}

// Puts the figure's marks anywhere, which mixes them up with the props in the wings.
fn scattered(level: Level, poses: [Pose; 7], selected: u8) -> Puzzle {
  figure = figures.all[level]
  marks = List.filled_by(figure.marks.size, at => Prop { ..figure.marks[at], pose: poses[at] })
  var puzzle = Puzzle.new(Figure { ..figure, marks })
  puzzle.select(selected % marks.size)
  puzzle
}

test "every pixel tells what's there" (level: Level, poses: [Pose; 7], selected: u8) {
  puzzle = scattered(level, poses, selected)
  marks = puzzle.figure.marks.map(mark => mark.shadow())
  shadows = puzzle.props.map(prop => prop.shadow())
  for row, colors in colors_of(drawn(puzzle, :colors, (48, 20))) {
    for column, color in colors {
      point = vec2(F64(column) - 23.5, 19.5 - F64(row))
      (on_figure, off_figure) = if shadows[puzzle.selected].covers(point) {
        (purple, orange)
      } else if shadows.any(shadow => shadow.covers(point)) {
        (black, red)
      } else {
        (pale_blue, cream)
      }

      expect color == if marks.any(mark => mark.covers(point)) { on_figure } else { off_figure }
    }
  }
}

test "the colors show the very areas that are judged" (
  level: Level,
  poses: [Pose; 7],
  selected: u8,
) {
  // At this size a pixel is one of the judge's samples.
  puzzle = scattered(level, poses, selected)
  frame = drawn(puzzle, :colors, (96, 40))
  verdict = puzzle.verdict
  expect pixels_of(frame, [:uncovered]).size == verdict.uncovered
  expect pixels_of(frame, [:spill, :selected_spill]).size == verdict.spilled
  expect pixels_of(frame, [:uncovered, :covered, :selected_covered]).size == verdict.figure_area
}

// What a player can tell from a cell, without color.
data Reading { is_bare: Bool, is_shaded: Bool, spills: Bool }

table reading_of(glyph: Char) -> Reading? {
  '·'        => Reading { is_bare: false, is_shaded: false, spills: false }
  '░'        => Reading { is_bare: true, is_shaded: false, spills: false }
  '█' or '▓' => Reading { is_bare: false, is_shaded: true, spills: false }
  '▀' or '▄' => Reading { is_bare: true, is_shaded: true, spills: false }
  'x' or 'X' => Reading { is_bare: false, is_shaded: true, spills: true }
  '%'        => Reading { is_bare: true, is_shaded: true, spills: true }
  else       => none
}

test "without color, no cell hides bare figure, shadow or spill" (
  level: Level,
  poses: [Pose; 7],
  selected: u8,
) {
  puzzle = scattered(level, poses, selected)
  colors = colors_of(drawn(puzzle, :colors, (48, 20)))
  for row, line in drawn(puzzle, :glyphs, (48, 20)).text().lines() {
    for column, glyph in line.char_list() {
      (upper, lower) = (colors[2 * row][column], colors[2 * row + 1][column])
      expect reading_of(glyph) == Reading {
        is_bare: [upper, lower].has(pale_blue),
        is_shaded: [upper, lower].any(color => [black, purple, red, orange].has(color)),
        spills: [upper, lower].any(color => [red, orange].has(color)),
      }

      // A half block is on the side that's in shadow.
      if glyph == '▀' { expect lower == pale_blue }
      if glyph == '▄' { expect upper == pale_blue }
    }
  }
}
