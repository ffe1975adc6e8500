// What the terminal shows.
import extra/term_ui as ui
import extra/tui { Run, Style }
import ./curtain_call
import ./judge { Verdict }
import ./keys
import ./picture { Ink, Medium }
import ./puzzle { Puzzle }
import ./screen_picture
import ./show { Show }
import ./stage
import ./stage_picture

// In a smaller window, a thin part of a figure can fall between pixels, and the words overlap.
const min_columns = 72
const min_rows = 22

const beat = 50ms
const strong = Style { bold: true }
const faint = Style { dim: true }
const alarming = Style { color: :red, bold: true }
const warning = "Not saved"

// `size` is the window's columns and rows right now. `ui.with_size` won't do, since it still gives
// the old size to a timer that falls due along with a resize. `is_unsaved` is whether the last save
// failed.
pub fn draw(edit show: Show, medium: Medium, size: (Int, Int), is_unsaved: Bool) {
  // Nothing hurries the player.
  claim ui.is_pressed returned true or (old show).puzzle().is_won() or identical(show, old show)

  // Even after a win, neither time nor a new size changes a figure, or which one is on the stage.
  claim ui.is_pressed returned true
    or (identical(show.puzzles, old show.puzzles) and show.current == old show.current)

  // Whatever is pressed, the figures that weren't on the stage stay as they were.
  claim show.keeps_the_others_of(old show)

  // No key and no passing time changes a game that can't be seen.
  claim if size.0 < 72 or size.1 < 22 { identical(show, old show) }

  (columns, rows) = size
  if columns < min_columns or rows < min_rows {
    keys.handle_at_notice()
    notice(columns, rows, is_unsaved)
    return
  }

  keys.handle(edit show)
  if show.puzzle().is_won() and show.applause < curtain_call.ends and ui.every("applause", beat) {
    show.applaud(beat)
  }

  puzzle = show.puzzle()
  ui.row(gap: 2, padding: (1, 0), () => {
    ui.label(progress(show), style: Style { color: :yellow })
    ui.label(puzzle.figure.title, style: strong)
    ui.label(advice(show), align: :right, width: :fill)
  })

  if show.applause < curtain_call.starts {
    pictures(medium, puzzle)
    status(meters(medium, puzzle.verdict), is_unsaved)
    legend(keys.puzzle_legend)
  } else {
    ui.canvas((edit frame) => curtain_call.draw(edit frame, medium, puzzle, show.applause))
    status([Run { text: credit(puzzle), style: strong }], is_unsaved)
    legend(keys.won_legend)
  }
}

// The row below the pictures. The warning has a blank to balance it, so that nothing else moves.
fn status(take runs: List<Run>, is_unsaved: Bool) {
  if is_unsaved {
    runs.insert(0, Run { text: " ".repeat(2 + warning.size) })
    runs.push(Run { text: "  {warning}", style: alarming })
  }

  ui.styled_text(runs, wraps: false, align: :center)
}

// This wraps its own words, since `ui.text` would split one that's wider than the window.
fn notice(columns: Int, rows: Int, is_unsaved: Bool) {
  text =
    "Make the window at least {min_columns} by {min_rows}. It's {columns} by {rows} now. q quits."
  ui.canvas((edit frame) => {
    var column = 0, row = 0
    for word in text.words() {
      if column > 0 and column + word.size > columns { (column, row) = (0, row + 1) }
      frame.put(column, row, word, Style {})
      column += word.size + 1
    }

    if is_unsaved { frame.put(0, row + 1, warning, alarming) }
  })
}

// A star for each figure, which is filled once it's made.
fn progress(show: Show) -> Text {
  stars = show.puzzles.map(puzzle => if puzzle.is_won() { "★" } else { "☆" })
  "{stars.join("")}  {show.current + 1}/{show.puzzles.size}"
}

// The stage is on the left and the screen on the right, both as large as they can be. At 80 by 24,
// one step of a prop is one pixel of the screen.
fn pictures(medium: Medium, puzzle: Puzzle) {
  ui.with_size(
    (columns, rows) => ui.row(height: :fill, style: Style { background: Ink.dark.color }, () => {
      screen_columns =
        min(columns * 3 / 5, (2 * rows * stage.screen_width).ceil_div(stage.screen_height))
      ui.spacer()
      ui.canvas(
        width: :fixed(screen_columns * 2 / 3),
        (edit frame) => stage_picture.draw(edit frame, medium, puzzle),
      )
      ui.canvas(
        width: :fixed(screen_columns),
        (edit frame) => screen_picture.draw(edit frame, medium, puzzle),
      )
      ui.spacer()
    })
  )
}

fn advice(show: Show) -> Str {
  if show.is_complete() {
    "Bravo! That's the whole show."
  } else {
    advice_on(show.puzzle().verdict)
  }
}

fn advice_on(verdict: Verdict) -> Str {
  if verdict.is_win() { return "Bravo!" }
  if not verdict.is_small(verdict.uncovered) { return "Cover the faint figure with shadow." }
  if not verdict.is_small(verdict.spilled) { return "Too much shadow spills outside." }
  if verdict.misses_a_part {
    "Nearly! One part is still bare."
  } else {
    "Nearly! One part sticks out."
  }
}

fn credit(puzzle: Puzzle) -> Text {
  if puzzle.times_helped() == 0 { return "{puzzle.figure.title}, all your own work" }
  "{puzzle.figure.title}, with {puzzle.times_helped().with_noun("helping hand", "helping hands")}"
}

fn meters(medium: Medium, verdict: Verdict) -> List<Run> {
  meter(medium, :uncovered, "uncovered", verdict.percent_of_figure(verdict.uncovered))
    + meter(medium, :spill, "spill", verdict.percent_of_figure(verdict.spilled))
    + [Run { text: "goal: {judge.tolerance_percent}% each", style: faint }]
}

fn meter(medium: Medium, ink: Ink, title: Str, percent: Int) -> List<Run> {
  swatch = if medium is :glyphs { ink.glyph } else { "█" }
  style = if percent <= judge.tolerance_percent {
    Style { color: :green, bold: true }
  } else {
    strong
  }

  [
    Run { text: swatch.repeat(2), style: Style { color: ink.color } },
    Run { text: " {title} " },
    Run { text: "{percent}%".pad_end(5), style },
  ]
}

// Lists keys on as many rows as they need, and keeps each one beside its meaning.
fn legend(entries: [(Text, Text)]) {
  ui.with_size(height: :fit, (columns, _) => {
    var runs = List<Run>()
    for (key, meaning) in entries {
      entry = [Run { text: " {key} ", style: strong }, Run { text: "{meaning} ", style: faint }]
      if not runs.is_empty() and tui.row_width(runs) + tui.row_width(entry) > columns {
        ui.styled_text(replace(edit runs, []), wraps: false, align: :center)
      }

      runs += entry
    }

    ui.styled_text(runs, wraps: false, align: :center)
  })
}
