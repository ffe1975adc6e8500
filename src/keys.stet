// What each key does.
import extra/term_ui as ui
import extra/tui { Key }
import ./pose { Move }
import ./puzzle { Puzzle }

// With Shift, an arrow moves a prop this many steps.
const stride = 4

const arrows: List<(Key, Move)> = [(:left, :left), (:right, :right), (:up, :raise), (:down, :lower)]

// = and _ share their keys with + and -, so Shift makes no difference to those.
const letters: List<(Char, Move)> = [
  ('+', :nearer),
  ('=', :nearer),
  ('-', :farther),
  ('_', :farther),
  ('z', :turn_left),
  ('x', :turn_right),
  ('c', :swivel_left),
  ('v', :swivel_right),
]

// The keys that the bottom of the terminal lists, and what it says of each.
pub const puzzle_legend: List<(Text, Text)> = [
  ("Tab", "select"),
  ("←→", "slide"),
  ("↑↓", "raise"),
  ("+/-", "to/from lamp"),
  ("z/x", "turn"),
  ("c/v", "swivel"),
  ("Shift-arrow", "stride"),
  ("h", "place one for me"),
  ("q", "quit"),
]

pub fn handle(edit puzzle: Puzzle) {
  if ui.is_pressed(:tab) { puzzle.select_next() }
  if ui.is_pressed(:tab, mods: :shift) { puzzle.select_previous() }
  for at, digit in "123456789".char_list() {
    if ui.is_pressed(:char(digit)) { puzzle.select(at) }
  }

  for (key, move) in arrows {
    if ui.is_pressed(key) { puzzle.move(move) }
    if ui.is_pressed(key, mods: :shift) {
      for _ in 0..stride { puzzle.move(move) }
    }
  }

  for (letter, move) in letters {
    if ui.is_pressed(:char(letter)) { puzzle.move(move) }
  }

  if ui.is_pressed(:char('h')) { puzzle.ask_for_help() }
  if ui.is_pressed(:char('q')) { ui.quit() }
}
