// What each key does.
import extra/term_ui as ui
import extra/tui { Key }
import ./pose { Move }
import ./puzzle { Puzzle }
import ./show { Show }

const arrows: List<(Key, Move)> = [(:left, :left), (:right, :right), (:up, :raise), (:down, :lower)]

// = and _ share their keys with + and -, so Shift makes no difference to those.
const letters: List<(Char, Move)> = [
  ('+', :nearer),
  ('=', :nearer),
  ('-', :farther),
  ('_', :farther),
  ('z', :turn_left),
  ('x', :turn_right),
  ('c', :swivel_left),
  ('v', :swivel_right),
]

// The keys that the bottom of the terminal lists, and what it says of each. These just fill two
// rows of the narrowest window, and a third row would shrink the pictures.
pub const puzzle_legend: List<(Text, Text)> = [
  ("Tab", "select"),
  ("←→", "slide"),
  ("↑↓", "raise"),
  ("+/-", "to/from lamp"),
  ("z/x", "turn"),
  ("c/v", "swivel"),
  ("Shift-arrow", "stride"),
  ("h", "help"),
  ("u/y", "undo/redo"),
  ("r", "reset"),
  ("n/p", "figure"),
  ("q", "quit"),
]

pub const won_legend: List<(Text, Text)> = [
  ("Enter", "go on"),
  ("u/y", "undo/redo"),
  ("r", "play it again"),
  ("n/p", "figure"),
  ("q", "quit"),
]

pub fn handle(edit show: Show) {
  claim show.keeps_the_others_of(old show)

  // The keys that change a figure come before those that go to another.
  if is_typed('r') { show.restart_figure() }
  if is_typed('u') { show.undo() }
  if is_typed('y') { show.redo() }
  if show.puzzle().is_won() {
    if ui.is_pressed(:enter) { show.go_on() }
  } else {
    show.edit_puzzle((edit puzzle) => handle_props(edit puzzle))
  }

  if is_typed('n') { show.next_figure() }
  if is_typed('p') { show.previous_figure() }
  if is_typed('q') { ui.quit() }
}

// While the window is too small, the only keys that do anything are those that quit.
pub fn handle_at_notice() {
  if is_typed('q') { ui.quit() }
  _ = ui.is_pressed(:char('z'), mods: :ctrl)  // Unless it's taken, this suspends the program.
}

fn handle_props(edit puzzle: Puzzle) {
  if ui.is_pressed(:tab) { puzzle.select_next() }
  if ui.is_pressed(:tab, mods: :shift) { puzzle.select_previous() }
  for at, digit in "123456789".char_list() {
    if ui.is_pressed(:char(digit)) { puzzle.select(at) }
  }

  for (key, move) in arrows {
    if ui.is_pressed(key) { puzzle.move(move) }
    if ui.is_pressed(key, mods: :shift) { puzzle.stride(move) }
  }

  for (letter, move) in letters {
    if is_typed(letter) { puzzle.move(move) }
  }

  if is_typed('h') { puzzle.ask_for_help() }
}

// Caps Lock makes no difference, so a capital counts as its small letter.
fn is_typed(letter: Char) -> Bool {
  ui.is_pressed(:char(letter)) or ui.is_pressed(:char(letter.upper_ascii()))
}
