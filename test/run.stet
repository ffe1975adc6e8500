// Plays the built program, PROGRAM, on a terminal of its own: the first figure by hand, and the
// rest with help. It does that on an ordinary terminal and on a very large one.
import exec
import net
import settings
import tasks
import extra/tui

// Plays the program's output on `screen`, which is a terminal emulator, until that shows `text`.
fn wait_for(terminal: net.Conn, edit screen: tui.Pane, text: Str) {
  while not screen.frame(0).text().contains(text) {
    output = tasks.limit_waits(10s, () => terminal.next()) catch _ { none }
    _ = screen.push(output else panic("it didn't show {text}, but {screen.frame(0).text()}"))
  }
}

const right = "\x1b[C"
const down = "\x1b[B"
const left = "\x1b[D"
const up = "\x1b[A"

fn main() {
  play(80, 24)
  play(400, 110)
}

fn play(columns: tui.Dimension, rows: tui.Dimension) {
  program = settings.text("PROGRAM") else panic("PROGRAM isn't set")
  options = exec.Start {
    input: :terminal,
    output: :terminal,
    rows,
    columns,
    input_permit: exec.any_input(),
  }

  :started(child) = exec.start("{program} --no-save", options) else panic("it didn't start")
  terminal = Exec.stream(child, :input) else panic("it has no terminal")
  var screen = tui.Pane.new(columns, rows, 0)
  wait_for(terminal, edit screen, "The Cottage")
  walls = "1" + right.repeat(16) + down.repeat(21) + "++++"
  roof = "2" + left.repeat(11) + up.repeat(17) + "+"
  chimney = "3zzzzzz+" + left.repeat(8) + down.repeat(7)

  // Nothing is drawn until a burst of keys is over, so each prop has a burst of its own.
  for (keys, shown) in [(walls, "near 4/8"), (roof, "near 2/8")] {
    terminal.add(keys.bytes)
    wait_for(terminal, edit screen, shown)
  }

  terminal.add(chimney.bytes)
  wait_for(terminal, edit screen, "The Cottage, all your own work")

  terminal.add("\rhhhhhhh".repeat(5).bytes)
  wait_for(terminal, edit screen, "That's the whole show.")
  terminal.add("q".bytes)

  // Read to the end, since it can't end while the terminal's buffer is full.
  while tasks.limit_waits(10s, () => terminal.next()) is not none {}
  if not exec.wait_for_end(child) is :exited(0) { panic("it didn't end cleanly") }
}
