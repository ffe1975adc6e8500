// Plays the built program, PROGRAM, on a terminal of its own: the first figure by hand, and the
// rest with help. It does that on an ordinary terminal and on a very large one. Then it fills
// every figure's steps, which makes the largest saved game, and comes back to that.
import exec
import io
import net
import settings
import tasks
import extra/tui
import ./playing { on_terminal, wait_for }

const right = "\x1b[C"
const down = "\x1b[B"
const left = "\x1b[D"
const up = "\x1b[A"

fn main() {
  play(80, 24)
  play(400, 110)
  io.with_temp_folder(folder => keep_the_largest_game(folder))
}

fn play(columns: tui.Dimension, rows: tui.Dimension) {
  program = settings.text("PROGRAM") else panic("PROGRAM isn't set")
  options = on_terminal(columns, rows)
  :started(child) = exec.start("{program} --no-save", options) else panic("it didn't start")
  terminal = Exec.stream(child, :input) else panic("it has no terminal")
  var screen = tui.Pane.new(columns, rows, 0)
  wait_for(terminal, edit screen, "The Cottage")
  walls = "1" + right.repeat(16) + down.repeat(21) + "++++"
  roof = "2" + left.repeat(11) + up.repeat(17) + "+"
  chimney = "3zzzzzz+" + left.repeat(8) + down.repeat(7)

  // Nothing is drawn until a burst of keys is over, so each prop has a burst of its own.
  for (keys, shown) in [(walls, "near 4/8"), (roof, "near 2/8")] {
    terminal.add(keys.bytes)
    wait_for(terminal, edit screen, shown)
  }

  terminal.add(chimney.bytes)
  wait_for(terminal, edit screen, "The Cottage, all your own work")

  terminal.add("\rhhhhhhh".repeat(5).bytes)
  wait_for(terminal, edit screen, "That's the whole show.")
  quit(child, terminal)
}

fn keep_the_largest_game(folder: Path) {
  var bursts = List<(Text, Text)>()
  for _ in 0..6 {
    bursts.push(("n3", "turn 0°"))
    bursts += turning("z", 0, 502)
  }

  play_in(folder, bursts)

  // Of 502 presses, the last two find no step. Selecting another prop shows that they're over.
  bursts = turning("u", 502, 2) + [("uu1", "turn 0°"), ("3", "turn 30°")]
  bursts += turning("y", 2, 502) + [("yy1", "turn 0°"), ("3", "turn 330°")]
  play_in(folder, bursts)
}

// Returns short bursts of a key that takes a prop from one number of turns to another.
fn turning(key: Str, from: Int, to: Int) -> List<(Text, Text)> {
  var bursts = List<(Text, Text)>(), turns = from
  while turns != to {
    change = (to - turns).clamp(-20, 20)
    turns += change
    bursts.push((key.repeat(change.abs()), "turn {turns * 15 % 360}°"))
  }

  bursts
}

// Starts a game that's kept in the folder. Types each burst of keys, and waits for its text.
fn play_in(folder: Path, bursts: [(Text, Text)]) {
  program = settings.text("PROGRAM") else panic("PROGRAM isn't set")
  options = exec.Start { ..on_terminal(80, 24), folder }
  :started(child) = exec.start("{program} --save game", options) else panic("it didn't start")
  terminal = Exec.stream(child, :input) else panic("it has no terminal")
  var screen = tui.Pane.new(80, 24, 0)
  wait_for(terminal, edit screen, "The Cottage")
  for (keys, shown) in bursts {
    terminal.add(keys.bytes)
    wait_for(terminal, edit screen, shown)
  }

  quit(child, terminal)
}

fn quit(child: exec.Child, terminal: net.Conn) {
  terminal.add("q".bytes)

  // Read to the end, since it can't end while the terminal's buffer is full.
  while tasks.limit_waits(10s, () => terminal.next()) is not none {}
  if not exec.wait_for_end(child) is :exited(0) { panic("it didn't end cleanly") }
}
