// Helpers for the scripts that play the built program on a terminal of its own.
import exec
import settings
import tasks
import extra/tui

pub type Game { child: exec.Child, screen: tui.Pane }

pub fn program() -> Path { settings.path("PROGRAM") else panic("PROGRAM isn't set") }

pub fn on_terminal(columns: tui.Dimension, rows: tui.Dimension) -> exec.Start {
  exec.Start { input: :terminal, output: :terminal, rows, columns, input_permit: exec.any_input() }
}

// Starts the program, and waits for it to show the text.
pub fn Game.start(command: exec.Command, options: exec.Start, shown: Str) -> Game {
  :started(child) = exec.start(command, options) else panic("it didn't start")
  var game = Game { child, screen: tui.Pane.new(options.columns, options.rows, 0) }
  game.press("", shown)
  game
}

// Types the keys, and then plays the program's output on the screen until that shows the text.
pub fn Game.press(edit self, keys: Str, shown: Str) {
  terminal = Exec.stream(@child, :input) else panic("it has no terminal")
  terminal.add(keys.bytes)
  while not @screen.frame(0).text().contains(shown) {
    output = tasks.limit_waits(10s, () => terminal.next()) catch _ { none }
    _ = @screen.push(output else panic("it didn't show {shown}, but {@screen.frame(0).text()}"))
  }
}

// Presses q and checks the exit code. Returns the lines that follow once the terminal is back.
pub fn Game.quit(self, code: u8) -> List<Text> {
  terminal = Exec.stream(@child, :input) else panic("it has no terminal")
  terminal.add("q".bytes)

  // It can't end while the terminal's buffer is full, so its output is read first.
  var output = List<u8>()
  while tasks.limit_waits(10s, () => terminal.next()) is some(more) { output.extend(more) }
  if not (exec.wait_for_end(@child) is :exited(found) and found == code) {
    panic("it didn't exit with {code}")
  }

  said = (output.cut_bytes("\x1b[?1049l").1 else panic("it kept the screen")).utf8_lossy()
  said.lines().map(line => "{line}")
}
