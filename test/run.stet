// Plays the built program, PROGRAM, on a terminal of its own: the first figure by hand, and the
// rest with help. It does that on an ordinary terminal and on a very large one. Then it fills
// every figure's steps, which makes the largest saved game, and comes back to that.
import exec
import io
import extra/tui
import ./playing { Game, on_terminal, program }

const right = "\x1b[C"
const down = "\x1b[B"
const left = "\x1b[D"
const up = "\x1b[A"

fn main() {
  play_the_show(80, 24)
  play_the_show(400, 110)
  io.with_temp_folder(folder => keep_the_largest_game(folder))
}

fn play_the_show(columns: tui.Dimension, rows: tui.Dimension) {
  var game = Game.start("{program()} --no-save", on_terminal(columns, rows), "The Cottage")
  walls = "1" + right.repeat(16) + down.repeat(21) + "++++"
  roof = "2" + left.repeat(11) + up.repeat(17) + "+"
  chimney = "3zzzzzz+" + left.repeat(8) + down.repeat(7)

  // Nothing is drawn until a burst of keys is over, so each prop has a burst of its own.
  game.press(walls, "near 4/8")
  game.press(roof, "near 2/8")
  game.press(chimney, "The Cottage, all your own work")
  game.press("\rhhhhhhh".repeat(5), "That's the whole show.")
  _ = game.quit(0)
}

fn keep_the_largest_game(folder: Path) {
  var game = start_kept(folder)
  for _ in 0..6 {
    game.press("n3", "turn 0°")
    turn(edit game, "z", 0, 502)
  }

  _ = game.quit(0)

  // Of 502 presses, the last two find no step. Selecting another prop shows that they're over.
  game = start_kept(folder)
  turn(edit game, "u", 502, 2)
  game.press("uu1", "turn 0°")
  game.press("3", "turn 30°")
  turn(edit game, "y", 2, 502)
  game.press("yy1", "turn 0°")
  game.press("3", "turn 330°")
  _ = game.quit(0)
}

fn start_kept(folder: Path) -> Game {
  options = exec.Start { ..on_terminal(80, 24), folder }
  Game.start("{program()} --save game", options, "The Cottage")
}

// Presses a key in short bursts, to take a prop from one number of turns to another.
fn turn(edit game: Game, key: Str, from: Int, to: Int) {
  var turns = from
  while turns != to {
    change = (to - turns).clamp(-20, 20)
    turns += change
    game.press(key.repeat(change.abs()), "turn {turns * 15 % 360}°")
  }
}
