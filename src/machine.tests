// Helpers for the tests that play the real main on a simulated machine.
import file_details
import io
import extra/tui { Frame }
import server/scenarios { HostProcess, main_host, start_command, wait }
import ./keyboard { codes_for }
import ./main as program

pub fn on_machine(scene: fn()) {
  scenarios.run(program.main, autostart: false, settings: ["HOME=."], scene)
}

pub fn screen_of(game: HostProcess) -> Frame {
  var pane = tui.Pane.new(80, 24, 0)
  _ = pane.push(game.terminal_output().bytes)
  pane.frame(0)
}

// Returns the words that are on the screen a second later.
pub fn press(game: HostProcess, typed: Str) -> Text {
  game.type_text(codes_for(typed))
  wait(1s)
  screen_of(game).text().words().list().join(" ")
}

pub fn begin(arguments: Str = "") -> HostProcess {
  game = start_command(arguments, has_terminal: true)
  wait(10ms)
  expect game.terminal_output().contains("/6")
  game
}

pub fn quit(game: HostProcess, typed_first: Str = "") {
  game.type_text("{codes_for(typed_first)}q")
  expect game.wait_for_exit(1s) == 0
}

// Returns the lines that a game printed once the terminal was back.
pub fn last_words(game: HostProcess) -> List<Text> {
  output = game.terminal_output()
  said = output.cut_text("\x1b[?1049l").1 else panic("it kept the screen")
  said.lines().map(line => "{line}")
}

fn quit_and_read(game: HostProcess) -> (Int?, List<Text>) {
  game.type_text("q")
  (game.wait_for_exit(1s), last_words(game))
}

pub fn quit_silently(game: HostProcess) { expect quit_and_read(game) == (0, []) }

pub fn quit_unsaved(game: HostProcess, reason: Str) {
  expect quit_and_read(game) == (1, ["shadow-theater: the game wasn't saved: {reason}"])
}

pub type Leaving = q | ctrl_c | sigterm | hangup | closed_input | kill | power_cut | q_at_notice

pub fn leave(game: HostProcess, how: Leaving) {
  match how {
    :q => quit(game)
    :ctrl_c => game.type_text("\x03")
    :sigterm => game.signal(:term)
    :hangup => game.signal(:hup)
    :closed_input => game.close_input()
    :kill | :power_cut => {
      wait(1s)
      if how is :kill { game.signal(:kill) } else { scenarios.power_loss() }
    }
    :q_at_notice => {
      game.resize(50, 16)
      quit(game, "uu")
    }
  }

  expect game.wait_for_exit(1s) is not none
}

pub fn expect_next_game(arguments: Str, shown: Str, after_typing: Str = "") {
  game = begin(arguments)
  expect press(game, after_typing).contains(shown)
  quit_silently(game)
}

// It says one line, and writes nothing else to the terminal.
pub fn expect_refusal(file: Str, reason: Str) {
  game = start_command("--save {file}", has_terminal: true)
  expect game.wait_for_exit(1s) == 1
  expect game.terminal_output().lines() == ["shadow-theater: {file} {reason}"]
}

pub fn all_files() -> Map<Text, List<u8>> { main_host().edit_disk(disk => copy disk.files) }

pub fn rename(from: Path, to: Path) {
  main_host().run_function(() => io.rename(from, to) catch e { panic("{e}") })
}

pub fn make_folder(path: Path) {
  main_host().run_function(() => io.make_folders(path) catch e { panic("{e}") })
}

pub fn chmod(path: Path, mode: Int) {
  main_host().run_function(() => file_details.chmod(path, mode) catch e { panic("{e}") })
}

pub fn make_link(target: Path, at: Path) {
  main_host().run_function(() => file_details.make_symlink(target, at) catch e { panic("{e}") })
}
