// These tests run the real main again and again, or several at once, on a simulated machine.
import extra/tui { Frame }
import server/scenarios {
  HostProcess, main_host, read_file_bytes, run_command, start_command, wait, write_file,
}
import ./main as program

fn on_machine(scene: fn()) {
  scenarios.run(program.main, autostart: false, settings: ["HOME=."], scene)
}

fn screen_of(game: HostProcess) -> Frame {
  var pane = tui.Pane.new(80, 24, 0)
  _ = pane.push(game.terminal_output().bytes)
  pane.frame(0)
}

// Returns the words that are on the screen a second later.
fn press(game: HostProcess, typed: Str) -> Text {
  game.type_text(typed)
  wait(1s)
  screen_of(game).text().words().list().join(" ")
}

fn begin(arguments: Str = "") -> HostProcess {
  game = start_command(arguments, has_terminal: true)
  wait(10ms)
  expect game.terminal_output().contains("/6")
  game
}

fn quit(game: HostProcess, typed_first: Str = "") {
  game.type_text("{typed_first}q")
  expect game.wait_for_exit(1s) == 0
}

// It says one line, and writes nothing else to the terminal.
fn expect_refusal(file: Str, reason: Str) {
  game = start_command("--save {file}", has_terminal: true)
  expect game.wait_for_exit(1s) == 1
  expect game.terminal_output().lines() == ["shadow-theater: {file} {reason}"]
}

fn all_files() -> Map<Text, List<u8>> { main_host().edit_disk(disk => copy disk.files) }

test "quitting after every key makes no difference" with scenarios {
  on_machine(() => {
    for (keys, shown) in [
      ("hhhrhuu", "The Cottage, with 4 helping hands"),
      ("yy", "uncovered 42% ██ spill 28%"),
      ("hh", "The Cottage, with 3 helping hands"),
    ] {
      for key in keys.chars { quit(begin(), "{key}") }
      game = begin()
      expect press(game, "").contains(shown)
      quit(game)
    }

    expect read_file_bytes(".shadow-theater") is not none
  })
}

test "a file that can't be opened is named, and no file changes" with scenarios {
  on_machine(() => {
    quit(begin("--save a"), "h")
    var contents = read_file_bytes("a") else panic("it wasn't saved")
    write_file("half", contents[..contents.size / 2])
    contents[contents.size / 2] ^= 1
    write_file("flipped", contents)
    write_file("empty", "")
    write_file("hello", "hello")

    before = all_files()
    for file in ["half", "flipped"] { expect_refusal(file, "is damaged") }
    for file in ["empty", "hello"] { expect_refusal(file, "is not a saved game") }
    expect_refusal("nowhere/a", "is in a folder that's missing")
    expect run_command("--save a --no-save", has_terminal: true).exit_code == 2
    expect all_files() == before
  })
}

test "with no HOME, it needs one of the options, which --help explains" with scenarios {
  scenarios.run(program.main, autostart: false, settings: ["HOME="], () => {
    expect run_command("", has_terminal: true).exit_code == 2
    for options in ["--save a", "--no-save"] { quit(begin(options), "h") }
    help = run_command("--help").stdout
    expect ["--save FILE", "--no-save", ".shadow-theater"].all(words => help.contains(words))
  })
}

test "--no-save plays a new game, and writes nothing" with scenarios {
  on_machine(() => {
    quit(begin(), "n")
    before = all_files()
    game = begin("--no-save")
    expect press(game, "h").contains("1/6")
    quit(game, "h")
    expect all_files() == before
  })
}
