// These tests run the real main again and again on a simulated machine, with nothing in the way of
// its saves. For those where something is, see hindered.tests.
import server/scenarios { read_file_bytes, run_command, wait }
import ./machine { Leaving, all_files, begin, expect_next_game, leave, on_machine, press, quit }
import ./main as program

test "quitting after every key makes no difference" with scenarios {
  on_machine(() => {
    for (keys, shown) in [
      ("hhhrhuu", "The Cottage, with 4 helping hands"),
      ("yy", "uncovered 42% ██ spill 28%"),
      ("hh", "The Cottage, with 3 helping hands"),
    ] {
      for key in keys.chars { quit(begin(), "{key}") }
      expect_next_game("", shown)
    }

    expect read_file_bytes(".shadow-theater") is not none
  })
}

test "with no HOME, it needs one of the options, which --help explains" with scenarios {
  scenarios.run(program.main, autostart: false, settings: ["HOME="], () => {
    expect run_command("", has_terminal: true).exit_code == 2
    for options in ["--save a", "--no-save"] { quit(begin(options), "h") }
    help = run_command("--help").stdout
    expect ["--save FILE", "--no-save", ".shadow-theater"].all(words => help.contains(words))
  })
}

test "--no-save plays a new game, and writes nothing" with scenarios {
  on_machine(() => {
    quit(begin(), "n")
    before = all_files()
    game = begin("--no-save")
    expect press(game, "h").contains("1/6")
    quit(game, "h")
    expect all_files() == before
  })
}

test "the game is kept however it ends" with scenarios {
  how = each(Leaving.all)
  on_machine(() => {
    first = begin()
    first.type_text("hhh\r2zzzu")
    wait(10ms)
    leave(first, how)

    game = begin()
    expect press(game, "").starts_with("★☆☆☆☆☆ 2/6") and press(game, "").contains("turn 30°")
    expect press(game, "y").contains("turn 45°")
    expect press(game, "uuuu").contains("turn 0°") and press(game, "").starts_with("★☆☆☆☆☆")
    expect press(game, "p").contains("The Cottage, with 3 helping hands")
    expect press(game, "u").starts_with("☆☆☆☆☆☆")
    quit(game)
  })
}

test "nothing is saved while nothing changes" with scenarios {
  on_machine(() => {
    quit(begin(), "1uyr-")
    expect read_file_bytes(".shadow-theater") is none

    game = begin()
    _ = press(game, "hhh")
    scenarios.remove_file(".shadow-theater")
    _ = press(game, "zhy")
    quit(game)
    expect read_file_bytes(".shadow-theater") is none
  })
}

test "keys that never stop don't put off a save" with scenarios {
  on_machine(() => {
    game = begin()
    for _ in 0..3 {
      before = read_file_bytes(".shadow-theater")
      for _ in 0..10 {
        game.type_text("z")
        wait(50ms)
      }

      expect read_file_bytes(".shadow-theater") != before
    }

    quit(game)
  })
}
