// These tests run the real main again and again, or several at once, on a simulated machine.
import server/scenarios {
  HostProcess, read_file_bytes, run_command, start_command, wait, write_file,
}
import ./keyboard { codes_for }
import ./machine { all_files, begin, expect_refusal, on_machine, press, quit, rename, screen_of }
import ./main as program

test "quitting after every key makes no difference" with scenarios {
  on_machine(() => {
    for (keys, shown) in [
      ("hhhrhuu", "The Cottage, with 4 helping hands"),
      ("yy", "uncovered 42% ██ spill 28%"),
      ("hh", "The Cottage, with 3 helping hands"),
    ] {
      for key in keys.chars { quit(begin(), "{key}") }
      game = begin()
      expect press(game, "").contains(shown)
      quit(game)
    }

    expect read_file_bytes(".shadow-theater") is not none
  })
}

test "a file that can't be opened is named, and no file changes" with scenarios {
  on_machine(() => {
    quit(begin("--save a"), "h")
    var contents = read_file_bytes("a") else panic("it wasn't saved")
    write_file("half", contents[..contents.size / 2])
    contents[contents.size / 2] ^= 1
    write_file("flipped", contents)
    write_file("empty", "")
    write_file("hello", "hello")

    before = all_files()
    for file in ["half", "flipped"] { expect_refusal(file, "is damaged") }
    for file in ["empty", "hello"] { expect_refusal(file, "is not a saved game") }
    expect_refusal("nowhere/a", "is in a folder that's missing")
    expect run_command("--save a --no-save", has_terminal: true).exit_code == 2
    expect all_files() == before
  })
}

test "with no HOME, it needs one of the options, which --help explains" with scenarios {
  scenarios.run(program.main, autostart: false, settings: ["HOME="], () => {
    expect run_command("", has_terminal: true).exit_code == 2
    for options in ["--save a", "--no-save"] { quit(begin(options), "h") }
    help = run_command("--help").stdout
    expect ["--save FILE", "--no-save", ".shadow-theater"].all(words => help.contains(words))
  })
}

test "--no-save plays a new game, and writes nothing" with scenarios {
  on_machine(() => {
    quit(begin(), "n")
    before = all_files()
    game = begin("--no-save")
    expect press(game, "h").contains("1/6")
    quit(game, "h")
    expect all_files() == before
  })
}

// Presses Ctrl-Z straight after these keys, and once the shell has the terminal, does as fg does.
fn suspend_and_resume(game: HostProcess, typed_first: Str) {
  before = game.terminal_output().size
  game.type_text("{codes_for(typed_first)}\x1a")
  wait(1s)
  expect game.terminal_output()[before..].contains("\x1b[?1049l")
  game.signal(:cont)
}

test "Ctrl-Z suspends a game that isn't kept, and it carries on afterward" with scenarios {
  on_machine(() => {
    before = all_files()
    game = begin("--no-save")
    suspend_and_resume(game, "←")
    suspend_and_resume(game, "z")
    expect press(game, "").contains("turn 15°")
    expect press(game, "u").contains("turn 0°")
    quit(game)

    for (typed, shown) in [("\t", "1/6"), ("hhh", "The Cottage, with 3 helping hands")] {
      other = begin("--no-save")
      suspend_and_resume(other, typed)
      expect press(other, "").contains(shown)
      quit(other)
    }

    expect all_files() == before
  })
}

type Leaving = q | ctrl_c | sigterm | hangup | closed_input | kill | power_cut | q_at_notice

fn leave(game: HostProcess, how: Leaving) {
  match how {
    :q => quit(game)
    :ctrl_c => game.type_text("\x03")
    :sigterm => game.signal(:term)
    :hangup => game.signal(:hup)
    :closed_input => game.close_input()
    :kill | :power_cut => {
      wait(1s)
      if how is :kill { game.signal(:kill) } else { scenarios.power_loss() }
    }
    :q_at_notice => {
      game.resize(50, 16)
      quit(game, "uu")
    }
  }

  expect game.wait_for_exit(1s) is not none
}

test "the game is kept however it ends" with scenarios {
  how = each(Leaving.all)
  on_machine(() => {
    first = begin()
    first.type_text("hhh\r2zzzu")
    wait(10ms)
    leave(first, how)

    game = begin()
    expect press(game, "").starts_with("★☆☆☆☆☆ 2/6") and press(game, "").contains("turn 30°")
    expect press(game, "y").contains("turn 45°")
    expect press(game, "uuuu").contains("turn 0°") and press(game, "").starts_with("★☆☆☆☆☆")
    expect press(game, "p").contains("The Cottage, with 3 helping hands")
    expect press(game, "u").starts_with("☆☆☆☆☆☆")
    quit(game)
  })
}

test "only one game at a time may use a file, and a kill frees it" with scenarios {
  on_machine(() => {
    first = begin("--save a")
    expect_refusal("a", "is in use by another game")
    _ = press(first, "n")
    expect read_file_bytes("a") is not none
    expect_refusal("a", "is in use by another game")
    for options in ["--save b", "--no-save"] { quit(begin(options), "h") }

    leave(first, :kill)
    next = begin("--save a")
    expect press(next, "").contains("2/6")
    quit(next)
  })
}

test "nothing is saved while nothing changes" with scenarios {
  on_machine(() => {
    quit(begin(), "1uyr-")
    expect read_file_bytes(".shadow-theater") is none

    game = begin()
    _ = press(game, "hhh")
    scenarios.remove_file(".shadow-theater")
    _ = press(game, "zhy")
    quit(game)
    expect read_file_bytes(".shadow-theater") is none
  })
}

test "keys that never stop don't put off a save" with scenarios {
  on_machine(() => {
    game = begin()
    for _ in 0..3 {
      before = read_file_bytes(".shadow-theater")
      for _ in 0..10 {
        game.type_text("z")
        wait(50ms)
      }

      expect read_file_bytes(".shadow-theater") != before
    }

    quit(game)
  })
}

test "a slow disk holds up no key, and loses none that comes during a save" with scenarios {
  on_machine(() => {
    game = begin()
    scenarios.set_disk_fault(:slow(500ms))
    for turns in 1..=5 {
      game.type_text("z")
      wait(10ms)
      expect screen_of(game).text().contains("turn {15 * turns}°")
      wait(300ms)
    }

    game.type_text("q")
    expect game.wait_for_exit(1m) == 0
    scenarios.set_disk_fault(:ok)
    next = begin()
    expect press(next, "").contains("turn 75°")
    quit(next)
  })
}

// Returns a game whose first step is saved in d/a, and whose second isn't, since d has gone away.
fn game_without_its_folder() -> HostProcess {
  write_file("d/other", "")
  game = begin("--save d/a")
  expect not press(game, "h").contains("Not saved")
  rename("d", "away")
  expect press(game, "h").contains("uncovered 5% ██ spill 7% goal: 10% each Not saved")
  game
}

test "a save that failed is tried again at the next change" with scenarios {
  on_machine(() => {
    game = game_without_its_folder()
    rename("away", "d")
    expect press(game, "").contains("Not saved")
    expect not press(game, "z").contains("Not saved")
    quit(game)

    next = begin("--save d/a")
    for (typed, shown) in [
      ("", "turn 15°"),
      ("u", "spill 7%"),
      ("u", "spill 28%"),
      ("u", "spill 56%"),
    ] {
      expect press(next, typed).contains(shown)
    }

    quit(next)
  })
}

test "a save that failed is tried again at the end, and q says if that fails too" with scenarios {
  is_back_in_time = each(true, false)
  on_machine(() => {
    game = game_without_its_folder()
    if is_back_in_time { rename("away", "d") }
    game.type_text("q")
    expect game.wait_for_exit(1s) == if is_back_in_time { 0 } else { 1 }
    last_words = game.terminal_output().cut_text("\x1b[?1049l").1 else panic("it kept the screen")
    expect last_words.contains("the game wasn't saved: d/a") == not is_back_in_time

    if not is_back_in_time { rename("away", "d") }
    next = begin("--save d/a")
    expect press(next, "y").contains(if is_back_in_time { "spill 7%" } else { "spill 28%" })
    quit(next)
  })
}

type Keeping = kept | not_kept | folder_gone | file_replaced | disk_full | disk_failing

fn game_that_is(keeping: Keeping) -> HostProcess {
  write_file("d/other", "")
  game = begin(if keeping is :not_kept { "--no-save" } else { "--save d/a" })
  match keeping {
    :kept | :not_kept => {}
    :folder_gone => rename("d", "away")
    :file_replaced => write_file("d/a", "hello")
    :disk_full => scenarios.set_disk_fault(:full)
    :disk_failing => scenarios.set_disk_fault(:error)
  }

  game
}

test "however a game is kept, Ctrl-Z suspends it after any key, and loses nothing" with scenarios {
  set_time_limit(120s)
  keeping = each(Keeping.all)
  on_machine(() => {
    game = game_that_is(keeping)
    never_suspended = begin("--no-save")
    for typed in ["", "\t", "←", "z", "u", "y", "r", "n", "p", "h", "hh", "\r"] {
      suspend_and_resume(game, typed)
      never_suspended.type_text(codes_for(typed))
      wait(10s)  // Any curtain call is over by now.
      expect press(game, "").replace(" Not saved", "") == press(never_suspended, "")
    }

    expect press(game, "").contains("Not saved") == not (keeping is :kept | :not_kept)
    for running in [game, never_suspended] { leave(running, :ctrl_c) }
  })
}

test "whatever fails as it saves, the next game starts, and is one that was played" with scenarios {
  set_time_limit(120s)
  on_machine(() => {
    quit(begin(), "z")
    code = simulate(() => {
      game = start_command("", has_terminal: true)
      for typed in ["z", "zq"] {
        wait(1s)
        game.type_text(typed)
      }

      ended = game.wait_for_exit(1m)
      game.signal(:kill)
      ended
    })

    scenarios.power_loss()
    next = begin()
    words = press(next, "")
    expect ["turn 15°", "turn 30°", "turn 45°"].any(turn => words.contains(turn))
    if code == 0 { expect words.contains("turn 45°") }
    quit(next)
  })
}
