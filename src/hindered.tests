// These tests play the real main while something gets in the way of its saves: a file that it can't
// open, another game, a backup, the lock file, a missing folder or the disk.
import file_details
import io
import server/scenarios {
  HostProcess, main_host, read_file_bytes, remove_file, run_command, start_command, wait,
  write_file,
}
import ./machine {
  Leaving, all_files, begin, chmod, expect_next_game, expect_refusal, last_words, leave,
  make_folder, make_link, on_machine, press, quit, quit_silently, quit_unsaved, rename, screen_of,
}

fn contents_of(file: Str) -> List<u8> { read_file_bytes(file) else panic("there's no {file}") }

// A file that can't be opened.

test "a file that can't be opened is named, and no file changes" with scenarios {
  on_machine(() => {
    quit(begin("--save a"), "h")
    var contents = contents_of("a")
    write_file("half", contents[..contents.size / 2])
    contents[contents.size / 2] ^= 1
    write_file("flipped", contents)
    write_file("empty", "")
    write_file("hello", "hello")

    before = all_files()
    for file in ["half", "flipped"] { expect_refusal(file, "is damaged") }
    for file in ["empty", "hello"] { expect_refusal(file, "is not a saved game") }
    expect_refusal("nowhere/a", "is in a folder that's missing")
    expect run_command("--save a --no-save", has_terminal: true).exit_code == 2
    expect all_files() == before
  })
}

test "a file that's overwritten with text during play is named, and left alone" with scenarios {
  (file, named) = each(("j", "j"), ("j+k", `"j+k"`))
  on_machine(() => {
    game = begin("--save {file}")
    _ = press(game, "z")
    write_file(file, "hello")
    expect press(game, "z").contains("Not saved")
    quit_unsaved(game, "{named} is not a saved game")
    expect contents_of(file) == "hello".bytes
  })
}

// Another game, or a backup.

test "only one game at a time may use a file, and a kill frees it" with scenarios {
  on_machine(() => {
    first = begin("--save a")
    expect_refusal("a", "is in use by another game")
    _ = press(first, "n")
    expect read_file_bytes("a") is not none
    expect_refusal("a", "is in use by another game")
    for options in ["--save b", "--no-save"] { quit(begin(options), "h") }

    leave(first, :kill)
    expect_next_game("--save a", "2/6")
  })
}

test "two long names that differ only in the last letter each have their own lock" with scenarios {
  (name, other_name) = ("a".repeat(250), "a".repeat(249) + "b")
  on_machine(() => {
    first = begin("--save {name}")
    _ = press(first, "z")
    second = start_command("--save {name}", has_terminal: true)
    expect second.wait_for_exit(1s) == 1
    expect second.terminal_output().lines()
      == ["shadow-theater: \"{name}\" is in use by another game"]

    other = begin("--save {other_name}")
    _ = press(other, "zz")
    for game in [first, other] { quit_silently(game) }
    expect_next_game("--save {name}", "turn 15°")
    expect_next_game("--save {other_name}", "turn 30°")
  })
}

test "a game that began in an unwritable folder spares a star that's won there" with scenarios {
  on_machine(() => {
    make_folder("d")
    chmod("d", 0o555)
    first = begin("--save d/g")
    expect press(first, "z").contains("Not saved")
    chmod("d", 0o755)
    quit(begin("--save d/g"), "hhh")
    quit_unsaved(first, "d/g was changed by something else")
    expect_next_game("--save d/g", "★☆☆☆☆☆")
  })
}

test "a backup that's copied onto the file is spared until it's moved away" with scenarios {
  on_machine(() => {
    quit(begin("--save backup"), "hhh")
    game = begin("--save a")
    _ = press(game, "z")
    write_file("a", contents_of("backup"))
    expect press(game, "z").contains("Not saved")
    expect contents_of("a") == contents_of("backup")
    rename("a", "away")
    expect not press(game, "z").contains("Not saved")
    quit_silently(game)
    expect_next_game("--save a", "turn 45°")
  })
}

test "an exact copy is saved over, but not a game that got past a deleted lock" with scenarios {
  on_machine(() => {
    first = begin("--save b")
    _ = press(first, "z")
    write_file("copy", contents_of("b"))
    rename("copy", "b")
    expect not press(first, "z").contains("Not saved")

    remove_file("b.in-use")
    second = begin("--save b")
    expect press(second, "").contains("turn 30°")
    quit(second, "z")
    expect press(first, "x").contains("Not saved")
    quit_unsaved(first, "b was changed by something else")
    expect_next_game("--save b", "turn 45°")
  })
}

// The lock file.

test "a read-only lock file stops no save, and still keeps a second game out" with scenarios {
  on_machine(() => {
    quit(begin("--save g"), "z")
    chmod("g.in-use", 0o444)
    game = begin("--save g")
    expect_refusal("g", "is in use by another game")
    game.type_text("hhh")
    quit_silently(game)
    expect_next_game("--save g", "★☆☆☆☆☆")
  })
}

test "a write-only lock file stops no save, and still keeps a second game out" with scenarios {
  on_machine(() => {
    quit(begin("--save g"), "z")
    chmod("g.in-use", 0o200)
    game = begin("--save g")
    expect_refusal("g", "is in use by another game")
    game.type_text("z")
    quit_silently(game)
    expect_next_game("--save g", "turn 30°")
  })
}

test "a folder in place of the lock file is named as the fault" with scenarios {
  on_machine(() => {
    quit(begin("--save g"), "z")
    remove_file("g.in-use")
    make_folder("g.in-use")
    before = contents_of("g")
    game = begin("--save g")
    expect press(game, "z").contains("Not saved")
    quit_unsaved(game, "g.in-use can't be written: it's a folder")
    expect contents_of("g") == before
  })
}

type Leftover = nothing | file(mode: Int) | folder | link | pipe

fn put(leftover: Leftover, path: Path) {
  io.remove(path)
  match leftover {
    :nothing => {}
    :file(mode) => {
      io.save(path, "")
      file_details.chmod(path, mode)
    }
    :folder => io.make_folders(path)
    :link => file_details.make_symlink("g", path)
    :pipe => file_details.make_pipe(path, 0o644)
  }
}

test "whatever has the lock file's name, a game is saved or names what's at fault" with scenarios {
  cases: List<(Leftover, Text?)> = [
    (:nothing, none),
    (:file(0o644), none),
    (:file(0o444), none),
    (:file(0), "access is denied"),
    (:folder, "it's a folder"),
    (:link, "it's a symbolic link, which isn't followed"),
    (:pipe, "it's a pipe, a socket or a device that can't be used here"),
  ]
  (leftover, fault) = cases[each(0..cases.size)]
  (file, is_folder_writable) = (each("d/g", "link"), each(true, false))
  on_machine(() => {
    make_folder("d")
    quit(begin("--save d/g"), "z")
    main_host()
      .run_function(
        () => {
          file_details.make_symlink("d/g", "link")
          put(leftover, "d/g.in-use")
        } catch e {
          panic("{e}")
        }
      )
    if not is_folder_writable { chmod("d", 0o555) }

    game = begin("--save {file}")
    if fault is none and (is_folder_writable or leftover is :file(_)) {
      expect_refusal("d/g", "is in use by another game")
    }

    expect press(game, "z").contains("Not saved") == (fault is not none or not is_folder_writable)
    if not is_folder_writable {
      quit_unsaved(game, "{file} can't be written: access is denied")
    } else if fault is some(reason) {
      quit_unsaved(game, "d/g.in-use can't be written: {reason}")
    } else {
      quit_silently(game)
    }

    expect_next_game(
      "--save {file}",
      if is_folder_writable and fault is none { "turn 30°" } else { "turn 15°" },
    )
  })
}

// A missing folder.

// Returns a game whose first step is saved in d/a, and whose second isn't, since d has gone away.
fn game_without_its_folder() -> HostProcess {
  make_folder("d")
  game = begin("--save d/a")
  expect not press(game, "h").contains("Not saved")
  rename("d", "away")
  expect press(game, "h").contains("uncovered 5% ██ spill 7% goal: 10% each Not saved")
  game
}

test "a save that failed is tried again at the next change" with scenarios {
  on_machine(() => {
    game = game_without_its_folder()
    rename("away", "d")
    expect press(game, "").contains("Not saved")
    expect not press(game, "z").contains("Not saved")
    quit(game)

    next = begin("--save d/a")
    for (typed, shown) in [
      ("", "turn 15°"),
      ("u", "spill 7%"),
      ("u", "spill 28%"),
      ("u", "spill 56%"),
    ] {
      expect press(next, typed).contains(shown)
    }

    quit(next)
  })
}

test "a save that failed is tried again at the end, and q says if that fails too" with scenarios {
  is_back_in_time = each(true, false)
  on_machine(() => {
    game = game_without_its_folder()
    if is_back_in_time {
      rename("away", "d")
      quit_silently(game)
    } else {
      quit_unsaved(game, "d/a is in a folder that's missing")
      rename("away", "d")
    }

    shown = if is_back_in_time { "spill 7%" } else { "spill 28%" }
    expect_next_game("--save d/a", shown, after_typing: "y")
  })
}

test "Ctrl-C and SIGTERM say that the last save failed, and keep their exit codes" with scenarios {
  (how, code) = each((Leaving.ctrl_c, 130), (Leaving.sigterm, 128 + 15))
  on_machine(() => {
    make_folder("d")
    game = begin("--save d/g")
    _ = press(game, "z")
    rename("d", "e")
    _ = press(game, "z")
    leave(game, how)
    expect game.exit_code() == code
    expect last_words(game)
      == ["shadow-theater: the game wasn't saved: d/g is in a folder that's missing"]
    expect_next_game("--save e/g", "turn 15°")
  })
}

test "a link into a missing folder says so, and works once the folder is there" with scenarios {
  target: Path = each("/here/usb/game", "usb/game", "second")
  on_machine(() => {
    make_folder("usb")
    make_link("usb/game", "second")
    make_link(target, "l")
    rename("usb", "away")
    before = all_files()
    expect_refusal("l", "is in a folder that's missing")
    expect all_files() == before

    rename("away", "usb")
    quit(begin("--save l"), "z")
    expect_next_game("--save usb/game", "turn 15°")
    expect main_host().run_function(() => io.stat_no_follow("l") catch _ { none })?.kind
      is some(:link)
  })
}

// The disk.

test "a slow disk holds up no key, and loses none that comes during a save" with scenarios {
  on_machine(() => {
    game = begin()
    scenarios.set_disk_fault(:slow(500ms))
    for turns in 1..=5 {
      game.type_text("z")
      wait(10ms)
      expect screen_of(game).text().contains("turn {15 * turns}°")
      wait(300ms)
    }

    game.type_text("q")
    expect game.wait_for_exit(1m) == 0
    scenarios.set_disk_fault(:ok)
    expect_next_game("", "turn 75°")
  })
}

test "whatever fails as it saves, the next game starts, and is one that was played" with scenarios {
  set_time_limit(120s)
  on_machine(() => {
    quit(begin(), "z")
    code = simulate(() => {
      game = start_command("", has_terminal: true)
      for typed in ["z", "zq"] {
        wait(1s)
        game.type_text(typed)
      }

      ended = game.wait_for_exit(1m)
      game.signal(:kill)
      ended
    })

    scenarios.power_loss()
    next = begin()
    words = press(next, "")
    expect ["turn 15°", "turn 30°", "turn 45°"].any(turn => words.contains(turn))
    if code == 0 { expect words.contains("turn 45°") }
    quit(next)
  })
}
