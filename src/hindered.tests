// These tests play the real main while something gets in the way of its saves: another game, a
// backup, a file's mode or a missing folder.
import server/scenarios { read_file_bytes, remove_file, write_file }
import ./machine {
  begin, chmod, expect_next_game, expect_refusal, make_folder, on_machine, press, quit,
  quit_silently, quit_unsaved, rename,
}

fn contents_of(file: Str) -> List<u8> { read_file_bytes(file) else panic("there's no {file}") }

test "a game that began in an unwritable folder spares a star that's won there" with scenarios {
  on_machine(() => {
    make_folder("d")
    chmod("d", 0o555)
    first = begin("--save d/g")
    expect press(first, "z").contains("Not saved")
    chmod("d", 0o755)
    quit(begin("--save d/g"), "hhh")
    quit_unsaved(first, "d/g was changed by something else")
    expect_next_game("d/g", "★☆☆☆☆☆")
  })
}

test "a backup that's copied onto the file is spared until it's moved away" with scenarios {
  on_machine(() => {
    quit(begin("--save backup"), "hhh")
    game = begin("--save a")
    _ = press(game, "z")
    write_file("a", contents_of("backup"))
    expect press(game, "z").contains("Not saved")
    expect contents_of("a") == contents_of("backup")
    rename("a", "away")
    expect not press(game, "z").contains("Not saved")
    quit_silently(game)
    expect_next_game("a", "turn 45°")
  })
}

test "an exact copy is saved over, but not a game that got past a deleted lock" with scenarios {
  on_machine(() => {
    first = begin("--save b")
    _ = press(first, "z")
    write_file("copy", contents_of("b"))
    rename("copy", "b")
    expect not press(first, "z").contains("Not saved")

    remove_file("b.in-use")
    second = begin("--save b")
    expect press(second, "").contains("turn 30°")
    quit(second, "z")
    expect press(first, "x").contains("Not saved")
    quit_unsaved(first, "b was changed by something else")
    expect_next_game("b", "turn 45°")
  })
}

test "a read-only lock file stops no save, and still keeps a second game out" with scenarios {
  on_machine(() => {
    quit(begin("--save g"), "z")
    chmod("g.in-use", 0o444)
    game = begin("--save g")
    expect_refusal("g", "is in use by another game")
    game.type_text("hhh")
    quit_silently(game)
    expect_next_game("g", "★☆☆☆☆☆")
  })
}

test "a folder in place of the lock file is named as the fault" with scenarios {
  on_machine(() => {
    quit(begin("--save g"), "z")
    remove_file("g.in-use")
    make_folder("g.in-use")
    before = contents_of("g")
    game = begin("--save g")
    expect press(game, "z").contains("Not saved")
    quit_unsaved(game, "g.in-use can't be written: it's a folder")
    expect contents_of("g") == before
  })
}
