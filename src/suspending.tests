// These tests press Ctrl-Z in the real main, on a simulated machine.
import server/scenarios { HostProcess, wait, write_file }
import ./keyboard { codes_for }
import ./machine { all_files, begin, leave, make_folder, on_machine, press, quit, rename }

// Presses Ctrl-Z straight after these keys, and once the shell has the terminal, does as fg does.
fn suspend_and_resume(game: HostProcess, typed_first: Str) {
  before = game.terminal_output().size
  game.type_text("{codes_for(typed_first)}\x1a")
  wait(1s)
  expect game.terminal_output()[before..].contains("\x1b[?1049l")
  game.signal(:cont)
}

test "Ctrl-Z suspends a game that isn't kept, and it carries on afterward" with scenarios {
  on_machine(() => {
    before = all_files()
    game = begin("--no-save")
    suspend_and_resume(game, "←")
    suspend_and_resume(game, "z")
    expect press(game, "").contains("turn 15°")
    expect press(game, "u").contains("turn 0°")
    quit(game)

    for (typed, shown) in [("\t", "1/6"), ("hhh", "The Cottage, with 3 helping hands")] {
      other = begin("--no-save")
      suspend_and_resume(other, typed)
      expect press(other, "").contains(shown)
      quit(other)
    }

    expect all_files() == before
  })
}

type Keeping = kept | not_kept | folder_gone | file_replaced | disk_full | disk_failing

fn game_that_is(keeping: Keeping) -> HostProcess {
  make_folder("d")
  game = begin(if keeping is :not_kept { "--no-save" } else { "--save d/a" })
  match keeping {
    :kept | :not_kept => {}
    :folder_gone => rename("d", "away")
    :file_replaced => write_file("d/a", "hello")
    :disk_full => scenarios.set_disk_fault(:full)
    :disk_failing => scenarios.set_disk_fault(:error)
  }

  game
}

test "however a game is kept, Ctrl-Z suspends it after any key, and loses nothing" with scenarios {
  set_time_limit(120s)
  keeping = each(Keeping.all)
  on_machine(() => {
    game = game_that_is(keeping)
    never_suspended = begin("--no-save")
    for typed in ["", "\t", "←", "z", "u", "y", "r", "n", "p", "h", "hh", "\r"] {
      suspend_and_resume(game, typed)
      never_suspended.type_text(codes_for(typed))
      wait(10s)  // Any curtain call is over by now.
      expect press(game, "").replace(" Not saved", "") == press(never_suspended, "")
    }

    expect press(game, "").contains("Not saved") == not (keeping is :kept | :not_kept)
    for running in [game, never_suspended] { leave(running, :ctrl_c) }
  })
}
