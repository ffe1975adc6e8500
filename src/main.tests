// These tests run the real main on a fake terminal. Time is simulated, so waiting takes no time.
import sockets { FakeSignals }
import system { FakeDisk, FakeEnv, FakeLog, FakeStdin, FakeStdout }
import unix { FakeProcess, FakeTerminal }
import extra/tui

fn env_with_home() -> FakeEnv {
  var env = FakeEnv.new()
  env.vars["HOME"] = "."
  env
}

with Env = env_with_home(),
  Fs, Disk, FileInfo, FileControl = FakeDisk.new(),
  Log = FakeLog.new(),
  Process = FakeProcess.new(),
  Signals = FakeSignals.new(),
  Stdin = FakeStdin { input: [], stays_open: true },
  Stdout, Console = FakeStdout.new(),
  Terminal = FakeTerminal.new()

// Returns what was on the screen just before the program left it.
fn last_screen() -> Text {
  var pane = tui.Pane.new(80, 24, 0)
  _ = pane.push(Stdout.out.cut_bytes("\x1b[?1049l").0)
  pane.frame(0).text()
}

test "q quits, and the terminal is put back" {
  // If the q were lost, the program would rightly keep running.
  run_as_written()
  Stdin.after(2s, each("q", "Q"))
  expect main() == 0 and Terminal.mode is :normal
  expect Stdout.out.contains("The Cottage") and Stdout.out.contains("1/6")
}

test "Ctrl-C isn't a success" {
  run_as_written()
  Stdin.after(1s, "\x03")
  expect main() == 130
}

test "q and Ctrl-C quit from the notice in a small window, and the terminal is put back" {
  run_as_written()
  (typed, code) = each(("q", 0), ("\x03", 130))
  (Terminal.columns, Terminal.rows) = (50, 16)
  Stdin.after(1s, typed)
  expect main() == code and Terminal.mode is :normal
  expect last_screen().trim() == "Make the window at least 72 by 22. It's 50 by 16\nnow. q quits."
}

test "the notice and the game follow a resize, with no key pressed" {
  run_as_written()
  (from, to, shown) = each(
    ((80, 24), (71, 22), "It's 71 by 22 now."),
    ((50, 16), (72, 21), "It's 72 by 21 now."),
    ((50, 16), (72, 22), "The Cottage"),
  )

  (Terminal.columns, Terminal.rows) = from
  Terminal.after(1s, to.0, to.1)
  Signals.after(1s, :winch)
  Signals.after(2s, :term)
  _ = main()
  expect last_screen().contains(shown)
}

test "Ctrl-Z suspends the game, but not the notice" {
  run_as_written()
  (columns, times_entered) = each((80, 2), (50, 1))
  Terminal.columns = columns
  Stdin.after(1s, "\x1a")
  Stdin.after(2s, "q")
  expect main() == 0 and Stdout.out.utf8_lossy().count("\x1b[?1049h") == times_entered
}

test "a terminal that reports no size still plays" {
  run_as_written()
  (Terminal.columns, Terminal.rows) = (0, 0)
  Stdin.after(1s, "q")
  expect main() == 0 and last_screen().contains("The Cottage")
  expect not last_screen().contains("Make the window")
}

test "the terminal is put back after SIGTERM" {
  run_as_written()  // If the signal were lost, the program would rightly keep running.
  Signals.after(1s, :term)
  _ = main()
  expect Terminal.mode is :normal and Signals.exit_signal == :term
}

test "it says so if there's no terminal" {
  Terminal.attached = false
  expect main() == 1 and Log.lines.any(line => line.contains("can't use the terminal"))
}

test "with NO_COLOR, the figure and the spill are told apart by glyphs" {
  run_as_written()
  Env.vars["TERM"] = "xterm-256color"
  Env.vars["NO_COLOR"] = "1"
  Stdin.after(1s, "q")
  expect main() == 0 and Stdout.out.contains("░░░░") and Stdout.out.contains("xxxx")
}

test "a terminal that has color gets pixels, and not glyphs" {
  run_as_written()
  Env.vars["TERM"] = each("xterm", "xterm-256color")
  Stdin.after(1s, "q")
  expect main() == 0 and Stdout.out.contains("▀") and not Stdout.out.contains("░")
}

test "with no HOME and neither option, it's a usage error" {
  Env.vars.clear()
  expect main() == 2 and Log.lines.any(line => line.contains("there's no HOME"))
}

test "a change is saved before Ctrl-Z suspends the game" {
  run_as_written()
  Stdin.after(1s, "h\x1a")
  Stdin.after(2s, "q")
  always(
    () => Fs.files.has(".shadow-theater") or not Stdout.out.contains("\x1b[?1049l"),
    () => { expect main() == 0 },
  )
}
