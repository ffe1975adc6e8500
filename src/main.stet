// shadow-theater
//
// Runs the puzzle on the terminal until the player quits, and keeps the game for next time.
import cli
import io
import screen_io { ScreenIo }
import settings
import tasks
import terminal
import extra/term_ui as ui
import ./autosave { Autosave, Backlog }
import ./figures
import ./picture { Medium }
import ./save_file { SaveFile }
import ./saved_game { SavedGame }
import ./show { Show }
import ./view

// Slide and turn props between a lamp and a screen until their shadow matches a figure.
data Options {
  save: cli.File?,  // keep the game in FILE, and not in .shadow-theater in your HOME folder
  no_save: Bool,    // play a new game, and read and write nothing
} where save is none or not no_save, "--save and --no-save can't both be given"

Options is cli.Cli { save as "--save FILE" }

// How long the program has to finish after a signal such as SIGTERM.
const time_to_stop = 5s

// Nothing can be saved while the program is suspended, so this has Ctrl-Z wait for the save. It's
// only for a game that `autosave.run` is saving, or that wait would never end.
type SavingScreen {}

SavingScreen is ScreenIo {
  forward size, palette, is_full_screen, hold, release, draw, write, read, wait_for_resize

  fn suspend(self) -> ScreenIo.suspend {
    autosave.wait_until_tried()
    ScreenIo.suspend()
  }
}

fn play(take show: Show, screen: terminal.Screen) -> ui.Ending {
  medium = Medium.of(terminal.palette(:output))
  options = ui.Options { redraw_on: autosave.problem_changed }
  ui.run(edit show, options, (edit draft, edit provider) => with ui.View = edit provider {
    view.draw(edit draft, medium, screen.size(), is_unsaved: Autosave.problem() is not none)
    Autosave.note(SavedGame.of(draft))
  })
}

// Takes over the terminal, runs the view until it ends, and then puts the terminal back. The last
// save comes before that, so that a second Ctrl-C can't cut it short.
fn run_on_screen(show: Show, edit kept_in: SaveFile?) -> ui.Ending {
  (ending, received) = terminal.full_screen(time_to_stop, screen => with ScreenIo = screen.io() {
    edit file = kept_in else return play(show, screen)
    tasks.cancel_when_with(
      edit file,
      () => with ScreenIo = SavingScreen {} { play(show, screen) },
      (edit lent) => autosave.run(edit lent),
    )
  })

  // If a signal stopped the program, it exits by that signal once main has returned.
  if received is some(signal) { Signals.exit_with_signal(signal) }
  ending
}

// Returns none if the game isn't to be kept.
fn chosen_file() -> SaveFile? {
  options = cli.read<Options>("shadow-theater")
  if options.no_save { return none }
  if options.save is some(file) { return SaveFile.new(file.path()) }
  at_home = settings.path("HOME/.shadow-theater") catch e {
    fail cli.invalid("shadow-theater", "{e}")
  }

  SaveFile.new(
    at_home else fail cli.invalid("shadow-theater", "there's no HOME, so give --save or --no-save")
  )
}

pub fn main() -> u8 {
  var kept_in = chosen_file() catch e { return cli.report(e) }
  var state = Show.new(figures.all)
  if edit kept_in is some(file) {
    saved = file.open() catch problem {
      return io.report(1, problem.line("shadow-theater", file.path))
    }

    if saved is some(game) { state = game.resume(figures.all) }
  }

  with Autosave = Backlog.new(SavedGame.of(state)) {
    ending = run_on_screen(state, edit kept_in) catch e {
      return io.report(1, "shadow-theater: can't use the terminal: {e}")
    }

    var code: u8 = 0
    if kept_in is some(file) and Autosave.problem() is some(problem) {
      code = io.report(1, problem.line("shadow-theater: the game wasn't saved", file.path))
    }

    match ending {
      :quit => code
      :interrupted => 130  // as a shell reports Ctrl-C
    }
  }
}
