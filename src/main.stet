// shadow-theater
//
// Runs the puzzle on the terminal until the player quits, and keeps the game for next time.
import cli
import io
import screen_io { ScreenIo }
import settings
import terminal
import extra/term_ui as ui
import ./figures
import ./picture { Medium }
import ./save_file { SaveFile }
import ./saved_game { SavedGame }
import ./show { Show }
import ./view

// Slide and turn props between a lamp and a screen until their shadow matches a figure.
data Options {
  save: cli.File?,  // keep the game in FILE, and not in .shadow-theater in your HOME folder
  no_save: Bool,    // play a new game, and read and write nothing
} where save is none or not no_save, "--save and --no-save can't both be given"

Options is cli.Cli { save as "--save FILE" }

// How long the program has to finish after a signal such as SIGTERM.
const time_to_stop = 5s

// Takes over the terminal, runs the view until it ends, and then puts the terminal back.
fn run_on_screen(edit state: Show) -> ui.Ending {
  medium = Medium.of(terminal.palette(:output))
  (ending, received) = terminal.full_screen(time_to_stop, screen => with ScreenIo = screen.io() {
    ui.run(edit state, (edit draft, edit provider) => with ui.View = edit provider {
      view.draw(edit draft, medium, screen.size())
    })
  })

  // If a signal stopped the program, it exits by that signal once main has returned.
  if received is some(signal) { Signals.exit_with_signal(signal) }
  ending
}

// Returns none if the game isn't to be kept.
fn chosen_file() -> SaveFile? {
  options = cli.read<Options>("shadow-theater")
  if options.no_save { return none }
  if options.save is some(file) { return SaveFile.new(file.path()) }
  at_home = settings.path("HOME/.shadow-theater") catch e {
    fail cli.invalid("shadow-theater", "{e}")
  }

  SaveFile.new(
    at_home else fail cli.invalid("shadow-theater", "there's no HOME, so give --save or --no-save")
  )
}

pub fn main() -> u8 {
  var kept_in = chosen_file() catch e { return cli.report(e) }
  var state = Show.new(figures.all)
  if edit kept_in is some(file) {
    saved = file.open() catch problem {
      return io.report(1, "shadow-theater: {file.path} {problem}")
    }

    if saved is some(game) { state = game.resume(figures.all) }
  }

  at_start = SavedGame.of(state)
  ending = run_on_screen(edit state) catch e {
    return io.report(1, "shadow-theater: can't use the terminal: {e}")
  }

  var code: u8 = 0
  if edit kept_in is some(file) and SavedGame.of(state) != at_start {
    file.save(SavedGame.of(state)) catch problem {
      code = io.report(1, "shadow-theater: the game wasn't saved: {file.path} {problem}")
    }
  }

  match ending {
    :quit => code
    :interrupted => 130  // as a shell reports Ctrl-C
  }
}
