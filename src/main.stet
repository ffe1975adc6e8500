// shadow-theater
//
// Runs the puzzle on the terminal until the player quits, and keeps the game for next time.
import cli
import io
import screen_io { ScreenIo }
import settings
import tasks
import terminal
import extra/term_ui as ui
import ./autosave { Autosave, Backlog, SavingScreen }
import ./figures
import ./picture { Medium }
import ./save_file { SaveFile }
import ./saved_game { SavedGame }
import ./show { Show }
import ./view

// Slide and turn props between a lamp and a screen until their shadow matches a figure.
data Options {
  save: cli.File?,  // keep the game in FILE, and not in .shadow-theater in your HOME folder
  no_save: Bool,    // play a new game, and read and write nothing
} where save is none or not no_save, "--save and --no-save can't both be given"

Options is cli.Cli { save as "--save FILE" }

// How long the program has to finish after a signal such as SIGTERM.
const time_to_stop = 5s

pub fn main() -> u8 {
  kept_in = chosen_file() catch e { return cli.report(e) }
  match take kept_in {
    some(file) => play_and_save(file)
    none => play_without_saving()
  } catch e {
    io.report(1, "shadow-theater: can't use the terminal: {e}")
  }
}

// Returns none if the game isn't to be kept.
fn chosen_file() -> SaveFile? {
  options = cli.read<Options>("shadow-theater")
  if options.no_save { return none }
  if options.save is some(file) { return SaveFile.new(file.path()) }
  at_home = settings.path("HOME/.shadow-theater") catch e {
    fail cli.invalid("shadow-theater", "{e}")
  }

  SaveFile.new(
    at_home else fail cli.invalid("shadow-theater", "there's no HOME, so give --save or --no-save")
  )
}

fn play_without_saving() -> u8 {
  var show = Show.new(figures.all)
  ending = on_terminal((screen, medium) => with ScreenIo = screen.io() {
    ui.run(edit show, (edit draft, edit provider) => with ui.View = edit provider {
      view.draw(edit draft, medium, screen.size(), is_unsaved: false)
    })
  })

  exit_code(ending, on_quit: 0)
}

fn play_and_save(take file: SaveFile) -> u8 {
  saved = file.open() catch problem {
    return io.report(1, problem.line("shadow-theater", file.path))
  }

  show = if saved is some(game) { game.resume(figures.all) } else { Show.new(figures.all) }
  with Autosave = Backlog.new(SavedGame.of(show)) {
    // The last save comes before the terminal is put back, so a second Ctrl-C can't cut it short.
    ending = on_terminal((screen, medium) => with ScreenIo = screen.io() {
      tasks.cancel_when_with(
        edit file,
        () => play_noting_changes(show, screen, medium),
        (edit lent) => autosave.run(edit lent),
      )
    })

    problem = Autosave.problem() else return exit_code(ending, on_quit: 0)
    code = io.report(1, problem.line("shadow-theater: the game wasn't saved", file.path))
    exit_code(ending, on_quit: code)
  }
}

fn play_noting_changes(take show: Show, screen: terminal.Screen, medium: Medium) -> ui.Ending {
  options = ui.Options { redraw_on: autosave.problem_changed }
  with ScreenIo = SavingScreen {} {
    ui.run(edit show, options, (edit draft, edit provider) => with ui.View = edit provider {
      view.draw(edit draft, medium, screen.size(), is_unsaved: Autosave.problem() is not none)
      Autosave.note(SavedGame.of(draft))
    })
  }
}

// Takes over the terminal until `play` ends, and then puts it back.
fn on_terminal(play: fn(terminal.Screen, Medium) -> ui.Ending) -> ui.Ending {
  (ending, received) =
    terminal.full_screen(time_to_stop, screen => play(screen, Medium.of(terminal.palette(:output))))

  // If a signal stopped the program, it exits by that signal once main has returned.
  if received is some(signal) { Signals.exit_with_signal(signal) }
  ending
}

fn exit_code(ending: ui.Ending, on_quit: u8) -> u8 {
  match ending {
    :quit => on_quit
    :interrupted => 130  // as a shell reports Ctrl-C
  }
}
