// Saves the game soon after it changes, in a task of its own, so that no key waits for the disk.
import screen_io { ScreenIo }
import tasks
import ./problem { Problem }
import ./save_file { SaveFile }
import ./saved_game { SavedGame }

// The changes that come within this time, as from a key that's held down, share one save.
const pause = 100ms

const change_noted = tasks.Notify.new()
const save_ended = tasks.Notify.new()
pub const problem_changed = tasks.Notify.new()

// What the view and the saving task share. A game that isn't kept has neither that task nor this.
pub shared port Autosave = Backlog { note, is_due, problem, latest, end_save }

pub type Backlog {
  game: SavedGame,
  changes: Size = 0,
  changes_tried: Size = 0,   // How many of those the last save had, whether or not it succeeded.
  failure: Problem? = none,  // Why the last save failed, if it did.
}

// The game that play begins with needs no saving.
pub fn Backlog.new(take game: SavedGame) -> Backlog { Backlog { game } }

pub fn Backlog.note(edit self, take game: SavedGame) {
  if game == @game { return }
  @game = game
  @changes += 1
  change_noted.wake_all()
}

pub fn Backlog.is_due(self) -> Bool { @changes_tried < @changes }

pub fn Backlog.problem(self) -> Problem? { @failure }

pub fn Backlog.latest(self) -> (SavedGame, Size) { (@game, @changes) }

pub fn Backlog.end_save(edit self, changes: Size, failure: Problem?) {
  if failure != @failure { problem_changed.wake_all() }
  (@changes_tried, @failure) = (changes, failure)
  save_ended.wake_all()
}

// Nothing can be saved while the program is suspended, so this has Ctrl-Z wait for the save.
pub data SavingScreen {}

pub SavingScreen is ScreenIo {
  forward size, palette, is_full_screen, hold, release, draw, write, read, wait_for_resize

  fn suspend(self) -> ScreenIo.suspend {
    _ = save_ended.wait_until(() => not Autosave.is_due())
    ScreenIo.suspend()
  }
}

// Saves the changes that are noted until it's canceled, and then whatever isn't saved yet.
pub fn run(edit file: SaveFile) {
  while change_noted.wait_until(() => Autosave.is_due()) and tasks.sleep(pause) is :woke {
    save(edit file)
  }

  if Autosave.is_due() or Autosave.problem() is not none { save(edit file) }
}

fn save(edit file: SaveFile) {
  (game, changes) = Autosave.latest()
  var failure: Problem? = none
  tasks.uncanceled(forever, () => file.save(game)) catch problem { failure = problem }
  Autosave.end_save(changes, failure)
}
