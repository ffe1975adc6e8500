// The file that a game is kept in. Only one running game may use it at a time.
import file_details
import io
import ./denials
import ./figures
import ./links
import ./lock { Lock }
import ./problem { Problem }
import ./saved_game { SavedGame, heading }

pub type SaveFile {
  pub readonly path: Path,
  lock: Lock = Lock.new(),
  last_seen: SavedGame? = none,      // What this game last read from the file, or wrote to it.
  maybe_written: SavedGame? = none,  // What a later save had, if that failed too late to be sure.
}

pub fn SaveFile.new(path: Path) -> SaveFile { SaveFile { path } }

// Keeps other games out, and returns the saved game, or none if there's no file yet.
pub fn SaveFile.open(edit self) -> SavedGame? {
  claim never uses files except [files.read, Lock.hold]
  claim if succeeds { @last_seen == result }

  // A file that's refused gets no lock file beside it.
  _ = load(@path)

  // Where no lock can be made, the game can still be played, and each save tries the lock again.
  @lock.hold(@path) catch :unwritable(_) | :bad_lock(_, _) {}

  // Another game may have saved just before it gave up the lock.
  @last_seen = load(@path)
  @last_seen
}

pub fn SaveFile.save(edit self, game: SavedGame) {
  // It only writes over its own game, and never one that another game is using.
  claim before io.save(path, _, _) {
    Lock.hold returned _
      and last load(path) returned found
      and (found is none or (old self).owns(found))
  }

  // Nothing becomes its own but the game that it's saving, and then no earlier one is.
  claim every other: SavedGame { not @owns(other) or (old self).owns(other) or other == game }
  claim if succeeds {
    every other: SavedGame { @owns(other) == (other == game) }
  }

  claim if succeeds { io.save returned _ }
  claim never uses files except [
    files.read,
    Lock.hold,
    links.target_of,
    denials.check_save,
    io.save,
  ]

  @lock.hold(@path)

  // A backup may have been copied here, or another game may have run while the lock wasn't held.
  if load(@path) is some(found) {
    if found != @last_seen and found != @maybe_written { fail Problem.replaced }
    (@last_seen, @maybe_written) = (found, none)
  }

  denials.check_save(links.target_of(@path)) catch io.Error(e) { fail Problem.in_writing(e) }
  io.save(@path, saved_game.encode(game)) catch e {
    if e.reason is :other { @maybe_written = game }  // It may have replaced the file first.
    fail Problem.in_writing(e)
  }

  (@last_seen, @maybe_written) = (game, none)
}

spec fn SaveFile.owns(self, game: SavedGame?) -> Bool {
  game == @last_seen or game == @maybe_written
}

fn load(path: Path) -> SavedGame? {
  contents = {
    // The heading is read first, since some other kind of file may be huge.
    file = file_details.open_regular_file(path)
    if file.read_exact(0, heading.size) != heading.bytes { fail Problem.not_a_game }
    file.read_all()
  } catch io.Error(e) {
    if e.reason is :missing { return none }
    fail Problem.unreadable(e.reason)
  }

  game = saved_game.decode(contents) else fail Problem.damaged
  if not game.fits(figures.all) { fail Problem.damaged }
  game
}
