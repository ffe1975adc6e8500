// The file that a game is kept in. Only one running game may use it at a time.
import file_details
import io
import ./denials
import ./figures
import ./links
import ./lock { Lock }
import ./own_games { OwnGames }
import ./problem { Problem }
import ./saved_game { SavedGame, heading }

pub type SaveFile {
  pub readonly path: Path,
  lock: Lock = Lock.new(),
  own_games: OwnGames = OwnGames.only(none),
}

pub fn SaveFile.new(path: Path) -> SaveFile { SaveFile { path } }

// Keeps other games out, and returns the saved game, or none if there's no file yet.
pub fn SaveFile.open(edit self) -> SavedGame? {
  claim never uses files except [files.read, Lock.hold]
  claim if succeeds { @own_games.last_seen == result }

  // A file that's refused gets no lock file beside it.
  _ = load(@path)

  // Where no lock can be made, the game can still be played, and each save tries the lock again.
  @lock.hold(@path) catch :unwritable(_) | :bad_lock(_, _) {}

  // Another game may have saved just before it gave up the lock.
  found = load(@path)
  @own_games = OwnGames.only(found)
  found
}

pub fn SaveFile.save(edit self, game: SavedGame) {
  // It only writes over its own game, and never one that another game is using.
  claim before io.save(path, _, _) {
    Lock.hold returned _
      and last load(path) returned found
      and (found is none or (old @own_games).has(found))
  }

  // Nothing becomes its own but the game that it's saving, and then no earlier one is.
  claim every other: SavedGame {
    not @own_games.has(other) or (old @own_games).has(other) or other == game
  }

  claim if succeeds {
    every other: SavedGame { @own_games.has(other) == (other == game) }
  }

  claim if succeeds { io.save returned _ }
  claim never uses files except [
    files.read,
    Lock.hold,
    links.target_of,
    denials.check_save,
    io.save,
  ]

  @lock.hold(@path)

  // A backup may have been copied here, or another game may have run while the lock wasn't held.
  if load(@path) is some(found) { @own_games.recognize(found) }
  denials.check_save(links.target_of(@path)) catch io.Error(e) { fail Problem.in_writing(e) }
  @write(game)
}

// Replaces the file, and notes which games it may now hold.
fn SaveFile.write(edit self, game: SavedGame) {
  io.save(@path, saved_game.encode(game)) catch e {
    if e.reason is :other { @own_games.add_maybe_written(game) }  // The disk failed partway.
    fail Problem.in_writing(e)
  }

  @own_games = OwnGames.only(game)
}

fn load(path: Path) -> SavedGame? {
  contents = {
    // The heading is read first, since some other kind of file may be huge.
    file = file_details.open_regular_file(path)
    if file.read_exact(0, heading.size) != heading.bytes { fail Problem.not_a_game }
    file.read_all()
  } catch io.Error(e) {
    if e.reason is :missing { return none }
    fail Problem.unreadable(e.reason)
  }

  game = saved_game.decode(contents) else fail Problem.damaged
  if not game.fits(figures.all) { fail Problem.damaged }
  game
}
