// The file that a game is kept in. Only one running game may use it at a time.
import crc
import file_details
import io
import ./denials
import ./figures
import ./problem { Problem }
import ./saved_game { SavedGame, heading }

pub type SaveFile {
  pub readonly path: Path,
  lock: io.File? = none,
  last_seen: SavedGame? = none,      // What this game last read from the file, or wrote to it.
  maybe_written: SavedGame? = none,  // What a later save had, if that failed too late to be sure.
}

pub fn SaveFile.new(path: Path) -> SaveFile { SaveFile { path } }

// Keeps other games out, and returns the saved game, or none if there's no file yet.
pub fn SaveFile.open(edit self) -> SavedGame? {
  claim never uses files except [files.read, SaveFile.hold_lock]
  claim if succeeds { @last_seen == result }

  // A file that's refused gets no lock file beside it.
  _ = load(@path)

  // Where no lock can be made, the game can still be played, and each save tries the lock again.
  @hold_lock() catch :unwritable(_) | :bad_lock(_, _) {}

  // Another game may have saved just before it gave up the lock.
  @last_seen = load(@path)
  @last_seen
}

pub fn SaveFile.save(edit self, game: SavedGame) {
  // It only writes over its own game, and never one that another game is using.
  claim before io.save(path, _, _) {
    SaveFile.hold_lock returned _
      and last load(path) returned found
      and (found is none or (old self).owns(found))
  }

  // Nothing becomes its own but the game that it's saving, and then no earlier one is.
  claim every other: SavedGame { not @owns(other) or (old self).owns(other) or other == game }
  claim if succeeds {
    every other: SavedGame { @owns(other) == (other == game) }
  }

  claim if succeeds { io.save returned _ }
  claim never uses files except [
    files.read,
    SaveFile.hold_lock,
    with_target,
    denials.check_save,
    io.save,
  ]

  @hold_lock()

  // A backup may have been copied here, or another game may have run while the lock wasn't held.
  if load(@path) is some(found) {
    if found != @last_seen and found != @maybe_written { fail Problem.replaced }
    (@last_seen, @maybe_written) = (found, none)
  }

  with_target(@path, (folder, name) => denials.check_save(folder, name))
  io.save(@path, saved_game.encode(game)) catch e {
    if e.reason is :other { @maybe_written = game }  // It may have replaced the file first.
    fail Problem.in_writing(e)
  }

  (@last_seen, @maybe_written) = (game, none)
}

spec fn SaveFile.owns(self, game: SavedGame?) -> Bool {
  game == @last_seen or game == @maybe_written
}

fn load(path: Path) -> SavedGame? {
  contents = {
    // The heading is read first, since some other kind of file may be huge.
    file = file_details.open_regular_file(path)
    if file.read_exact(0, heading.size) != heading.bytes { fail Problem.not_a_game }
    file.read_all()
  } catch io.Error(e) {
    if e.reason is :missing { return none }
    fail Problem.unreadable(e.reason)
  }

  game = saved_game.decode(contents) else fail Problem.damaged
  if not game.fits(figures.all) { fail Problem.damaged }
  game
}

// The lock is on an empty file beside the saved one, which may not be there yet and is replaced at
// each save. It ends with the program, however that ends.
fn SaveFile.hold_lock(edit self) {
  with_target(copy @path, (folder, saved_name) => {
    name = lock_name(saved_name)
    @lock_in(folder, name) catch e {
      // The lock file is only at fault if it's there, and the folder would do.
      if e.reason is :busy or folder.stat(name) is none { fail e }
      denials.check_folder(folder)
      fail Problem.bad_lock(folder.name_of(name), e.reason)
    }
  })
}

fn SaveFile.lock_in(edit self, folder: io.Folder, name: Str) {
  // A file that's open to read can be locked too, except over NFS.
  file = if denials.may_be_planted(folder, name) {
    folder.open(name)
  } else {
    folder.open_to_write(name, durable: false) catch e {
      folder.open(name) catch _ { fail e }
    }
  }

  // A lock on a file that's since been removed keeps nobody out.
  if @lock is some(held) and held.stat().is_same_file(file.stat()) { return }
  file.lock(0s)
  @lock = file
}

// Calls `act` with the folder and the name of the file that the path leads to.
fn with_target(path: Path, act: fn(io.Folder, Str) fails io.Error | Problem) {
  target = file_details.resolve_link(path) catch e {
    fail if leads_nowhere(path) { Problem.no_folder } else { Problem.unreadable(e.reason) }
  }

  file_details.with_parent(target, act) catch io.Error(e) { fail Problem.in_writing(e) }
}

// `resolve_link` is denied both for a link into a missing folder and for one that isn't safe to
// write through. Opening the link to write tells them apart.
fn leads_nowhere(link: Path) -> Bool {
  _ = io.open_to_write(link, create: false) catch e { return e.reason is :missing }
  false
}

// A name can't have more than 255 bytes, so a long one has no room for an ending.
fn lock_name(name: Str) -> Text {
  if name.size <= 240 { "{name}.in-use" } else { "{crc.crc32(0, name)}.in-use" }
}
