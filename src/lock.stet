// Keeps other games away from a saved file. That file may not be there yet, and is replaced at each
// save, so the lock is on an empty one beside it. It ends with the program, however that ends.
import crc
import file_details
import io
import ./denials
import ./links
import ./problem { Problem }

// A name can't have more than 255 bytes, and one of this size is sure to have room for ".in-use".
// Don't change it, or games from different builds would lock different files.
const longest_plain_name = 240

pub type Lock { held: io.File? = none }

pub fn Lock.new() -> Lock { Lock {} }

// Takes the lock, or makes sure that the one that's held still counts.
pub fn Lock.hold(edit self, saved_path: Path) {
  file_details.with_parent(links.target_of(saved_path), (folder, saved_name) => {
    name = lock_name(saved_name)
    @move_to(open_lock_file(folder, name)) catch e { fail problem_in_locking(folder, name, e) }
  }) catch io.Error(e) {
    fail Problem.in_writing(e)  // The folder couldn't be opened.
  }
}

fn lock_name(saved_name: Str) -> Text {
  if saved_name.size <= longest_plain_name { return "{saved_name}.in-use" }
  "{crc.crc32(0, saved_name)}.in-use"
}

// Opening it to write makes a missing file, and NFS locks no other kind. Elsewhere, a file that's
// open to read can be locked too, so that's the second try.
fn open_lock_file(folder: io.Folder, name: Str) -> io.File {
  // The runtime would deny the first try at a planted file, and say so on the terminal.
  if denials.may_be_planted(folder, name) { return folder.open(name) }
  folder.open_to_write(name, durable: false) catch e {
    folder.open(name) catch _ { fail e }
  }
}

// A lock on a file that's since been removed keeps nobody out, so it moves to the one that's there.
fn Lock.move_to(edit self, take file: io.File) {
  if @held is some(held) and held.stat().is_same_file(file.stat()) { return }
  file.lock(0s)
  @held = file
}

// Says what's at fault when the lock file can't be opened or locked.
fn problem_in_locking(folder: io.Folder, name: Str, error: io.Error) -> Problem {
  if error.reason is :busy { return :in_use }

  // The lock file is only at fault if it's there, and the folder can be written.
  leftover = folder.stat(name) catch e { return Problem.in_writing(e) }
  if leftover is none { return Problem.in_writing(error) }
  denials.check_folder(folder) catch e { return Problem.in_writing(e) }
  :bad_lock(folder.name_of(name), error.reason)
}
