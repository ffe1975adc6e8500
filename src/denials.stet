// Foresees the writes that would be denied. The runtime explains some denials on the terminal, in a
// line that can't be turned off and that stays even if a later save succeeds. So the game has to
// ask first, and not make those writes.
import file_details
import io
import system { Disk }
import unix { FileControl, Process }

const sticky_and_open_to_all = 0o1002

pub fn check_folder(folder: io.Folder) {
  if FileControl.check_write_access_in(folder.handle, "", tests: false) is :failed(reason) {
    fail folder.error("", reason)
  }
}

// Fails where `io.save` would be denied. Any link has to have been followed already.
pub fn check_save(target: Path) {
  file_details.with_parent(target, (folder, name) => {
    check_folder(folder)
    if may_be_planted(folder, name) or would_lose_group(folder, name) {
      fail folder.error(name, :denied)
    }
  })
}

// In a folder such as /tmp, the runtime won't write a stranger's file, or one with a second name.
pub fn may_be_planted(folder: io.Folder, name: Str) -> Bool {
  around = file_details.metadata_of(folder)
  if around.mode & sticky_and_open_to_all != sticky_and_open_to_all { return false }
  file = file_details.metadata_in(folder, name) else return false
  file.links > 1 or (file.user != Process.user() and file.user != around.user)
}

// Only the system knows whether a new file can be given the old one's group, so this tries that on
// a draft. If the trial itself fails, the save is left to find out.
fn would_lose_group(folder: io.Folder, name: Str) -> Bool {
  file = file_details.metadata_in(folder, name) else return false
  if file.group == Process.group() { return false }
  :ok(draft) =
    Disk.draft(folder.handle, system.raw_name_bytes(name), :any_file, none) else return false

  is_kept = file_details.copy_permissions(folder.open(name), draft) catch _ { true }
  _ = Disk.unlink(draft)
  not is_kept
}
