import system { FakeDisk }
import unix { FakeProcess }

with Fs, Disk, FileInfo, FileControl = FakeDisk.new(), Process = FakeProcess.new()

const player = 1000
const stranger = 2000

test "a save is refused beforehand only if it would fail, and asking changes no file" {
  io.make_folders("d")
  io.save("d/a", "old")
  if each(false, true) { file_details.make_hard_link("d/a", "d/b") }
  file_details.chmod("d/a", each(0o644, 0o664, 0o666))
  file_details.chown("d/a", each(player, stranger), each(player, stranger))
  file_details.chown("d", each(0, player, stranger), none)
  file_details.chmod("d", each(0o555, 0o777, 0o1775, 0o1777))
  (Fs.user, Fs.group, Process.own_user, Process.own_group) = (player, player, player, player)

  before = (io.list("d"), file_details.metadata("d/a", follow: false))
  var is_refused = false
  check_save("d/a") catch _ { is_refused = true }
  expect (io.list("d"), file_details.metadata("d/a", follow: false)) == before
  if is_refused { expect io.save("d/a", "new") fails _ }
}
