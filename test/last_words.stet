// Plays the built program, PROGRAM, where its saves are denied, and reads what it prints after q.
// The runtime may add lines of its own there, which a simulated machine doesn't show.
import exec
import file_details
import io
import unix { Process }
import ./playing { Game, on_terminal, program }

// A shared folder is one like /tmp. Only root can give a file to another user or group.
table Hindrance             | file_at_fault: Str | needs_root: Bool {
  read_only_folder          | "e/g"              | false
  read_only_file            | "e/g"              | false
  unreadable_lock           | "e/g.in-use"       | false
  links_in_shared_folder    | "e/g"              | false
  stranger_in_shared_folder | "e/g"              | true
  strangers_group           | "e/g"              | true
}

const stranger = 54321

fn main() {
  for hindrance in Hindrance.all {
    if hindrance.needs_root and Process.user() != 0 { continue }
    for is_put_right in [true, false] {
      Console.print("{hindrance}, put right: {is_put_right}")
      io.with_temp_folder(folder => play_hindered(folder, hindrance, is_put_right))
    }
  }
}

fn play_hindered(folder: Path, hindrance: Hindrance, is_put_right: Bool) {
  file_details.make_symlink(program(), "{folder}/game")
  io.make_folders("{folder}/e")
  var game = start(folder, "turn 0°")
  game.press("z", "turn 15°")
  quit_saying(game, 0, [])

  hinder("{folder}/e", hindrance)
  game = start(folder, "turn 15°")
  game.press("z", "Not saved")
  if is_put_right {
    put_right("{folder}/e", hindrance)
    game.press("z", "turn 45°")
    quit_saying(game, 0, [])
  } else {
    reason = "{hindrance.file_at_fault} can't be written: access is denied"
    quit_saying(game, 1, ["shadow-theater: the game wasn't saved: {reason}"])
    put_right("{folder}/e", hindrance)
  }

  quit_saying(start(folder, if is_put_right { "turn 45°" } else { "turn 15°" }), 0, [])
}

fn hinder(folder: Path, hindrance: Hindrance) {
  files: List<Path> = ["{folder}/g", "{folder}/g.in-use"]
  match hindrance {
    :read_only_folder => file_details.chmod(folder, 0o555)
    :read_only_file => file_details.chmod("{folder}/g", 0o444)
    :unreadable_lock => file_details.chmod("{folder}/g.in-use", 0)
    :links_in_shared_folder => {
      for file in files { file_details.make_hard_link(file, "{file}.link") }
      file_details.chmod(folder, 0o1777)
    }
    :stranger_in_shared_folder => {
      for file in files {
        file_details.chmod(file, 0o666)
        file_details.chown(file, stranger, none)
      }

      file_details.chmod(folder, 0o1777)
    }
    :strangers_group => {
      file_details.chmod("{folder}/g", 0o664)
      file_details.chown("{folder}/g", none, stranger)
    }
  }
}

// In a shared folder this mends only the saved file, since the lock file can serve as it is.
fn put_right(folder: Path, hindrance: Hindrance) {
  match hindrance {
    :read_only_folder => file_details.chmod(folder, 0o755)
    :read_only_file | :strangers_group => file_details.chmod("{folder}/g", 0o644)
    :unreadable_lock => file_details.chmod("{folder}/g.in-use", 0o644)
    :links_in_shared_folder => io.remove("{folder}/g.link")
    :stranger_in_shared_folder => file_details.chown("{folder}/g", Process.user(), none)
  }
}

// Starts a game on e/g in the folder, and waits for it to show the text.
fn start(folder: Path, shown: Str) -> Game {
  // File modes only count for root once it has given up its power to override them.
  command: exec.Command = if Process.user() == 0 {
    "setpriv --bounding-set=-all ./game --save e/g"
  } else {
    "./game --save e/g"
  }

  Game.start(command, exec.Start { ..on_terminal(80, 24), folder, error: :terminal }, shown)
}

fn quit_saying(game: Game, code: u8, lines: [Text]) {
  said = game.quit(code)
  if said != lines { panic("it said {said}") }
}
