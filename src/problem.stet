// Why a game can't be opened or saved, and the line that tells the player.
import io
import system { FsError }

pub type Problem =
  | unreadable(FsError)
  | not_a_game
  | damaged
  | no_folder
  | in_use
  | replaced
  | unwritable(FsError)
  | bad_lock(lock_path: Text, FsError)

pub fn Problem.in_writing(error: io.Error) -> Problem {
  match error.reason {
    :missing => :no_folder
    :busy => :in_use
    else => :unwritable(error.reason)
  }
}

// After its `opening`, the line names the file that's at fault, and says what's wrong with it.
pub fn Problem.line(self, opening: LogLine, saved_path: Path) -> LogLine {
  name = if self is :bad_lock(lock_path, _) { lock_path } else { saved_path.display() }
  "{opening}: {name} {self}"
}

pub Problem is Shown {
  fn text(self) -> LogLine {
    match self {
      :unreadable(reason) => "is unreadable: {reason}"
      :not_a_game => "is not a saved game"
      :damaged => "is damaged"
      :no_folder => "is in a folder that's missing"
      :in_use => "is in use by another game"
      :replaced => "was changed by something else"
      :unwritable(reason) | :bad_lock(_, reason) => "can't be written: {reason}"
    }
  }
}
