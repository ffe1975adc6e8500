// A link counts as the file that it leads to.
import file_details
import io
import ./problem { Problem }

// Returns the file that a link leads to, which needn't exist. Any other path is its own target.
pub fn target_of(path: Path) -> Path {
  file_details.resolve_link(path) catch e {
    fail if leads_nowhere(path) { Problem.no_folder } else { Problem.unreadable(e.reason) }
  }
}

// `resolve_link` is denied both for a link into a missing folder and for one that isn't safe to
// write through. Opening the link to write tells them apart.
fn leads_nowhere(link: Path) -> Bool {
  _ = io.open_to_write(link, create: false) catch e { return e.reason is :missing }
  false
}
