// The folder that a command began with. Every file is reached through it and not by its path, so a
// command never touches a table that's put in that folder's place.
import error
import io

// The files that a table's folder may have beside its layouts.
pub const manifest_name = "manifest"
pub const loading_name = "loading"
pub const lock_name = "lock"

pub data Replaced {}

pub Replaced is Shown {
  fn text(self) -> LogLine { "the table was replaced or removed while this command ran" }
}

pub fn reading(path: Path) -> io.Folder {
  io.Folder.open_to_read(path) catch io.Error { reason: :missing | :not_folder, .. } {
    fail no_table()
  }
}

// Calls `write` with the folder that's now at the path.
pub fn writing<T: Owned, E>(path: Path, write: fn(io.Folder) -> T fails E) -> T {
  folder = io.Folder.open_to_edit(path) catch io.Error { reason: :missing | :not_folder, .. } {
    fail no_table()
  }

  write(folder) catch e {
    // Any other message would seem to be about the table that's there now.
    if not is_same_file(io.stat(path), folder.stat()) { fail Replaced {} }
    fail e
  }
}

// Opening a folder doesn't check this, since a load's has no table yet.
pub fn check_has_table(dir: io.Folder) {
  if not dir.exists(manifest_name) { fail no_table() }
}

fn no_table() -> error.Error { error.other("there's no table in that folder") }

pub fn is_same_file(one: io.Stat?, other: io.Stat?) -> Bool {
  one is some(first) and other is some(second) and first.is_same_file(second)
}
