// The folder that a command began with. Every file is reached through it and not by its path, so a
// command never touches a table that's put in that folder's place.
import error
import io
import ./frame

pub const manifest_name = "manifest"

pub data Replaced {}

pub Replaced is Shown {
  fn text(self) -> LogLine { "the table was replaced or removed while this command ran" }
}

pub fn no_table() -> error.Error { error.other("there's no table in that folder") }

pub fn open_to_read(path: Path) -> io.Folder {
  io.Folder.open_to_read(path) catch io.Error { reason: :missing | :not_folder, .. } {
    fail no_table()
  }
}

// Calls `write` with the folder that's now at the path.
pub fn writing<T: Owned, E>(path: Path, write: fn(io.Folder) -> T fails E) -> T {
  folder = io.Folder.open_to_edit(path) catch io.Error { reason: :missing | :not_folder, .. } {
    fail no_table()
  }

  write(folder) catch e {
    // Any other message would seem to be about the table that's there now.
    if not is_same_file(io.stat(path), folder.stat()) { fail Replaced {} }
    fail e
  }
}

fn is_same_file(one: io.Stat?, other: io.Stat?) -> Bool {
  one is some(first) and other is some(second) and first.is_same_file(second)
}

// A writer also keeps what it's building on: the manifest's checksum, which a load doesn't have
// yet, and the layout's folder that it has locked.
pub data TableFolder {
  files: read io.Folder,
  manifest_checksum: u32? = none,
  locked: Subfolder? = none,
}

pub data Subfolder { name: Text, stat: io.Stat? }

// Makes the folder if it's missing, as it is for a layout that has never had a row.
pub fn TableFolder.lock_subfolder(self, name: Str) -> (io.Lock, Subfolder) {
  claim never uses files except [files.read, io.Folder.make_folders, io.Folder.lock]

  loop {
    @files.make_folders(name, durable: false)
    subfolder = @files.subfolder(name) catch io.Error { reason: :missing, .. } { continue }
    return (subfolder.lock(), Subfolder { name, stat: subfolder.stat() })
  }
}

// A backup may be copied into this very folder, and its rows would look like what a crash leaves.
// So a writer calls this just before it changes anything.
pub fn TableFolder.check_unchanged(self) {
  if not @is_unchanged() { fail Replaced {} }
}

pub fn TableFolder.is_unchanged(self) -> Bool {
  header = @files.open(manifest_name)
      .read_exact(0, frame.header_size) catch io.Error { reason: :missing, .. } {
    none
  }

  if frame.checksum_in(header else []) != @manifest_checksum { return false }
  locked = @locked else return true
  is_same_file(@files.stat(locked.name), locked.stat)
}
