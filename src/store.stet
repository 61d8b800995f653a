// A table's folder. Its manifest says which bytes of which files are the table, so a change is made
// by writing past those bytes, or to new files, and then replacing the manifest in one atomic save.
//
// Writers take turns by a lock on the file `lock`. They never touch committed bytes, so readers run
// beside them. A reader shares a lock on the folder, which only keeps its files from being removed.
//
// A load begins its manifest under the name `loading`, before it writes any rows, and commits by
// renaming it. So rows with neither name beside them are a table's that has lost its manifest.
import bytes { Bytes }
import error
import file_trees
import io
import ./fingerprint { Fingerprint }
import ./frame
import ./layout { Layout }
import ./leaf_file { Damaged, Extent, LeafFile }
import ./schema { Cells, Schema }

const manifest_name = "manifest"
const loading_name = "loading"
const lock_name = "lock"

// Queries read `current` until a rewrite has finished.
pub data Manifest {
  schema: Schema,
  current: Layout,
  rewrite: Rewrite? = none,

  // Of all the rows, as they came in or were updated. A table from before these were kept has none
  // until it's rewritten.
  fingerprint: Fingerprint? = none,
}

// A layout that's being filled, and how much of each current file has been copied into it.
pub data Rewrite { target: Layout, copied: List<Extent> }

Manifest is Bytes { is_saved = true }

// A table stays locked for as long as it's open.
pub type Table {
  pub readonly dir: Path,
  pub manifest: Manifest,
  is_new: Bool = false,
  _lock: io.Lock,
}

pub fn open_to_read(dir: Path) -> Table {
  check_exists(dir)
  lock = io.lock("{dir}/", shared: true)
  Table { dir, manifest: read_manifest(dir), _lock: lock }
}

pub fn open_to_write(dir: Path) -> Table {
  check_exists(dir)
  lock = take_turn(dir)
  clear_loading(dir)

  // This writer builds on the manifest, and the last may have been killed before that was durable.
  io.sync(dir)
  Table { dir, manifest: read_manifest(dir), _lock: lock }
}

// There's no table on disk until this one is committed.
pub fn create(dir: Path, take manifest: Manifest) -> Table {
  io.make_folders(dir)
  check_unused(dir, manifest.current)  // This keeps the lock file out of someone else's folder.
  lock = take_turn(dir)
  check_unused(dir, manifest.current)
  mark_loading(dir)
  Table { dir, manifest, is_new: true, _lock: lock }
}

fn take_turn(dir: Path) -> io.Lock {
  claim never uses files except [io.create_new, io.lock]

  // Left to itself, `io.lock` would make a file that no other user may lock. This one gets the
  // manifest's permissions, or the umask's if there's no manifest yet.
  path: Path = "{dir}/{lock_name}"
  manifest: Path = "{dir}/{manifest_name}"
  _ = io.create_new(path, replacing: manifest) catch io.Error { reason: :exists, .. } {}
  io.lock(path)
}

fn mark_loading(dir: Path) { io.save("{dir}/{loading_name}", "") }

// A table that was restored over an unfinished load has both names.
fn clear_loading(dir: Path) { io.remove("{dir}/{loading_name}", durable: false) }

// Takes in new rows, which don't count until they're committed.
pub fn Table.add(edit self, rows: [Cells]) {
  @manifest.current.add(@dir, @manifest.schema, rows)
  @manifest.fingerprint = @manifest.fingerprint.map(sum => fingerprint.with_rows(sum, rows))
}

pub fn Table.commit(self) {
  var payload = List<u8>()
  bytes.encode_deep_to(@manifest, edit payload)
  name = if @is_new { loading_name } else { manifest_name }
  io.save("{@dir}/{name}", frame.wrap(payload, manifest_name))
  if @is_new { io.rename("{@dir}/{name}", "{@dir}/{manifest_name}") }
}

// Removes the layouts and the files that the manifest doesn't name.
pub fn Table.sweep(self) {
  // It goes by the manifest on disk, since the one in memory may not have been committed.
  claim before remove_layout(_, name) {
    last read_manifest returned saved
      and layout.number_in(name) is some(number)
      and number != saved.current.number
      and not (saved.rewrite is some(pending) and pending.target.number == number)
  }

  claim before remove_files(_, from, names) {
    last read_manifest returned saved
      and (from == saved.current or from == saved.rewrite?.target)
      and from.can_spare(names)
  }

  // Nothing goes until the files that stay are known to be there.
  claim before remove_layout(_, _) { are_seals_checked(@dir) }
  claim before remove_files(_, _, _) { are_seals_checked(@dir) }
  claim never uses files except [files.read, io.lock, remove_layout, remove_files]

  committed = read_manifest(@dir)
  layouts = io.list_names(@dir).filter(name => committed.has_left(name))
  files = committed.current.leftovers(@dir)
  target_files = if committed.rewrite is some(pending) {
    pending.target.leftovers(@dir)
  } else {
    []
  }

  file_count = files.size + target_files.size
  if layouts.is_empty() and file_count == 0 { return }

  committed.current.check_seals(@dir)  // It may be an old manifest, or another table's.

  // A reader that's stuck, as behind a pager, mustn't hold up every writer.
  _no_readers = io.lock("{@dir}/", wait: 10s) catch io.Error { reason: :busy, .. } {
    return report_readers(layouts, file_count)
  }

  committed.current.check_seals(@dir)  // A file may have been damaged during the wait.
  for name in layouts { remove_layout(@dir, name) }
  remove_files(@dir, committed.current, files)
  if committed.rewrite is some(pending) { remove_files(@dir, pending.target, target_files) }
}

spec fn are_seals_checked(dir: Path) -> Bool {
  last read_manifest returned saved and every leaf in 0..saved.current.extents.size {
    LeafFile.check_seal(saved.current.file(dir, leaf)) returned _
  }
}

// Whether this is the folder of a layout that's no longer needed.
fn Manifest.has_left(self, name: Str) -> Bool {
  number = layout.number_in(name) else return false
  number != @current.number and number != @rewrite?.target.number
}

fn report_readers(layouts: [Text], file_count: Int) {
  for name in layouts {
    io.print_error("the table is being read, so {name} is left for the next plan or rewrite")
  }

  if file_count > 0 {
    files = file_count.with_noun("old file is", "old files are")
    io.print_error(
      "the table is being read, so {files} left for the next delete, update, plan or rewrite"
    )
  }
}

fn remove_layout(dir: Path, name: Str) { io.remove_tree("{dir}/{name}") }

fn remove_files(dir: Path, from: Layout, names: [Text]) {
  for name in names { io.remove("{dir}/{from.folder_name()}/{name}") }
}

pub fn Table.file(self, leaf: Size) -> LeafFile { @manifest.current.file(@dir, leaf) }

fn read_manifest(dir: Path) -> Manifest {
  framed = io.read("{dir}/{manifest_name}")
  payload = frame.unwrap(framed, manifest_name) else fail Damaged { label: manifest_name }
  bytes.try_decode<Manifest>(payload) else fail Damaged { label: manifest_name }
}

fn check_exists(dir: Path) {
  if not io.exists("{dir}/{manifest_name}") { fail error.other("there's no table in that folder") }
}

// A folder is free for a new table if it has only what an unfinished load leaves.
fn check_unused(dir: Path, first: Layout) {
  names = io.list_names(dir)
  if names.has(manifest_name) { fail error.other("there's already a table in that folder") }
  for name in names {
    if name == lock_name or name == loading_name or file_trees.is_unfinished(name) { continue }
    if name == first.folder_name() and names.has(loading_name) { continue }
    if layout.number_in(name) is none { fail error.other("that folder isn't empty") }
    fail error.other("that folder has a table's files but no manifest: put it back, or remove them")
  }
}
