// A table's folder. Its manifest says which bytes of which files are the table, so a change is made
// by writing past those bytes, or to new files, and then replacing the manifest in one atomic save.
//
// Writers take turns by a lock on the current layout's folder, which can't be removed without the
// rows. They first lock the file `lock`, which is all that earlier releases and other machines see.
// They never touch committed bytes, so readers run beside them. A reader shares a lock on the
// table's folder, which only keeps its files from being removed.
//
// A load begins its manifest under the name `loading`, before it writes any rows, and commits by
// renaming it. So rows with neither name beside them are a table's that has lost its manifest.
import bytes { Bytes }
import error
import file_trees
import io
import ./fingerprint { Fingerprint }
import ./frame
import ./layout { Layout }
import ./leaf_file { Damaged, Extent, LeafFile }
import ./schema { Cells, Schema }
import ./table_folder { Replaced, TableFolder, manifest_name }

const loading_name = "loading"
const lock_name = "lock"

// Queries read `current` until a rewrite has finished.
pub data Manifest {
  schema: Schema,
  current: Layout,
  rewrite: Rewrite? = none,

  // Of all the rows, as they came in or were updated. A table from before these were kept has none
  // until it's rewritten.
  fingerprint: Fingerprint? = none,
}

// A layout that's being filled, and how much of each current file has been copied into it.
pub data Rewrite { target: Layout, copied: List<Extent> }

Manifest is Bytes { is_saved = true }

// A table stays locked for as long as it's open.
pub type Table {
  pub readonly dir: TableFolder,
  pub manifest: Manifest,
  committed: Map<Text, Extent> = Map(),  // what a writer's saved manifest says of each file
  _folder_lock: io.Lock,
  _lock_file: io.File? = none,
}

pub fn open_to_read(folder: io.Folder) -> Table {
  dir = TableFolder { files: folder }
  check_exists(dir)
  lock = dir.files.lock(shared: true)
  Table { dir, manifest: read_manifest(folder), _folder_lock: lock }
}

pub fn open_to_write(folder: io.Folder) -> Table {
  var dir = TableFolder { files: folder }
  check_exists(dir)
  file = lock_file(dir)
  loop {
    framed = folder.read(manifest_name)
    manifest = decode_manifest(framed)
    (lock, locked) = dir.lock_subfolder(manifest.current.folder_name())
    (dir.manifest_checksum, dir.locked) = (frame.checksum_in(framed), locked)
    if not dir.is_unchanged() { continue }  // The writer that it waited for has committed.
    clear_loading(dir)

    // The last writer may have been killed before its manifest was durable.
    folder.sync()
    committed = manifest.extents(dir)
    return Table { dir, manifest, committed, _folder_lock: lock, _lock_file: file }
  }
}

// There's no table on disk until this one is committed.
pub fn create(folder: io.Folder, take manifest: Manifest) -> Table {
  var dir = TableFolder { files: folder }
  check_unused(dir, manifest.current)  // This keeps the lock file out of someone else's folder.
  file = lock_file(dir)
  (lock, locked) = dir.lock_subfolder(manifest.current.folder_name())
  dir.locked = locked
  check_unused(dir, manifest.current)
  mark_loading(dir)
  Table { dir, manifest, _folder_lock: lock, _lock_file: file }
}

fn lock_file(dir: TableFolder) -> io.File {
  claim never uses files except [io.Folder.create_new, io.Folder.open_to_write, io.File.lock]

  // The file gets the manifest's permissions, or the umask's if there's no manifest yet.
  _ = dir.files.create_new(lock_name, manifest_name) catch io.Error { reason: :exists, .. } {}
  file = dir.files.open_to_write(lock_name, durable: false)
  file.lock()
  file
}

fn mark_loading(dir: TableFolder) { dir.files.save(loading_name, "") }

// A table that was restored over an unfinished load has both names.
fn clear_loading(dir: TableFolder) { dir.files.remove(loading_name, durable: false) }

// Takes in new rows, which don't count until they're committed.
pub fn Table.add(edit self, rows: [Cells]) {
  @manifest.current.add(@dir, @manifest.schema, rows)
  @manifest.fingerprint = @manifest.fingerprint.map(sum => fingerprint.with_rows(sum, rows))
}

pub fn Table.commit(edit self) {
  // A backup with the very same manifest only shows in the files that have since been added to.
  extents = @manifest.extents(@dir)
  for label, extent in extents {
    if @committed.get(label) != extent and LeafFile { dir: @dir, label, extent }.is_cut_short() {
      fail Replaced {}
    }
  }

  var payload = List<u8>()
  bytes.encode_deep_to(@manifest, edit payload)
  framed = frame.wrap(payload, manifest_name)

  // The next writer waits for whichever layout the saved manifest names.
  current = @manifest.current.folder_name()
  next = if @dir.locked?.name == current { none } else { @dir.lock_subfolder(current) }

  @dir.check_unchanged()
  if @dir.manifest_checksum is none {
    @dir.files.save(loading_name, framed)
    @dir.files.rename_new(loading_name, manifest_name)
  } else {
    @dir.files.save(manifest_name, framed)
  }

  @dir.manifest_checksum = frame.checksum_in(framed)
  @committed = extents
  if take next is some((lock, locked)) { (@_folder_lock, @dir.locked) = (lock, locked) }
}

// How much of each file is the table's, by label.
fn Manifest.extents(self, dir: TableFolder) -> Map<Text, Extent> {
  var files = @current.files(dir)
  if @rewrite is some(pending) { files.append(pending.target.files(dir)) }
  Map.of(files, file => (file.label, file.extent))
}

// Removes the layouts and the files that the manifest doesn't name.
pub fn Table.sweep(self) {
  // It goes by the manifest on disk, since the one in memory may not have been committed.
  claim before remove_layout(_, name) {
    last read_manifest returned saved
      and layout.number_in(name) is some(number)
      and number != saved.current.number
      and not (saved.rewrite is some(pending) and pending.target.number == number)
  }

  claim before remove_files(_, from, names) {
    last read_manifest returned saved
      and (from == saved.current or from == saved.rewrite?.target)
      and from.can_spare(names)
  }

  // Nothing goes until the files that stay are known to be there.
  claim before remove_layout(_, _) { are_seals_checked(@dir) }
  claim before remove_files(_, _, _) { are_seals_checked(@dir) }
  claim never uses files except [files.read, io.Folder.lock, remove_layout, remove_files]

  committed = read_manifest(@dir.files)
  layouts = @dir.files.list_names().filter(name => committed.has_left(name))
  files = committed.current.leftovers(@dir)
  target_files = if committed.rewrite is some(pending) {
    pending.target.leftovers(@dir)
  } else {
    []
  }

  file_count = files.size + target_files.size
  if layouts.is_empty() and file_count == 0 { return }

  committed.current.check_seals(@dir)  // It may be an old manifest, or another table's.

  // A reader that's stuck, as behind a pager, mustn't hold up every writer.
  _no_readers = @dir.files.lock(wait: 10s) catch io.Error { reason: :busy, .. } {
    return report_readers(layouts, file_count)
  }

  // A backup may have been restored during the wait, or a file damaged.
  @dir.check_unchanged()
  committed.current.check_seals(@dir)
  for name in layouts { remove_layout(@dir, name) }
  remove_files(@dir, committed.current, files)
  if committed.rewrite is some(pending) { remove_files(@dir, pending.target, target_files) }
}

spec fn are_seals_checked(dir: TableFolder) -> Bool {
  last read_manifest returned saved and every leaf in 0..saved.current.extents.size {
    LeafFile.check_seal(saved.current.file(dir, leaf)) returned _
  }
}

// Whether this is the folder of a layout that's no longer needed.
fn Manifest.has_left(self, name: Str) -> Bool {
  number = layout.number_in(name) else return false
  number != @current.number and number != @rewrite?.target.number
}

fn report_readers(layouts: [Text], file_count: Int) {
  for name in layouts {
    io.print_error("the table is being read, so {name} is left for the next plan or rewrite")
  }

  if file_count > 0 {
    files = file_count.with_noun("old file is", "old files are")
    io.print_error(
      "the table is being read, so {files} left for the next delete, update, plan or rewrite"
    )
  }
}

fn remove_layout(dir: TableFolder, name: Str) {
  dir.check_unchanged()
  dir.files.remove_tree(name)
}

fn remove_files(dir: TableFolder, from: Layout, names: [Text]) {
  for name in names {
    dir.check_unchanged()
    dir.files.remove("{from.folder_name()}/{name}")
  }
}

pub fn Table.file(self, leaf: Size) -> LeafFile { @manifest.current.file(@dir, leaf) }

fn read_manifest(folder: io.Folder) -> Manifest { decode_manifest(folder.read(manifest_name)) }

fn decode_manifest(framed: [u8]) -> Manifest {
  payload = frame.unwrap(framed, manifest_name) else fail Damaged { label: manifest_name }
  bytes.try_decode<Manifest>(payload) else fail Damaged { label: manifest_name }
}

fn check_exists(dir: TableFolder) {
  if not dir.files.exists(manifest_name) { fail table_folder.no_table() }
}

// A folder is free for a new table if it has only what an unfinished load leaves.
fn check_unused(dir: TableFolder, first: Layout) {
  names = dir.files.list_names()
  if names.has(manifest_name) { fail error.other("there's already a table in that folder") }
  for name in names {
    if name == lock_name or name == loading_name or file_trees.is_unfinished(name) { continue }
    if name == first.folder_name() {
      if names.has(loading_name) or dir.files.list_names(name).is_empty() { continue }
    }

    if layout.number_in(name) is none { fail error.other("that folder isn't empty") }
    fail error.other("that folder has a table's files but no manifest: put it back, or remove them")
  }
}
