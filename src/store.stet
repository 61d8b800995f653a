// A table's folder. Its manifest says which bytes of which files are the table, so a change is made
// by writing past those bytes, or to new files, and then replacing the manifest in one atomic save.
//
// Writers take turns (see write_guard.stet), and never touch committed bytes, so readers run beside
// them. A reader shares a lock on the table's folder, which only keeps its files from being
// removed.
//
// A load begins its manifest under the name `loading`, before it writes any rows, and commits by
// renaming it. So rows with neither name beside them are a table's that has lost its manifest.
import bytes { Bytes }
import error
import file_trees
import io
import ./fingerprint { Fingerprint }
import ./frame
import ./layout { Layout }
import ./leaf_file { Damaged, Extent, LeafFile }
import ./schema { Cells, Schema }
import ./table_folder { check_has_table, loading_name, lock_name, manifest_name }
import ./write_guard { ManifestFacts, WriteGuard }

// Queries read `current` until a rewrite has finished.
pub data Manifest {
  schema: Schema,
  current: Layout,
  rewrite: Rewrite? = none,

  // Of all the rows, as they came in or were updated. A table from before these were kept has none
  // until it's rewritten.
  fingerprint: Fingerprint? = none,
}

// A layout that's being filled, and how much of each current file has been copied into it.
pub data Rewrite { target: Layout, copied: List<Extent> }

Manifest is Bytes { is_saved = true }

// A table as it was when a reader opened it. Its files stay for as long as this is open.
pub type Snapshot {
  pub readonly dir: read io.Folder,
  pub readonly manifest: Manifest,
  _lock: io.Lock,
}

pub fn open_to_read(dir: io.Folder) -> Snapshot {
  check_has_table(dir)
  lock = dir.lock(shared: true)
  Snapshot { dir, manifest: read_manifest(dir), _lock: lock }
}

pub fn Snapshot.file(self, leaf: Size) -> LeafFile { @manifest.current.file(@dir, leaf) }

// A table that's open to a writer, whose changes to the manifest count once they're committed.
pub type Table { pub readonly guard: WriteGuard, pub manifest: Manifest }

pub fn open_to_write(dir: io.Folder) -> Table {
  check_has_table(dir)
  (guard, manifest) = WriteGuard.for_table(dir, () => {
    framed = dir.read(manifest_name)
    saved = decode_manifest(framed)
    (saved.facts(dir, framed), saved)
  })

  clear_loading(dir)
  dir.sync()  // The last writer may have been killed before its manifest was durable.
  Table { guard, manifest }
}

// There's no table on disk until this one is committed.
pub fn create(dir: io.Folder, take manifest: Manifest) -> Table {
  check_unused(dir, manifest.current)  // This keeps the lock file out of someone else's folder.
  guard = WriteGuard.for_load(dir, manifest.current.folder_name())
  check_unused(dir, manifest.current)
  mark_loading(dir)
  Table { guard, manifest }
}

fn mark_loading(dir: io.Folder) { dir.save(loading_name, "") }

// A table that was restored over an unfinished load has both names.
fn clear_loading(dir: io.Folder) { dir.remove(loading_name, durable: false) }

pub fn Table.file(self, leaf: Size) -> LeafFile { @manifest.current.file(@guard.dir, leaf) }

// Takes in new rows, which don't count until they're committed.
pub fn Table.add(edit self, rows: [Cells]) {
  @manifest.current.add(@guard, @manifest.schema, rows)
  @manifest.fingerprint = @manifest.fingerprint.map(sum => fingerprint.with_rows(sum, rows))
}

pub fn Table.commit(edit self) {
  framed = encode_manifest(@manifest)
  @guard.commit(framed, @manifest.facts(@guard.dir, framed))
}

// `framed` is this manifest as it's stored.
fn Manifest.facts(self, dir: io.Folder, framed: [u8]) -> ManifestFacts {
  var files = @current.files(dir)
  if @rewrite is some(pending) { files.append(pending.target.files(dir)) }
  ManifestFacts {
    checksum: frame.checksum_in(framed),
    layout_name: @current.folder_name(),
    file_sizes: Map.of(files, file => (file.label, file.extent.bytes)),
  }
}

// Removes the layouts and the files that the manifest doesn't name.
pub fn Table.sweep(self) {
  // It goes by the manifest on disk, since the one in memory may not have been committed.
  claim before remove_layout(_, name) {
    last read_manifest returned saved
      and layout.number_in(name) is some(number)
      and number != saved.current.number
      and not (saved.rewrite is some(pending) and pending.target.number == number)
  }

  claim before remove_files(_, from, names) {
    last read_manifest returned saved
      and (from == saved.current or from == saved.rewrite?.target)
      and from.can_spare(names)
  }

  // Nothing goes until the files that stay are known to be there.
  claim before remove_layout(_, _) { are_seals_checked(@guard.dir) }
  claim before remove_files(_, _, _) { are_seals_checked(@guard.dir) }
  claim never uses files except [files.read, io.Folder.lock, remove_layout, remove_files]

  dir = @guard.dir
  saved = read_manifest(dir)
  layouts = dir.list_names().filter(name => saved.has_left(name))
  files = saved.current.leftovers(dir)
  target_files = if saved.rewrite is some(pending) { pending.target.leftovers(dir) } else { [] }

  file_count = files.size + target_files.size
  if layouts.is_empty() and file_count == 0 { return }

  saved.current.check_seals(dir)  // It may be an old manifest, or another table's.

  // A reader that's stuck, as behind a pager, mustn't hold up every writer.
  _no_readers = dir.lock(wait: 10s) catch io.Error { reason: :busy, .. } {
    return report_readers(layouts, file_count)
  }

  // A backup may have been restored during the wait, or a file damaged.
  @guard.check_unchanged()
  saved.current.check_seals(dir)
  for name in layouts { remove_layout(@guard, name) }
  remove_files(@guard, saved.current, files)
  if saved.rewrite is some(pending) { remove_files(@guard, pending.target, target_files) }
}

spec fn are_seals_checked(dir: io.Folder) -> Bool {
  last read_manifest returned saved and every leaf in 0..saved.current.extents.size {
    LeafFile.check_seal(saved.current.file(dir, leaf)) returned _
  }
}

// Whether this is the folder of a layout that's no longer needed.
fn Manifest.has_left(self, name: Str) -> Bool {
  number = layout.number_in(name) else return false
  number != @current.number and number != @rewrite?.target.number
}

fn report_readers(layouts: [Text], file_count: Int) {
  for name in layouts {
    io.print_error("the table is being read, so {name} is left for the next plan or rewrite")
  }

  if file_count > 0 {
    files = file_count.with_noun("old file is", "old files are")
    io.print_error(
      "the table is being read, so {files} left for the next delete, update, plan or rewrite"
    )
  }
}

fn remove_layout(guard: WriteGuard, name: Str) {
  guard.check_unchanged()
  guard.dir.remove_tree(name)
}

fn remove_files(guard: WriteGuard, from: Layout, names: [Text]) {
  for name in names {
    guard.check_unchanged()
    guard.dir.remove("{from.folder_name()}/{name}")
  }
}

fn read_manifest(dir: io.Folder) -> Manifest { decode_manifest(dir.read(manifest_name)) }

fn encode_manifest(manifest: Manifest) -> List<u8> {
  var payload = List<u8>()
  bytes.encode_deep_to(manifest, edit payload)
  frame.wrap(payload, manifest_name)
}

fn decode_manifest(framed: [u8]) -> Manifest {
  payload = frame.unwrap(framed, manifest_name) else fail Damaged { label: manifest_name }
  bytes.try_decode<Manifest>(payload) else fail Damaged { label: manifest_name }
}

// A folder is free for a new table if it has only what an unfinished load leaves.
fn check_unused(dir: io.Folder, first: Layout) {
  names = dir.list_names()
  if names.has(manifest_name) { fail error.other("there's already a table in that folder") }
  for name in names {
    if name == lock_name or name == loading_name or file_trees.is_unfinished(name) { continue }
    if name == first.folder_name() {
      if names.has(loading_name) or dir.list_names(name).is_empty() { continue }
    }

    if layout.number_in(name) is none { fail error.other("that folder isn't empty") }
    fail error.other("that folder has a table's files but no manifest: put it back, or remove them")
  }
}
