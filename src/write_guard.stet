// What a writer holds while it works, and when it looks at its table again.
//
// Writers take turns by a lock on the current layout's folder, which can't be removed without the
// rows. They first lock the file `lock`, which is all that earlier releases and other machines see.
//
// No lock keeps a backup from being copied into the table's folder, and its rows would look like
// what a crash leaves. So a writer also remembers what it's building on, and looks again:
// - once it has its locks, in `for_table`,
// - just before it changes or removes any file, by `check_unchanged`,
// - and as it commits, when it also looks at the files that it has added to.
import io
import ./frame
import ./table_folder { Replaced, is_same_file, loading_name, lock_name, manifest_name }

// The locks are held until this is dropped.
pub type WriteGuard {
  pub readonly dir: read io.Folder,
  basis: Basis,
  layout: LockedLayout,
  _lock_file: io.File,
}

// What a writer is building on. A load has no manifest until it commits.
type Basis = load | saved(ManifestFacts)

// What a writer needs to know about a manifest.
pub data ManifestFacts {
  checksum: u32?,
  layout_name: Text,            // the folder of the layout that queries read
  file_sizes: Map<Text, Size>,  // how many bytes of each file are the table's, by label
}

data LockedLayout { name: Text, stat: io.Stat?, _lock: io.Lock }

pub fn WriteGuard.for_load(dir: io.Folder, layout_name: Str) -> WriteGuard {
  from dir

  file = lock_file(dir)
  WriteGuard { dir, basis: :load, layout: lock_layout(dir, layout_name), _lock_file: file }
}

// Calls `read_manifest` until what it read is still there once the locks are held. Returns the
// guard with that manifest.
pub fn WriteGuard.for_table<M: Owned, E>(
  dir: io.Folder,
  read_manifest: fn() -> (ManifestFacts, M) fails E,
) -> (WriteGuard, M) {
  from dir

  file = lock_file(dir)
  loop {
    (facts, manifest) = read_manifest()
    layout = lock_layout(dir, facts.layout_name)
    basis = Basis.saved(facts)
    if not is_unchanged(dir, basis, layout) { continue }  // The writer before it has committed.
    return (WriteGuard { dir, basis, layout, _lock_file: file }, manifest)
  }
}

fn lock_file(dir: io.Folder) -> io.File {
  claim never uses files except [io.Folder.create_new, io.Folder.open_to_write, io.File.lock]

  // The file gets the manifest's permissions, or the umask's if there's no manifest yet.
  _ = dir.create_new(lock_name, manifest_name) catch io.Error { reason: :exists, .. } {}
  file = dir.open_to_write(lock_name, durable: false)
  file.lock()
  file
}

// Makes the folder if it's missing, as it is for a layout that has never had a row.
fn lock_layout(dir: io.Folder, name: Str) -> LockedLayout {
  claim never uses files except [files.read, io.Folder.make_folders, io.Folder.lock]

  loop {
    dir.make_folders(name, durable: false)
    folder = dir.subfolder(name) catch io.Error { reason: :missing, .. } { continue }
    return LockedLayout { name, _lock: folder.lock(), stat: folder.stat() }
  }
}

pub fn WriteGuard.check_unchanged(self) {
  if not is_unchanged(@dir, @basis, @layout) { fail Replaced {} }
}

// Whether the manifest is still the basis, and the layout's folder is still the one that's locked.
fn is_unchanged(dir: io.Folder, basis: Basis, layout: LockedLayout) -> Bool {
  header = dir.open(manifest_name)
      .read_exact(0, frame.header_size) catch io.Error { reason: :missing, .. } {
    none
  }

  checksum = frame.checksum_in(header else [])
  is_same_manifest = match basis {
    :load => checksum is none
    :saved(facts) => checksum == facts.checksum
  }

  is_same_manifest and is_same_file(dir.stat(layout.name), layout.stat)
}

// Saves a manifest, which is this writer's basis from then on.
pub fn WriteGuard.commit(edit self, framed: [u8], take facts: ManifestFacts) {
  @check_additions(facts)

  // The next writer waits for whichever layout the saved manifest names.
  name = facts.layout_name
  next_layout = if name == @layout.name { none } else { lock_layout(@dir, name) }

  @check_unchanged()
  @save_manifest(framed)
  @basis = :saved(facts)
  if take next_layout is some(layout) { @layout = layout }
}

// A backup with the very same manifest only shows in the files that have since been added to.
fn WriteGuard.check_additions(self, next: ManifestFacts) {
  for label, size in next.file_sizes {
    if @basis is :saved(facts) and facts.file_sizes.get(label) == size { continue }
    if (@dir.stat(label)?.size else 0) < size { fail Replaced {} }
  }
}

fn WriteGuard.save_manifest(self, framed: [u8]) {
  match @basis {
    :saved(_) => @dir.save(manifest_name, framed)
    :load => {
      @dir.save(loading_name, framed)
      @dir.rename_new(loading_name, manifest_name)
    }
  }
}
