// Deletes or updates rows. It first only reads, to find which files lose or gain a row. Each that
// loses any gets a new version without them, updated rows are appended, and one commit switches to
// it all. Old files are read again for each of those jobs, so that no list of matches is kept.
import ./audit { WrongRows }
import ./change { Change }
import ./fingerprint { Fingerprint }
import ./layout { Layout }
import ./leaf_file { Extent }
import ./schema { Cells }
import ./store { Table }

// Returns how many rows matched.
pub fn apply(edit table: Table, change: Change) -> Int {
  found = survey(table, change)
  if found.losing.is_empty() { return found.matched }
  check_files(table, found)
  before = table.manifest.current
  take_out(edit table, change, found)
  if change.action is :update(_) { put_back(edit table, change, before, found.losing) }
  table.commit()
  found.matched
}

// What a change will do, by leaf.
data Survey {
  matched: Int = 0,
  removed: Fingerprint = 0,
  losing: Set<Size> = Set(),
  gaining: Set<Size> = Set(),
  losing_copies: Set<Size> = Set(),  // These are leaves of an unfinished rewrite's layout.
}

fn survey(table: Table, change: Change) -> Survey {
  var found = Survey {}
  for leaf, verdict in table.manifest.current.plan.tree.route(change.query) {
    if verdict is :visit(_) { found.add_leaf(table, change, leaf) }
  }

  found
}

fn Survey.add_leaf(edit self, table: Table, change: Change, leaf: Size) {
  var seen = 0
  table.file(leaf).each_block(rows => {
    seen += rows.size
    var leaving = rows.filter(cells => change.matches(cells))
    @matched += leaving.size
    leaving.retain(cells => change.action.alters(cells))
    if leaving.is_empty() { return }

    @removed = fingerprint.with_rows(@removed, leaving)
    @losing.add(leaf)
    arriving = leaving.filter_map(cells => change.action.replacement(cells))
    @gaining.add_all(table.manifest.current.leaves_of(change.schema, arriving))
    if table.manifest.rewrite is some(pending) and seen <= pending.copied[leaf].rows {
      @losing_copies.add_all(pending.target.leaves_of(change.schema, leaving))
    }
  })
}

// Reads the other files that are needed, so that no damage turns up after a write, and no row moves
// to a file that can't be read.
fn check_files(table: Table, found: Survey) {
  for leaf in found.gaining.difference(found.losing) {
    table.file(leaf).each_block(_ => {})
  }

  // With an old manifest, a tail may be the only copy of rows that an update has moved.
  if found.gaining.any(leaf => table.file(leaf).has_tail()) {
    table.manifest.current.check_seals(table.dir)
  }

  pending = table.manifest.rewrite else return
  for leaf in found.losing_copies {
    pending.target.file(table.dir, leaf).each_block(_ => {})
  }
}

// Rows go from an unfinished rewrite's files too, or its switch would bring them back.
fn take_out(edit table: Table, change: Change, found: Survey) {
  edit manifest = table.manifest
  manifest.fingerprint = manifest.fingerprint.map(sum => fingerprint.without(sum, found.removed))
  for leaf in found.losing {
    copied_rows = if manifest.rewrite is some(pending) { pending.copied[leaf].rows } else { 0 }
    copied = sift(edit manifest.current, table.dir, change, leaf, copied_rows)
    if edit manifest.rewrite is some(pending) { pending.copied[leaf] = copied }
  }

  if edit manifest.rewrite is some(pending) {
    for leaf in found.losing_copies { _ = sift(edit pending.target, table.dir, change, leaf, 0) }
    if pending.target.row_count() != pending.copied.sum(done => done.rows) {
      fail WrongRows { folder: pending.target.folder_name() }
    }
  }
}

// Gives the leaf a new file of the rows that stay. Returns the part of it that came from the old
// file's first `copied_rows`, which ends with a block so that a rewrite can go on from there.
fn sift(edit layout: Layout, dir: Path, change: Change, leaf: Size, copied_rows: Size) -> Extent {
  file = layout.file(dir, leaf)
  layout.renew(dir, leaf)
  var staying = Batch {}, seen = 0, copied = Extent {}
  file.each_block(rows => {
    seen += rows.size
    for cells in rows {
      if not change.takes_out(cells) { staying.push(cells) }
    }

    if staying.is_full() or seen == copied_rows { layout.add(dir, change.schema, staying.drain()) }
    if seen == copied_rows { copied = layout.extents[leaf] }
  })

  layout.add(dir, change.schema, staying.drain())
  copied
}

// Appends the new form of each row that was taken out. That's past whatever a rewrite has copied,
// so it finds them as it does any appended rows.
fn put_back(edit table: Table, change: Change, before: Layout, losing: Set<Size>) {
  var arriving = Batch {}
  for leaf in losing {
    before.file(table.dir, leaf).each_block(rows => {
      for cells in rows {
        if change.takes_out(cells) and change.action.replacement(cells) is some(updated) {
          arriving.push(updated)
        }
      }

      if arriving.is_full() { table.add(arriving.drain()) }
    })
  }

  table.add(arriving.drain())
}

const batch_bytes = 16_000_000
const bytes_per_cell = 40  // This is about what a cell takes in memory, apart from its text.

// Rows that are waiting to be written. It's limited by their size, since cells may be long.
type Batch { rows: List<Cells> = [], bytes: Int = 0 }

fn Batch.push(edit self, take cells: Cells) {
  @bytes += cells.sum(cell => bytes_per_cell + cell.size)
  @rows.push(cells)
}

fn Batch.is_full(self) -> Bool { @bytes >= batch_bytes }

fn Batch.drain(edit self) -> List<Cells> {
  @bytes = 0
  replace(edit @rows, [])
}
