// Deletes or updates rows. It first only reads, to find which files lose or gain a row. Each that
// loses any gets a new version without them, updated rows are appended, and one commit switches to
// it all. Old files are read again for each of those jobs, so that no list of matches is kept.
import ./audit { WrongRows }
import ./batch { Batch, rows_batched }
import ./change { Change }
import ./condition { Row }
import ./fingerprint { Fingerprint }
import ./layout { Layout }
import ./leaf_file { Extent, LeafFile, rows_read }
import ./rewrite { is_balanced }
import ./store { Table }
import ./tree { leaf_of }
import ./write_guard { WriteGuard }

// Returns how many rows matched.
pub fn apply(edit table: Table, change: Change) -> Int {
  claim if succeeds {
    last find_effects returned effects and result == effects.matched
  }

  // Nothing is written until the files that are needed have been read.
  claim before take_out(_, _, _) { read_other_files returned _ }
  claim never uses files except [files.read, take_out, put_back, Table.commit]

  // There's one commit, which comes after all the work, and none if any of that failed.
  claim Table.commit.calls.size <= 1
  claim before Table.commit(_) {
    take_out returned _ and (change.action is :delete or put_back returned _)
  }

  claim before Layout.add(_, _, _, _) { not Table.commit called }
  claim if succeeds {
    after take_out(_, _, _) returned _ { Table.commit returned _ }
  }

  // The tree and its predictions stay, and so does a rewrite's plan, with progress that's right.
  claim before Table.commit(saved) {
    saved.manifest.current.plan == old table.manifest.current.plan
      and saved.manifest.rewrite?.target.plan == old table.manifest.rewrite?.target.plan
      and if saved.manifest.rewrite is some(pending) { is_balanced(pending) }
  }

  found = find_effects(table, change)
  if found.losing.is_empty() { return found.matched }
  read_other_files(table, found)
  before = table.manifest.current
  take_out(edit table, change, found)
  if change.action is :update(_) { put_back(edit table, change, before, found.losing) }
  table.commit()
  found.matched
}

// What a change will do, by leaf.
data Effects {
  matched: Int = 0,
  removed: Fingerprint = 0,
  losing: Set<Size> = Set(),
  gaining: Set<Size> = Set(),
  losing_copies: Set<Size> = Set(),  // These are leaves of an unfinished rewrite's layout.
}

fn find_effects(table: Table, change: Change) -> Effects {
  spec tree = table.manifest.current.plan.tree

  // It looks in the file of every row that could match, once, and in none that the query skips.
  claim never uses files except [Effects.add_leaf]
  claim before Effects.add_leaf(_, _, _, leaf) {
    leaf < tree.leaf_count()
      and tree.route(change.query.condition)[leaf] is :visit(_)
      and not Effects.add_leaf(leaf: leaf) called
  }

  claim if succeeds {
    every row: Row {
      not change.query.condition.holds(row)
        or Effects.add_leaf(leaf: leaf_of(tree.splits, row)) returned _
    }
  }

  var found = Effects {}
  verdicts = table.manifest.current.plan.tree.route(change.query.condition)
  for leaf, verdict in verdicts {
    invariant every Effects.add_leaf(_, _, _, earlier) returned _ { earlier < leaf }
    invariant Effects.add_leaf never failed
    invariant every earlier in 0..leaf {
      verdicts[earlier] is :skip(_) or Effects.add_leaf(leaf: earlier) returned _
    }

    if verdict is :visit(_) { found.add_leaf(table, change, leaf) }
  }

  found
}

fn Effects.add_leaf(edit self, table: Table, change: Change, leaf: Size) {
  claim before LeafFile.next_block(from, _, _) { identical(from, table.file(leaf)) }
  claim if succeeds { last LeafFile.next_block returned none }

  // Each match counts once, and the leaf is marked just if it has a row that has to go.
  claim if succeeds {
    @matched == old @matched + rows_read().count(cells => change.query.finds(cells))
  }

  claim if succeeds {
    every other: Size {
      @losing.has(other)
        == ((old @losing).has(other)
          or (other == leaf and rows_read().any(cells => change.affects(cells))))
    }
  }

  var blocks = table.file(leaf).blocks()
  while blocks.next() is some(rows) {
    invariant @matched == old @matched + rows_read().count(cells => change.query.finds(cells))
    invariant every other: Size {
      @losing.has(other)
        == ((old @losing).has(other)
          or (other == leaf and rows_read().any(cells => change.affects(cells))))
    }

    matching = change.matching(rows)
    @matched += matching.size
    leaving = change.leaving(matching)
    if leaving.is_empty() { continue }

    @removed = fingerprint.with_rows(@removed, leaving)
    @losing.add(leaf)
    arriving = change.action.replacements(leaving)
    @gaining.add_all(table.manifest.current.leaves_of(change.query.schema, arriving))
    if table.manifest.rewrite is some(pending) and blocks.done.rows <= pending.copied[leaf].rows {
      @losing_copies.add_all(pending.target.leaves_of(change.query.schema, leaving))
    }
  }
}

// Some files are needed though they weren't searched. They're read now, so that no damage turns up
// after a write, and no row moves to a file that can't be read.
fn read_other_files(table: Table, found: Effects) {
  for leaf in found.gaining.difference(found.losing) {
    table.file(leaf).each_block(_ => {})
  }

  // With an old manifest, a tail may be the only copy of rows that an update has moved.
  if found.gaining.any(leaf => table.file(leaf).has_tail()) {
    table.manifest.current.check_seals(table.guard.dir)
  }

  pending = table.manifest.rewrite else return
  for leaf in found.losing_copies {
    pending.target.file(table.guard.dir, leaf).each_block(_ => {})
  }
}

// Rows go from an unfinished rewrite's files too, or its switch would bring them back.
fn take_out(edit table: Table, change: Change, found: Effects) {
  edit manifest = table.manifest
  manifest.fingerprint = manifest.fingerprint.map(sum => fingerprint.without(sum, found.removed))
  for leaf in found.losing {
    copied_rows = if manifest.rewrite is some(pending) { pending.copied[leaf].rows } else { 0 }
    copied = sift(edit manifest.current, table.guard, change, leaf, copied_rows)
    if edit manifest.rewrite is some(pending) { pending.copied[leaf] = copied }
  }

  if edit manifest.rewrite is some(pending) {
    for leaf in found.losing_copies { _ = sift(edit pending.target, table.guard, change, leaf, 0) }
    if pending.target.row_count() != pending.copied.sum(done => done.rows) {
      fail WrongRows { folder: pending.target.folder_name() }
    }
  }
}

// Gives the leaf a new file of the rows that stay. Returns the part of it that came from the old
// file's first `copied_rows`, which ends with a block so that a rewrite can go on from there.
fn sift(
  edit layout: Layout,
  guard: WriteGuard,
  change: Change,
  leaf: Size,
  copied_rows: Size,
) -> Extent {
  claim layout.plan == old layout.plan

  // The old file is read to its end, and just the rows that stay are added, once each and in order.
  claim before LeafFile.next_block(from, _, _) {
    identical(from, (old layout).file(guard.dir, leaf))
  }

  claim if succeeds {
    last LeafFile.next_block returned none
      and rows_batched() == rows_read().filter(cells => not change.affects(cells))
      and Layout.add.calls.size == Batch.drain.calls.size
  }

  claim before Layout.add(_, _, _, added) {
    Layout.add.calls.size + 1 == Batch.drain.calls.size
      and last Batch.drain returned drained
      and added == drained
  }

  var blocks = layout.file(guard.dir, leaf).blocks()
  layout.renew(guard, leaf)
  var staying = Batch.new(), copied = Extent {}
  while blocks.next() is some(rows) {
    invariant rows_batched() + staying.rows
      == rows_read().filter(cells => not change.affects(cells))
    invariant Layout.add.calls.size == Batch.drain.calls.size

    staying.add(change.staying(rows))
    spec kept = rows_batched() + staying.rows
    prove kept == rows_read().filter(cells => not change.affects(cells))
    if staying.is_full() or blocks.done.rows == copied_rows {
      layout.add(guard, change.query.schema, staying.drain())
    }

    prove rows_batched() + staying.rows == kept
    if blocks.done.rows == copied_rows { copied = layout.extents[leaf] }
  }

  layout.add(guard, change.query.schema, staying.drain())
  copied
}

// Appends the new form of each row that was taken out. That's past whatever a rewrite has copied,
// so it finds them as it does any appended rows.
fn put_back(edit table: Table, change: Change, before: Layout, losing: Set<Size>) {
  // Each row that's read and has to change is added once, in its new form, and no other row is.
  claim if succeeds {
    change.action.replaces(rows_read().filter(cells => change.affects(cells)), rows_batched())
      and Table.add.calls.size == Batch.drain.calls.size
  }

  claim before Table.add(_, added) {
    Table.add.calls.size + 1 == Batch.drain.calls.size
      and last Batch.drain returned drained
      and added == drained
  }

  dir = table.guard.dir
  var arriving = Batch.new()
  for leaf in losing {
    invariant change.action.replaces(
      rows_read().filter(cells => change.affects(cells)),
      rows_batched() + arriving.rows,
    )
    invariant Table.add.calls.size == Batch.drain.calls.size

    var blocks = before.file(dir, leaf).blocks()
    while blocks.next() is some(rows) {
      invariant change.action.replaces(
        rows_read().filter(cells => change.affects(cells)),
        rows_batched() + arriving.rows,
      )
      invariant Table.add.calls.size == Batch.drain.calls.size

      arriving.add(change.action.replacements(change.leaving(rows)))
      spec replaced = rows_batched() + arriving.rows
      prove change.action.replaces(rows_read().filter(cells => change.affects(cells)), replaced)
      if arriving.is_full() { table.add(arriving.drain()) }
      prove rows_batched() + arriving.rows == replaced
    }
  }

  table.add(arriving.drain())
}
