// Moves a table to a new layout, in steps that are each committed.
import ./audit
import ./layout { Layout }
import ./leaf_file { Extent, Seals, rows_read }
import ./planner { Plan }
import ./schema { Cells }
import ./store { Manifest, Rewrite, Table }

// Saves the plan, in place of any earlier one. No rows move yet.
pub fn begin(edit table: Table, plan: Plan) {
  // The table stays as it is, and the new layout gets a folder of its own.
  claim before Table.commit(saved) {
    saved.manifest.current == old table.manifest.current
      and saved.manifest.fingerprint == old table.manifest.fingerprint
      and saved.manifest.rewrite is some(fresh)
      and fresh.target.number
        > (old table.manifest.rewrite?.target.number else old table.manifest.current.number)
      and is_balanced(fresh)
  }

  current = table.manifest.current
  latest = table.manifest.rewrite?.target.number else current.number
  table.manifest.rewrite = Rewrite {
    target: Layout.new(latest + 1, plan),
    copied: List.filled(current.extents.size, Extent {}),
  }

  table.commit()
  table.sweep()
}

// A step that copied from a wrong file, or to one, would spoil the rewrite for good, so this comes
// first. It isn't part of each step, since it visits every block of those files.
pub fn check_files(table: Table) -> Seals {
  pending = table.manifest.rewrite else return Set()
  pending.target.check_seals(table.guard.dir)
  var sources: Seals = Set()
  for leaf, done in pending.copied {
    if done != table.manifest.current.extents[leaf] {
      sources.add_all(table.file(leaf).check_seal())
    }
  }

  sources
}

// Whether the new files hold as many rows as have been taken from the old ones.
pub spec fn is_balanced(pending: Rewrite) -> Bool {
  pending.target.extents.sum(extent => extent.rows) == pending.copied.sum(extent => extent.rows)
}

pub type Progress = copied(rows: Int) | finished | nothing_planned

// Copies about `row_limit` rows, or switches to the new layout if they've all been copied.
pub fn step(edit table: Table, sources: Seals, row_limit: Int) -> Progress {
  // Queries go on reading the same files, until the new ones have been verified.
  claim before Table.commit(saved) {
    saved.manifest.current == old table.manifest.current
      or audit.verify(layout: saved.manifest.current) returned _
  }

  // The rows that are added to the new files are those that were just read, each of them once.
  claim before Layout.add(target, _, _, added) {
    target == old table.manifest.rewrite?.target
      and last read_on returned read
      and added == read
      and read_on.calls.size == 1
      and not Layout.add called
  }

  // The saved progress is never ahead of the new files, or behind them.
  claim before Table.commit(saved) {
    if old table.manifest.rewrite is some(was)
        and is_balanced(was)
        and saved.manifest.rewrite is some(now) {
      is_balanced(now)
    }
  }

  var pending = table.manifest.rewrite.take() else return :nothing_planned
  if pending.copied == table.manifest.current.extents {
    switch_to(edit table, pending.target)
    return :finished
  }

  rows = read_on(table, sources, edit pending.copied, row_limit)
  pending.target.add(table.guard, table.manifest.schema, rows)
  copied = pending.target.row_count()
  table.manifest.rewrite = pending
  table.commit()
  :copied(copied)
}

// Returns about `row_limit` of the rows that follow `copied`, and moves `copied` past them.
fn read_on(table: Table, sources: Seals, edit copied: List<Extent>, row_limit: Int) -> List<Cells> {
  claim if succeeds {
    result == rows_read()
      and copied.sum(done => done.rows) == (old copied).sum(done => done.rows) + result.size
  }

  var rows = List<Cells>()
  for leaf, edit done in copied {
    invariant rows == rows_read()
    invariant copied.sum(extent => extent.rows)
      == (old copied).sum(extent => extent.rows) + rows.size

    while rows.size < row_limit and table.file(leaf).next_block(edit done, sources) is some(block) {
      rows.append(block)
    }
  }

  rows
}

// The new files may have lain on disk for days, and they're about to be the only copy.
fn switch_to(edit table: Table, take target: Layout) {
  claim before Table.commit(saved) { audit.verify(layout: saved.manifest.current) returned _ }

  // They're held to the fingerprint of the rows that came in, and that isn't changed.
  claim before Table.commit(saved) {
    saved.manifest.fingerprint is some(loaded)
      and audit.verify(layout: saved.manifest.current, expected: some(loaded)) returned _
      and (old table.manifest.fingerprint is none or old table.manifest.fingerprint == loaded)
  }

  Manifest { schema, current, fingerprint, .. } = table.manifest
  if target.row_count() != current.row_count() { panic("the rewrite miscounted") }
  loaded = fingerprint else audit.verify(table.guard.dir, schema, current, expected: none)
  table.manifest.fingerprint = audit.verify(table.guard.dir, schema, target, expected: loaded)
  table.manifest.current = target
  table.commit()
}
