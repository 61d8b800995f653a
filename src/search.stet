// Runs a query on the files that it can't skip, and measures what was saved.
import ./condition { Condition, Row }
import ./leaf_file { LeafFile }
import ./planner { Plan }
import ./prepared_query { PreparedQuery }
import ./schema { Cells }
import ./store { Snapshot }
import ./tree { Verdict, leaf_of }

// How many rows, or files, were skipped.
pub data Saving { skipped: Int = 0, total: Int = 0 }

// `predicted` counts rows of the planner's sample. The rest count what really happened.
pub data Summary {
  matched: Int = 0,
  predicted: Saving = Saving {},
  rows: Saving = Saving {},
  files: Saving = Saving {},
}

fn Saving.plus(self, other: Saving) -> Saving {
  Saving { skipped: @skipped + other.skipped, total: @total + other.total }
}

pub fn Summary.plus(self, other: Summary) -> Summary {
  Summary {
    matched: @matched + other.matched,
    predicted: @predicted.plus(other.predicted),
    rows: @rows.plus(other.rows),
    files: @files.plus(other.files),
  }
}

// The sum of the sizes of the leaves that are skipped.
spec fn skipped_of(sizes: [Size], verdicts: [Verdict]) -> Int {
  last = verdicts.last() else return 0
  earlier = skipped_of(sizes, verdicts[..verdicts.size - 1])
  if last is :skip(_) { earlier + (sizes.get(verdicts.size - 1) else 0) } else { earlier }
}

pub fn predict(plan: Plan, queries: [Condition]) -> Saving {
  claim result.total == plan.sampled.sum() * queries.size
  claim result.skipped == queries.sum(query => skipped_of(plan.sampled, plan.tree.route(query)))

  var skipped = 0
  for query in queries {
    spec before = skipped
    verdicts = plan.tree.route(query)
    for leaf, verdict in verdicts {
      invariant skipped == before + skipped_of(plan.sampled, verdicts[..leaf])

      if verdict is :skip(_) { skipped += plan.sampled[leaf] }
    }
  }

  Saving { skipped, total: plan.sampled.sum() * queries.size }
}

pub fn run<E>(table: Snapshot, query: Condition, on_match: fn(Cells) fails E) -> Summary {
  spec tree = table.manifest.current.plan.tree
  claim never uses files except [scan_leaf, on_match]

  // A file is read once at most, and only if the tree says to visit it.
  claim before scan_leaf(from, leaf, asked, _) {
    identical(from, table)
      and asked.condition == query
      and asked.schema == table.manifest.schema
      and leaf < tree.leaf_count()
      and tree.route(query)[leaf] is :visit(_)
      and not scan_leaf(leaf: leaf) called
  } except [on_match]

  // A query reads the file of every row that it could ask for.
  claim if succeeds {
    every row: Row {
      not query.holds(row) or scan_leaf(leaf: leaf_of(tree.splits, row)) returned _
    }
  }

  // What's reported as skipped is what wasn't read.
  spec sizes = table.manifest.current.extents.map(extent => extent.rows)
  claim if succeeds {
    result.files.total == sizes.size
      and result.files.skipped == sizes.size - scan_leaf.calls.size
      and result.rows.total == sizes.sum()
      and result.rows.skipped == sizes.sum() - scan_leaf.calls.sum(call => call.result?.rows else 0)
      and result.matched == scan_leaf.calls.sum(call => call.result?.matched else 0)
  } except [on_match]

  // That's all that the tree rules out, and the prediction is the sample's share of the same
  // leaves.
  claim if succeeds {
    result.files.skipped == tree.route(query).count(verdict => verdict is :skip(_))
      and result.rows.skipped == skipped_of(sizes, tree.route(query))
      and result.predicted == predict(table.manifest.current.plan, [query])
  }

  layout = table.manifest.current
  prepared = PreparedQuery.new(table.manifest.schema, query)
  verdicts = layout.plan.tree.route(query)
  var matched = 0, rows_read = 0, files_read = 0
  for leaf, verdict in verdicts {
    invariant every scan_leaf(_, earlier, _, _) returned _ { earlier < leaf }
    invariant scan_leaf never failed
    invariant files_read == scan_leaf.calls.size
    invariant files_read + verdicts[..leaf].count(earlier => earlier is :skip(_)) == leaf
    invariant rows_read == scan_leaf.calls.sum(call => call.result?.rows else 0)
    invariant matched == scan_leaf.calls.sum(call => call.result?.matched else 0)
    invariant rows_read + skipped_of(sizes, verdicts[..leaf]) == sizes[..leaf].sum()
    invariant every earlier in 0..leaf {
      verdicts[earlier] is :skip(_) or scan_leaf(leaf: earlier) returned _
    }

    if verdict is :skip(_) { continue }
    scan = scan_leaf(table, leaf, prepared, on_match)
    files_read += 1
    rows_read += scan.rows
    matched += scan.matched
  }

  Summary {
    matched,
    predicted: predict(layout.plan, [query]),
    rows: Saving { skipped: layout.row_count() - rows_read, total: layout.row_count() },
    files: Saving { skipped: layout.extents.size - files_read, total: layout.extents.size },
  }
}

// How many rows were read from a file, and how many of them matched.
data Scan { rows: Int = 0, matched: Int = 0 }

fn scan_leaf<E>(
  table: Snapshot,
  leaf: Size,
  query: PreparedQuery,
  on_match: fn(Cells) fails E,
) -> Scan {
  claim never uses files except [LeafFile.check_seal, LeafFile.next_block, on_match]
  claim before LeafFile.next_block(file, _, _) {
    identical(file, table.file(leaf)) and LeafFile.check_seal(file) returned _
  } except [on_match]

  // The file is read to its end, and each of its blocks is searched once.
  claim if succeeds { result.rows == table.manifest.current.extents[leaf].rows }
  claim before scan_block(rows, asked, _) {
    identical(asked, query)
      and scan_block.calls.size + 1 == LeafFile.next_block.calls.size
      and last LeafFile.next_block returned some(block)
      and block == rows
  } except [on_match]

  claim if succeeds { scan_block.calls.size + 1 == LeafFile.next_block.calls.size } except [
    on_match,
  ]

  claim if succeeds { result.matched == hand_on.calls.size } except [on_match]

  var scan = Scan {}
  table.file(leaf).each_block(rows => {
    scan.rows += rows.size
    scan.matched += scan_block(rows, query, on_match)
  })

  scan
}

// Returns how many of the rows matched.
fn scan_block<E>(rows: [Cells], query: PreparedQuery, on_match: fn(Cells) fails E) -> Int {
  // Just the rows that match are handed on, each once and in order.
  spec answers = rows.filter(cells => query.finds(cells))
  claim before hand_on(cells, _) { answers.get(hand_on.calls.size) == cells } except [on_match]
  claim if succeeds {
    result == answers.size and hand_on.calls.size == answers.size
  } except [on_match]

  var matched = 0
  for at, cells in rows {
    invariant matched == hand_on.calls.size

    // The count so far is the position of the next answer.
    invariant matched == rows[..at].count(earlier => query.finds(earlier))

    if not query.matches(cells) { continue }
    proof next_answer(rows, query, at)
    matched += 1
    hand_on(cells, on_match)
  }

  matched
}

// A row that matches is the answer that follows those of the rows before it.
proof fn next_answer(rows: [Cells], query: PreparedQuery, at: Size) {
  require at < rows.size and query.finds(rows[at])
  claim rows.filter(cells => query.finds(cells)).get(rows[..at].count(cells => query.finds(cells)))
    == rows[at]

  if at < rows.size - 1 { next_answer(rows[..rows.size - 1], query, at) }
}

// A claim can name this function's calls, but not a callback's.
fn hand_on<E>(cells: Cells, on_match: fn(Cells) fails E) { on_match(cells) }
