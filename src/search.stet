// Runs a query on the files that it can't skip, and measures what was saved.
import ./condition { Condition }
import ./planner { Plan }
import ./schema { Cells }
import ./store { Table }

// How many rows, or files, were skipped.
pub data Saving { skipped: Int = 0, total: Int = 0 }

// `predicted` counts rows of the planner's sample. The rest count what really happened.
pub data Summary {
  matched: Int = 0,
  predicted: Saving = Saving {},
  rows: Saving = Saving {},
  files: Saving = Saving {},
}

fn Saving.plus(self, other: Saving) -> Saving {
  Saving { skipped: @skipped + other.skipped, total: @total + other.total }
}

pub fn Summary.plus(self, other: Summary) -> Summary {
  Summary {
    matched: @matched + other.matched,
    predicted: @predicted.plus(other.predicted),
    rows: @rows.plus(other.rows),
    files: @files.plus(other.files),
  }
}

pub fn predict(plan: Plan, queries: [Condition]) -> Saving {
  var skipped = 0
  for query in queries {
    for leaf, verdict in plan.tree.route(query) {
      if verdict is :skip(_) { skipped += plan.sampled[leaf] }
    }
  }

  Saving { skipped, total: plan.sampled.sum() * queries.size }
}

pub fn run<E>(table: Table, query: Condition, on_match: fn(Cells) fails E) -> Summary {
  schema = table.manifest.schema
  layout = table.manifest.current
  wanted = schema.columns_where(column => query.reads(column))
  var matched = 0, rows_read = 0, files_read = 0
  for leaf, verdict in layout.plan.tree.route(query) {
    if verdict is :skip(_) { continue }
    files_read += 1
    table.file(leaf).each_block(rows => {
      rows_read += rows.size
      for cells in rows {
        if not query.matches(schema.values_of(cells, wanted)) { continue }
        matched += 1
        on_match(cells)
      }
    })
  }

  Summary {
    matched,
    predicted: predict(layout.plan, [query]),
    rows: Saving { skipped: layout.row_count() - rows_read, total: layout.row_count() },
    files: Saving { skipped: layout.extents.size - files_read, total: layout.extents.size },
  }
}
