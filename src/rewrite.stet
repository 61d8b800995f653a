// Moves a table to a new layout.
import ./condition { Condition, Row }
import ./layout { Layout }
import ./leaf_file { Extent }
import ./planner { Plan }
import ./reservoir { Reservoir }
import ./store { Rewrite, Table }

// The sample has only the columns that the log asks about.
pub fn sample(table: Table, log: [Condition], size: Size, seed: u64) -> List<Row> {
  schema = table.manifest.schema
  wanted = schema.columns_where(column => log.any(query => query.reads(column)))
  var kept = Reservoir<Row>.new(size, seed)
  for leaf in 0..table.manifest.current.extents.size {
    table.file(leaf).each_block(rows => {
      for cells in rows { kept.offer(() => schema.values_of(cells, wanted)) }
    })
  }

  kept.items
}

// Saves the plan, in place of any earlier one. No rows move yet.
pub fn begin(edit table: Table, plan: Plan) {
  current = table.manifest.current
  table.manifest.rewrite = Rewrite {
    target: Layout.new(current.number + 1, plan),
    copied: List.filled(current.extents.size, Extent {}),
  }

  table.commit()
}
