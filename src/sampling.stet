// Draws the rows that a plan is made from.
import ./condition { Condition, Row }
import ./reservoir { Reservoir }
import ./store { Table }

// The sample has only the columns that the conditions ask about.
pub fn draw(table: Table, conditions: [Condition], size: Int, seed: u64) -> List<Row> {
  schema = table.manifest.schema
  wanted = schema.columns_where(column => conditions.any(asked => asked.reads(column)))
  var kept = Reservoir<Row>.new(size, seed)
  for leaf in 0..table.manifest.current.extents.size {
    table.file(leaf).each_block(rows => {
      for cells in rows { kept.offer(() => schema.values_of(cells, wanted)) }
    })
  }

  kept.items
}
