// From the positions of a leaf's values to the rows that are stored.
part of layout

proof fn cuts_decide_leaf(splits: [Split], one: Row, other: Row) {
  require every split in splits { split.cut.holds(one) == split.cut.holds(other) }
  claim leaf_of(splits, one) == leaf_of(splits, other)
}

proof fn positions_give_rows(
  leaf: Int,
  splits: [Split],
  schema: Schema,
  rows: [Cells],
  values: [Row],
  count: Size,
) {
  require count <= rows.size, values.size == rows.size
  require every at in 0..rows.size {
    leaf_of(splits, values[at]) == leaf_of(splits, schema.row_of(rows[at]))
  }

  claim positions_in(leaf, splits, values, count).map(at => rows[at])
    == rows_for(leaf, splits, schema, rows[..count])

  if count > 0 {
    positions_give_rows(leaf, splits, schema, rows, values, count - 1)
  }
}

proof fn one_more_leaf(leaf: Int, splits: [Split], schema: Schema, rows: [Cells]) {
  claim rows.count(cells => leaf_of(splits, schema.row_of(cells)) < leaf + 1)
    == rows.count(cells => leaf_of(splits, schema.row_of(cells)) < leaf)
      + rows_for(leaf, splits, schema, rows).size
}
