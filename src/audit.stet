// Reads a layout back, and fails unless each file is sound and holds only its own leaf's rows.
import ./layout { Layout }
import ./leaf_file { Damaged }
import ./schema { Schema }

pub fn verify(dir: Path, schema: Schema, layout: Layout) {
  wanted = layout.columns_cut(schema)
  for leaf, extent in layout.extents {
    file = layout.file(dir, leaf)
    var found = 0, belonging = 0
    file.each_block(rows => {
      found += rows.size
      belonging += layout.plan.tree.partition(
        rows.map(cells => schema.values_of(cells, wanted))
      )[leaf].size
    })

    if found != extent.rows or belonging != found { fail Damaged { label: file.label } }
  }
}
