// Reads a layout back, and fails unless each file is sound and holds only its own leaf's rows.
import io
import ./fingerprint { Fingerprint }
import ./layout { Layout }
import ./leaf_file { Damaged, LeafFile }
import ./schema { Cells, Schema }
import ./tree { leaf_of }

pub data WrongRows { folder: Text }

pub WrongRows is Shown {
  fn text(self) -> LogLine {
    "the files in {@folder} don't hold the rows that were loaded"
  }
}

// Returns the fingerprint of the rows, which has to be the one that's expected, if any is.
pub fn verify(
  dir: io.Folder,
  schema: Schema,
  layout: Layout,
  expected: Fingerprint?,
) -> Fingerprint {
  claim if succeeds and expected is some(loaded) { result == loaded }
  claim before verify_leaf(from, kinds, checked, _, _) {
    identical(from, dir) and kinds == schema and checked == layout
  }

  claim if succeeds {
    every leaf in 0..layout.extents.size { verify_leaf(leaf: leaf) returned _ }
  }

  var sum: Fingerprint = 0
  for leaf in 0..layout.extents.size { verify_leaf(dir, schema, layout, leaf, edit sum) }

  if expected is some(loaded) and sum != loaded { fail WrongRows { folder: layout.folder_name() } }
  sum
}

fn verify_leaf(dir: io.Folder, schema: Schema, layout: Layout, leaf: Size, edit sum: Fingerprint) {
  claim before LeafFile.next_block(file, _, _) {
    identical(file, layout.file(dir, leaf)) and LeafFile.check_seal(file) returned _
  }

  // The file is read to its end, and each row that's found there belongs there.
  claim if succeeds { last LeafFile.next_block returned none }
  claim if succeeds {
    every LeafFile.next_block(_, _, _) returned block {
      if block is some(rows) { all_belong(leaf, layout, schema, rows) }
    }
  }

  file = layout.file(dir, leaf)
  var found = 0
  file.each_block(rows => {
    if not are_in_place(leaf, layout, schema, rows) { fail Damaged { label: file.label } }
    found += rows.size
    sum = fingerprint.with_rows(sum, rows)
  })

  if found != file.extent.rows { fail Damaged { label: file.label } }
}

spec fn all_belong(leaf: Int, layout: Layout, schema: Schema, rows: [Cells]) -> Bool {
  every cells in rows {
    leaf_of(layout.plan.tree.splits, schema.row_of(cells)) == leaf
  }
}

fn are_in_place(leaf: Size, layout: Layout, schema: Schema, rows: [Cells]) -> Bool {
  claim result == all_belong(leaf, layout, schema, rows)

  layout.place(schema, rows)[leaf].size == rows.size
}
