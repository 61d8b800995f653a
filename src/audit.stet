// Reads a layout back, and fails unless each file is sound and holds only its own leaf's rows.
import ./fingerprint { Fingerprint }
import ./layout { Layout }
import ./leaf_file { Damaged }
import ./schema { Schema }

pub data WrongRows { folder: Text }

pub WrongRows is Shown {
  fn text(self) -> LogLine {
    "the files in {@folder} don't hold the rows that were loaded"
  }
}

// Returns the fingerprint of the rows, which has to be the one that's expected, if any is.
pub fn verify(dir: Path, schema: Schema, layout: Layout, expected: Fingerprint?) -> Fingerprint {
  claim if succeeds and expected is some(loaded) { result == loaded }

  var sum: Fingerprint = 0
  for leaf, extent in layout.extents {
    file = layout.file(dir, leaf)
    var found = 0, belonging = 0
    file.each_block(rows => {
      found += rows.size
      sum = fingerprint.with_rows(sum, rows)
      belonging += layout.place(schema, rows)[leaf].size
    })

    if found != extent.rows or belonging != found { fail Damaged { label: file.label } }
  }

  if expected is some(loaded) and sum != loaded { fail WrongRows { folder: layout.folder_name() } }
  sum
}
