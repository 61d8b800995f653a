// What the commands print.
import ./search { Saving, Summary }
import ./store { Manifest }

pub fn rows(count: Int) -> Text { count.with_noun("row", "rows") }

pub fn files(count: Int) -> Text { count.with_noun("file", "files") }

pub fn overview(manifest: Manifest) -> List<Text> {
  current = manifest.current
  columns = manifest.schema.columns.map(column => "{column.name} ({column.kind.name})")
  ["columns: {columns.join(", ")}", "{rows(current.row_count())} in {files(current.extents.size)}"]
}

pub fn savings(summary: Summary) -> Text {
  "{rows(summary.matched)} matched; skipped {summary.files.skipped} of {files(summary.files.total)}"
    + " and {percent(summary.rows)} of the rows (predicted {percent(summary.predicted)})"
}

// This rounds down, so that 100% means everything.
fn percent(saving: Saving) -> Text {
  if saving.total == 0 { return "0.0%" }
  tenths = saving.skipped * 1000 / saving.total
  "{tenths / 10}.{tenths % 10}%"
}
