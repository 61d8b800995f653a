// What the commands print.
import ./store { Manifest }

pub fn rows(count: Int) -> Text { count.with_noun("row", "rows") }

pub fn files(count: Int) -> Text { count.with_noun("file", "files") }

pub fn overview(manifest: Manifest) -> List<Text> {
  current = manifest.current
  columns = manifest.schema.columns.map(column => "{column.name} ({column.kind.name})")
  ["columns: {columns.join(", ")}", "{rows(current.row_count())} in {files(current.extents.size)}"]
}
