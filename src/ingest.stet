// Brings the rows of a CSV file into a table.
import csv
import error
import io
import system
import ./layout { Layout }
import ./planner { Plan }
import ./schema { Cells, Column, Schema }
import ./store
import ./tree { Tree }

// Makes a table of one file, and returns how many rows it has. A column holds numbers unless one of
// its cells isn't a number, or it's among `text_columns`.
pub fn load(dir: Path, source: Path?, text_columns: [Text]) -> Int {
  var input = CsvInput.open(source)
  for name in text_columns {
    if not input.rows.names.has(name) { fail error.other("there's no column named {name}") }
  }

  columns = input.rows.names.map(name => Column {
    name,
    kind: if text_columns.has(name) { :text } else { :number },
  })

  unsplit = Layout.new(0, Plan { tree: Tree.new(), sampled: [0] })
  empty = store.Manifest { schema: Schema { columns }, current: unsplit, fingerprint: 0 }
  var table = store.create(dir, empty)
  while input.next_batch(required: []) is some(rows) {
    for at, edit column in table.manifest.schema.columns {
      if not rows.all(cells => column.kind.accepts(cells[at])) { column.kind = :text }
    }

    table.add(rows)
  }

  table.commit()
  table.manifest.current.row_count()
}

// Adds each row to its leaf, and returns how many there were. A rewrite that's under way finds them
// there, since it goes on until it has copied each file to its end.
pub fn append(dir: Path, source: Path?) -> Int {
  var input = CsvInput.open(source), table = store.open_to_write(dir), added = 0
  if input.rows.names != table.manifest.schema.names() {
    fail error.other("the CSV's header isn't the same as the table's")
  }

  table.manifest.current.check_seals(dir)  // Rows that went into a wrong file would be lost.
  while input.next_batch(required: table.manifest.schema.columns) is some(rows) {
    table.add(rows)
    added += rows.size
  }

  table.commit()
  added
}

type CsvInput { lines: io.Reader, rows: csv.LineReader }

// Opens the file, or standard input if there's none, and reads its header.
fn CsvInput.open(source: Path?) -> CsvInput {
  var input = CsvInput { lines: io.reader_or_stdin(source), rows: csv.named_line_reader(',') }
  input.rows.max_row_bytes = system.no_limit
  while input.rows.names.is_empty() {
    if input.advance() is none { fail error.other("the CSV has no header") }
  }

  input
}

// `required` has the kinds that the cells must fit, and is empty while those aren't settled.
fn CsvInput.next_batch(edit self, required: [Column]) -> List<Cells>? {
  var batch = List<Cells>()
  while batch.size < schema.rows_per_batch(@rows.names.size) and @advance() is some(step) {
    if step is not :row { continue }
    for at, column in required {
      if not column.kind.accepts(@rows.row[at]) {
        fail error.other("line {@rows.line} of the CSV: {column.name} has to be a number")
      }
    }

    batch.push(@rows.row)
  }

  if batch.is_empty() { none } else { batch }
}

// Reads one line, or returns none at the end of the input.
fn CsvInput.advance(edit self) -> csv.LineResult? {
  line = @lines.read_until('\n')
  step = if line is some(text) { @add_line(text) } else { @rows.end() }
  if step is :invalid(reason) {
    fail error.other("line {@rows.error_line()} of the CSV: {reason.message()}")
  }

  if line is none { none } else { step }
}

// The reader skips empty lines, but with one column, that's how a blank cell is written.
fn CsvInput.add_line(edit self, text: [u8]) -> csv.LineResult {
  is_blank_cell = @rows.names.size == 1 and not @rows.is_mid_row() and (text == "" or text == "\r")
  if is_blank_cell { @rows.add_line("\"\"\n") } else { @rows.add_line(concat([text, "\n"])) }
}
