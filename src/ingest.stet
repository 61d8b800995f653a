// Brings the rows of a CSV file into a table.
import csv
import error
import io
import system
import ./batch { rows_per_batch }
import ./layout { Layout }
import ./planner { Plan }
import ./schema { Cells, Column, Schema }
import ./store
import ./table_folder
import ./tree { Tree }
import ./value { Kind }

// Makes a table of one file, and returns how many rows it has. A column holds numbers unless it has
// words and no digits, or it's among `text_columns`.
pub fn load(path: Path, source: Path?, text_columns: [Text]) -> Int {
  var input = CsvInput.open(source)
  for name in text_columns {
    if not input.rows.names.has(name) { fail error.other("there's no column named {name}") }
  }

  columns = input.rows.names.map(name => Column {
    name,
    kind: if text_columns.has(name) { :text } else { :number },
  })

  io.make_folders(path)
  table_folder.writing(path, dir => fill(dir, columns, edit input))
}

fn fill(dir: io.Folder, columns: [Column], edit input: CsvInput) -> Int {
  unsplit = Layout.new(0, Plan { tree: Tree.new(), sampled: [0] })
  empty = store.Manifest { schema: Schema { columns }, current: unsplit, fingerprint: 0 }
  var table = store.create(dir, empty)
  var surveys = List.filled(columns.size, Survey {})
  while input.next_batch(reader => survey_row(edit surveys, columns, reader)) is some(rows) {
    table.add(rows)
  }

  for at, edit column in table.manifest.schema.columns {
    if surveys[at].first_word is not none {
      column.kind = :text
      column.refuses_digits = true
    }
  }

  table.commit()
  table.manifest.current.row_count()
}

// What a column has had so far. A word is a cell that's neither a number nor blank.
data Survey { has_digits: Bool = false, first_word: PlacedCell? = none }
data PlacedCell { cell: Text, line: Int }

// Takes in the reader's row, and fails if a column now has both digits and a word.
fn survey_row(edit surveys: [Survey], columns: [Column], reader: csv.LineReader) {
  for at, edit survey in surveys {
    if columns[at].kind is :text { continue }
    cell = reader.row[at]
    if value.is_in_digits(cell) {
      survey.has_digits = true
    } else if survey.first_word is none and not Kind.number.accepts(cell) {
      line = reader.line + reader.row[..at].sum(earlier => earlier.count("\n"))
      survey.first_word = PlacedCell { cell, line }
    }

    if survey.has_digits and survey.first_word is some(word) {
      name = columns[at].name
      var message: LogLine = "line {word.line} of the CSV: {name} has numbers, but {word.cell}"
      message.add(" isn't one: correct it, or pass --text {name}")
      fail error.other(message)
    }
  }
}

// Adds each row to its leaf, and returns how many there were. A rewrite that's under way finds them
// there, since it goes on until it has copied each file to its end.
pub fn append(dir: io.Folder, source: Path?) -> Int {
  var input = CsvInput.open(source), table = store.open_to_write(dir), added = 0
  if input.rows.names != table.manifest.schema.names() {
    fail error.other("the CSV's header isn't the same as the table's")
  }

  // Rows that went into a wrong file would be lost.
  table.manifest.current.check_seals(table.guard.dir)
  while input.next_batch(reader => check_row(table.manifest.schema.columns, reader)) is some(rows) {
    table.add(rows)
    added += rows.size
  }

  table.commit()
  added
}

fn check_row(columns: [Column], reader: csv.LineReader) {
  for at, column in columns {
    if not column.kind.accepts(reader.row[at]) {
      fail error.other("line {reader.line} of the CSV: {column.name} has to be a number")
    }

    if column.refuses_as_digits(reader.row[at]) {
      var message: LogLine = "line {reader.line} of the CSV: {column.name} can't take a number,"
      message.add(" since it was loaded as words without --text")
      fail error.other(message)
    }
  }
}

type CsvInput { lines: io.Reader, rows: csv.LineReader }

// Opens the file, or standard input if there's none, and reads its header.
fn CsvInput.open(source: Path?) -> CsvInput {
  var input = CsvInput { lines: io.reader_or_stdin(source), rows: csv.named_line_reader(',') }
  input.rows.max_row_bytes = system.no_limit
  while input.rows.names.is_empty() {
    if input.advance() is none { fail error.other("the CSV has no header") }
  }

  input
}

// `check` sees the reader at each row, and fails to refuse it.
fn CsvInput.next_batch<E>(edit self, check: fn(csv.LineReader) fails E) -> List<Cells>? {
  var gathered = List<Cells>()
  while gathered.size < rows_per_batch(@rows.names.size) and @advance() is some(step) {
    if step is not :row { continue }
    check(@rows)
    gathered.push(@rows.row)
  }

  if gathered.is_empty() { none } else { gathered }
}

// Reads one line, or returns none at the end of the input.
fn CsvInput.advance(edit self) -> csv.LineResult? {
  line = @lines.read_until('\n')
  step = if line is some(text) { @add_line(text) } else { @rows.end() }
  if step is :invalid(reason) {
    fail error.other("line {@rows.error_line()} of the CSV: {reason.message()}")
  }

  if line is none { none } else { step }
}

// The reader skips empty lines, but with one column, that's how a blank cell is written.
fn CsvInput.add_line(edit self, text: [u8]) -> csv.LineResult {
  is_blank_cell = @rows.names.size == 1 and not @rows.is_mid_row() and (text == "" or text == "\r")
  if is_blank_cell { @rows.add_line("\"\"\n") } else { @rows.add_line(concat([text, "\n"])) }
}
