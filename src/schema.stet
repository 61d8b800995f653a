import ./condition { Condition, Row }
import ./value { Kind, Value }

// A row as it was loaded, with the text of each cell.
pub type Cells = List<Text>

// A column that's text only because `load` found words in it refuses numbers in digits, since
// nobody has asked for those to be compared as text.
pub data Column { name: Text, kind: Kind, refuses_digits: Bool = false }

pub fn Column.refuses_as_digits(self, cell: Str) -> Bool {
  @refuses_digits and value.is_in_digits(cell)
}

// A new cell for one column of a row.
pub data Assignment { column: Size, cell: Text }

pub data Schema { columns: List<Column> }

pub fn Schema.find(self, name: Str) -> Size? { @columns.find_where(column => column.name == name) }

pub fn Schema.names(self) -> List<Text> { @columns.map(column => column.name) }

// The value of every cell. Claims about stored rows are in these terms.
pub spec fn Schema.row_of(self, cells: Cells) -> Row {
  opaque

  claim result.size == @columns.size

  range_list(0, @columns.size).map(at => @value_at(cells, at))
}

spec fn Schema.value_at(self, cells: Cells, at: Int) -> Value? {
  if @columns.get(at) is some(column) and cells.get(at) is some(cell) {
    column.kind.meaning(cell)
  } else {
    none
  }
}

// Whether the condition asks about no column but these.
pub spec fn Schema.covers(self, wanted: [Size], condition: Condition) -> Bool {
  every at in 0..@columns.size { not condition.mentions(at) or wanted.has(at) }
}

// Only the `wanted` columns are read, since that's most of a scan's work. The rest are left blank.
pub fn Schema.values_of(self, cells: Cells, wanted: [Size]) -> Row {
  // That changes no answer.
  claim every asked: Condition {
    if @covers(wanted, asked) { asked.holds(result) == asked.holds(@row_of(cells)) }
  }

  var row: Row = List.filled(@columns.size, none)
  for done, at in wanted {
    invariant every column in wanted[..done] {
      column < row.size and row[column] == @value_at(cells, column)
    }

    row[at] = @columns[at].kind.value_of(cells[at])
  }

  prove every asked: Condition {
    if @covers(wanted, asked) { asked.holds(row) == asked.holds(@row_of(cells)) }
  } by {
    condition.other_columns_are_ignored(asked, row, @row_of(cells))
  }

  row
}

pub fn Schema.columns_where(self, is_wanted: fn(Size) -> Bool) -> List<Size> {
  var wanted = List<Size>()
  for at in 0..@columns.size {
    if is_wanted(at) { wanted.push(at) }
  }

  wanted
}
