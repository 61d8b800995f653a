import ./condition { Row }
import ./value { Kind }

// A row as it was loaded, with the text of each cell.
pub type Cells = List<Text>

pub data Column { name: Text, kind: Kind }
pub data Schema { columns: List<Column> }

pub fn Schema.find(self, name: Str) -> Size? { @columns.find_where(column => column.name == name) }

pub fn Schema.names(self) -> List<Text> { @columns.map(column => column.name) }

// Only the `wanted` columns are read, since that's most of a scan's work. The rest are left blank.
pub fn Schema.values_of(self, cells: Cells, wanted: [Size]) -> Row {
  var row: Row = List.filled(@columns.size, none)
  for at in wanted { row[at] = @columns[at].kind.value_of(cells[at]) }
  row
}

pub fn Schema.columns_where(self, is_wanted: fn(Size) -> Bool) -> List<Size> {
  var wanted = List<Size>()
  for at in 0..@columns.size {
    if is_wanted(at) { wanted.push(at) }
  }

  wanted
}

// How many rows of this width are held in memory at once.
pub fn rows_per_batch(column_count: Size) -> Int { Int(1_000_000).ceil_div(column_count) }
