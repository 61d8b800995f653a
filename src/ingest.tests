import system { FakeDisk }

with Fs, Disk, FileInfo, FileControl = FakeDisk.new()

type Width = Int where 1 <= it <= 3

// What cells are made of, which is mostly what CSV treats specially.
table Piece | text: Str {
  digit     | "7"
  letter    | "é"
  space     | " "
  comma     | ","
  quote     | "\""
  line      | "\n"
  carriage  | "\r"
  mark      | "\u{feff}"
}

// Quotes a cell only where RFC 4180 says that it has to.
fn line_of(cells: [Text]) -> Text {
  cells
    .map(cell => if cell.find_in(ascii_set(",\"\r\n")) is none {
      cell
    } else {
      `"` + cell.replace(`"`, `""`) + `"`
    })
    .join(",")
}

test "a table holds just the rows of its CSV" (
  width: Width,
  drawn: List<[List<Piece>; 3]>,
  is_crlf: Bool,
) {
  header: Cells = List.filled_by(width, at => "c{at}")
  rows = drawn.map(row => row[..width].map(cell => cell.map(piece => piece.text).join("")))
  ending = if is_crlf { "\r\n" } else { "\n" }
  io.save("in.csv", ([header] + rows).map(cells => line_of(cells) + ending).join(""))
  var with_words = List<Text>()
  for at, name in header {
    if not rows.all(cells => Kind.number.accepts(cells[at])) { with_words.push(name) }
  }

  expect load("t", "in.csv", with_words) == rows.size
    and append(io.Folder.open_to_edit("t"), "in.csv") == rows.size

  expect stored_rows() == rows + rows
}

fn stored_rows() -> List<Cells> {
  var stored = List<Cells>()
  store.open_to_read(io.Folder.open_to_read("t")).file(0).each_block(block => stored.extend(block))
  stored
}

test "wherever a load stops, it can be repeated, or else its table is safe without a manifest" {
  io.save("first.csv", "id\n1\n")
  io.save("second.csv", "id\n2\n3\n")
  start = Fs.changes_tried
  _ = load("counted", "first.csv", [])
  changes = each(0..=Fs.changes_tried - start)

  is_power_cut = each(true, false)
  if is_power_cut { Disk.power_loss_after = changes } else { Fs.failing_changes = [changes] }
  _ = load("t", "first.csv", []) catch _ {}
  Fs.failing_changes = []
  if is_power_cut { Disk.restart(each(0..10)) }

  expected: List<Cells> = if io.exists("t/manifest") {
    [["1"]]
  } else {
    expect load("t", "second.csv", []) == 2
    [["2"], ["3"]]
  }

  io.rename("t/manifest", "kept")
  expect load("t", "second.csv", []) fails _
  io.rename("kept", "t/manifest")
  expect stored_rows() == expected
}
