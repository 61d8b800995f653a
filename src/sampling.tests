import io
import system { FakeDisk }
import ./parser
import ./planned { planned_table }
import ./rewrite

with Fs, Disk, FileInfo, FileControl = FakeDisk.new()

test "a rewritten table's sample is drawn evenly from all of its files and blocks" {
  folder = io.Folder.open_or_create("t")
  var table = planned_table(folder, 16, ["id <= 1", "id <= 5"])
  sources = rewrite.check_files(table)
  while rewrite.step(edit table, sources, 16) is :copied(_) {}
  table.add([["17"], ["18"], ["19"], ["20"]])
  expect table.manifest.current.extents.map(extent => extent.rows).sorted() == [1, 4, 15]

  log = [parser.parse("id > 0", table.manifest.schema)]
  var times_drawn = Map<Row, Int>()
  for seed in 0..1000 {
    drawn = draw(table, log, 5, u64(seed))
    expect drawn.size == 5 and Set.of(drawn).size == 5
    for row in drawn { times_drawn.increment(row) }
  }

  // Each is expected 250 times, and this allows three standard deviations.
  expect times_drawn.size == 20 and times_drawn.all((_, times) => 209 <= times <= 291)

  // A sample that has room for the whole table has each row once.
  whole = draw(table, log, each(20, 21), seed: 1)
  expect whole.size == 20 and Set.of(whole).size == 20
}
