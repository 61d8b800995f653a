import io
import system { FakeDisk }
import ./ingest
import ./leaf_file { Damaged }
import ./parser

with Fs, Disk, FileInfo, FileControl = FakeDisk.new()

// The ids from 1 to `count`, with a plan for the queries.
fn planned_table(folder: io.Folder, count: Size = 4, queries: [Str] = ["id < 3"]) -> Table {
  io.save("in.csv", "id\n" + List.filled_by(count, at => "{at + 1}\n").join(""))
  _ = ingest.load("t", "in.csv", [])
  var table = store.open_to_write(folder)
  log = queries.map(text => parser.parse(text, table.manifest.schema))
  begin(edit table, planner.plan(sample(table, log, count, seed: 1), log, min_size: 1))
  table
}

fn saved() -> Manifest {
  folder = io.Folder.open_to_read("t")
  table = store.open_to_read(folder)
  table.manifest
}

// No command makes this mistake. It stands for a bug in the copying.
test "there's no switch to files that have lost one row and doubled another of its leaf" {
  folder = io.Folder.open_or_create("t")
  var table = planned_table(folder)
  if each(false, true) { table.manifest.fingerprint = none }
  before = saved()
  if edit table.manifest.rewrite is some(pending) {
    pending.target.add(table.guard, before.schema, [["1"], ["1"], ["3"], ["4"]])
    pending.copied = before.current.extents
  }

  sources = check_files(table)
  expect step(edit table, sources, 1) fails audit.WrongRows { folder: "layout-1" }
  expect saved() == before
}

test "a table with no fingerprint gets one from its rewrite" {
  folder = io.Folder.open_or_create("t")
  var table = planned_table(folder)
  loaded = table.manifest.fingerprint.take()
  sources = check_files(table)
  expect step(edit table, sources, 4) == :copied(4) and step(edit table, sources, 4) == :finished
  expect loaded is not none and saved().fingerprint == loaded
}

test "a rewritten table's sample is drawn evenly from all of its files and blocks" {
  folder = io.Folder.open_or_create("t")
  var table = planned_table(folder, 16, ["id <= 1", "id <= 5"])
  sources = check_files(table)
  while step(edit table, sources, 16) is :copied(_) {}
  table.add([["17"], ["18"], ["19"], ["20"]])
  expect table.manifest.current.extents.map(extent => extent.rows).sorted() == [1, 4, 15]

  log = [parser.parse("id > 0", table.manifest.schema)]
  var times_drawn = Map<Row, Int>()
  for seed in 0..1000 {
    drawn = sample(table, log, 5, u64(seed))
    expect drawn.size == 5 and Set.of(drawn).size == 5
    for row in drawn { times_drawn.increment(row) }
  }

  // Each is expected 250 times, and this allows three standard deviations.
  expect times_drawn.size == 20 and times_drawn.all((_, times) => 209 <= times <= 291)

  // A sample that has room for the whole table has each row once.
  whole = sample(table, log, each(20, 21), seed: 1)
  expect whole.size == 20 and Set.of(whole).size == 20
}

// The file has a block for each id, and `odd_one` has another id of the same size in its place.
fn table_of_blocks(dir: Path, folder: io.Folder, odd_one: Int?) -> Table {
  io.save("in.csv", "id\n")
  _ = ingest.load(dir, "in.csv", [])
  var table = store.open_to_write(folder)
  for id in 0..4 { table.add([["{if id == odd_one { 9 } else { id }}"]]) }
  log = [parser.parse("id < 2", table.manifest.schema)]
  begin(edit table, planner.plan(sample(table, log, 4, seed: 1), log, min_size: 1))
  table
}

test "whenever a file is replaced, and wherever the other differs, none of its rows is read" {
  (blocks_read, odd_one) = (each(1..4), each(0..4))
  (fork, folder) = (io.Folder.open_or_create("fork"), io.Folder.open_or_create("t"))
  _ = table_of_blocks("fork", fork, odd_one)
  table = table_of_blocks("t", folder, none)
  wrong = io.read("fork/layout-0/leaf-0")

  var seen = 0
  table.file(0).each_block(rows => {
    expect rows == [["{seen}"]]
    seen += 1
    if seen == blocks_read { io.save("t/layout-0/leaf-0", wrong) }
  }) catch _ {}

  expect seen == if odd_one >= blocks_read { odd_one } else { 4 }
}

test "whenever a file is replaced, a rewrite stops at the wrong block, and can go on later" {
  odd_one = each(0..4)
  (fork, folder) = (io.Folder.open_or_create("fork"), io.Folder.open_or_create("t"))
  _ = table_of_blocks("fork", fork, odd_one)
  var table = table_of_blocks("t", folder, none)
  right = io.read("t/layout-0/leaf-0")

  sources = check_files(table)
  blocks_read = each(0..=odd_one)
  for _ in 0..blocks_read { _ = step(edit table, sources, 1) }
  io.copy_file("fork/layout-0/leaf-0", "t/layout-0/leaf-0")
  for _ in blocks_read..odd_one { _ = step(edit table, sources, 1) }
  expect step(edit table, sources, 1) fails Damaged { label: "layout-0/leaf-0" }

  io.save("t/layout-0/leaf-0", right)
  table.manifest = saved()
  expect step(edit table, sources, 4) == :copied(4) and step(edit table, sources, 4) == :finished
}
