import io
import system { FakeDisk }
import ./ingest
import ./leaf_file { Damaged }
import ./parser
import ./planned { planned_table }
import ./sampling

with Fs, Disk, FileInfo, FileControl = FakeDisk.new()

fn saved() -> Manifest {
  folder = io.Folder.open_to_read("t")
  table = store.open_to_read(folder)
  table.manifest
}

// No command makes this mistake. It stands for a bug in the copying.
test "there's no switch to files that have lost one row and doubled another of its leaf" {
  folder = io.Folder.open_or_create("t")
  var table = planned_table(folder)
  if each(false, true) { table.manifest.fingerprint = none }
  before = saved()
  if edit table.manifest.rewrite is some(pending) {
    pending.target.add(table.guard, before.schema, [["1"], ["1"], ["3"], ["4"]])
    pending.copied = before.current.extents
  }

  sources = check_files(table)
  expect step(edit table, sources, 1) fails audit.WrongRows { folder: "layout-1" }
  expect saved() == before
}

test "a table with no fingerprint gets one from its rewrite" {
  folder = io.Folder.open_or_create("t")
  var table = planned_table(folder)
  loaded = table.manifest.fingerprint.take()
  sources = check_files(table)
  expect step(edit table, sources, 4) == :copied(4) and step(edit table, sources, 4) == :finished
  expect loaded is not none and saved().fingerprint == loaded
}

// The file has a block for each id, and `odd_one` has another id of the same size in its place.
fn table_of_blocks(dir: Path, folder: io.Folder, odd_one: Int?) -> Table {
  io.save("in.csv", "id\n")
  _ = ingest.load(dir, "in.csv", [])
  var table = store.open_to_write(folder)
  for id in 0..4 { table.add([["{if id == odd_one { 9 } else { id }}"]]) }
  log = [parser.parse("id < 2", table.manifest.schema)]
  sample = sampling.draw(table, log, 4, seed: 1)
  begin(edit table, planner.plan(sample, log, min_size: 1))
  table
}

test "whenever a file is replaced, and wherever the other differs, none of its rows is read" {
  (blocks_read, odd_one) = (each(1..4), each(0..4))
  (fork, folder) = (io.Folder.open_or_create("fork"), io.Folder.open_or_create("t"))
  _ = table_of_blocks("fork", fork, odd_one)
  table = table_of_blocks("t", folder, none)
  wrong = io.read("fork/layout-0/leaf-0")

  var seen = 0
  table.file(0).each_block(rows => {
    expect rows == [["{seen}"]]
    seen += 1
    if seen == blocks_read { io.save("t/layout-0/leaf-0", wrong) }
  }) catch _ {}

  expect seen == if odd_one >= blocks_read { odd_one } else { 4 }
}

test "whenever a file is replaced, a rewrite stops at the wrong block, and can go on later" {
  odd_one = each(0..4)
  (fork, folder) = (io.Folder.open_or_create("fork"), io.Folder.open_or_create("t"))
  _ = table_of_blocks("fork", fork, odd_one)
  var table = table_of_blocks("t", folder, none)
  right = io.read("t/layout-0/leaf-0")

  sources = check_files(table)
  blocks_read = each(0..=odd_one)
  for _ in 0..blocks_read { _ = step(edit table, sources, 1) }
  io.copy_file("fork/layout-0/leaf-0", "t/layout-0/leaf-0")
  for _ in blocks_read..odd_one { _ = step(edit table, sources, 1) }
  expect step(edit table, sources, 1) fails Damaged { label: "layout-0/leaf-0" }

  io.save("t/layout-0/leaf-0", right)
  table.manifest = saved()
  expect step(edit table, sources, 4) == :copied(4) and step(edit table, sources, 4) == :finished
}
