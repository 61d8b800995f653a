import io
import system { FakeDisk }
import ./ingest
import ./parser

with Fs, Disk, FileInfo, FileControl = FakeDisk.new()

// The ids 1 to 4, with a plan that puts 1 and 2 in a leaf of their own.
fn planned_table() -> Table {
  io.save("in.csv", "id\n1\n2\n3\n4\n")
  _ = ingest.load("t", "in.csv", [])
  var table = store.open_to_write("t")
  log = [parser.parse("id < 3", table.manifest.schema)]
  begin(edit table, planner.plan(sample(table, log, 4, seed: 1), log, min_size: 1))
  table
}

fn saved() -> Manifest {
  table = store.open_to_read("t")
  table.manifest
}

// No command makes this mistake. It stands for a bug in the copying.
test "there's no switch to files that have lost one row and doubled another of its leaf" {
  var table = planned_table()
  if each(false, true) { table.manifest.fingerprint = none }
  before = saved()
  if edit table.manifest.rewrite is some(pending) {
    pending.target.add("t", before.schema, [["1"], ["1"], ["3"], ["4"]])
    pending.copied = before.current.extents
  }

  expect step(edit table, 1) fails audit.WrongRows { folder: "layout-1" }
  expect saved() == before
}

test "a table with no fingerprint gets one from its rewrite" {
  var table = planned_table()
  loaded = table.manifest.fingerprint.take()
  expect step(edit table, 4) == :copied(4) and step(edit table, 4) == :finished
  expect loaded is not none and saved().fingerprint == loaded
}
