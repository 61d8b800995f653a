import system { FakeDisk }
import ./planner { Plan }
import ./small { columns, query }
import ./tree { Split, Tree }

with Fs, Disk, FileInfo, FileControl = FakeDisk.new()

test "the deepest query that parses can be saved as a cut, and read back" {
  var deepest = "a = 1 or a = 2 and a not in (3, 4)"
  for _ in 0..99 { deepest = "a = 5 or b > 0 and ({deepest})" }
  expect query("({deepest})") fails _

  var deep = Tree.new()
  deep.add(Split { leaf: 0, cut: query(deepest) })
  current = Layout.new(0, Plan { tree: deep, sampled: [1, 1] })
  create("t", Manifest { schema: columns, current }).commit()
  expect read_manifest("t").current == current
}

test "any changed byte or lost tail of the manifest is noticed" {
  current = Layout.new(0, Plan { tree: Tree.new(), sampled: [1] })
  create("t", Manifest { schema: columns, current, fingerprint: 0 }).commit()
  var contents = io.read("t/manifest")
  at = each(0..contents.size)
  if each(true, false) { contents[at] ^= 1 } else { contents.truncate(at) }
  io.save("t/manifest", contents)
  expect read_manifest("t") fails Damaged { label: "manifest" }
}

// A table whose one leaf had the rows 1 and 2, and now has just 2, in a second version of its file.
fn renewed_table() -> Table {
  current = Layout.new(0, Plan { tree: Tree.new(), sampled: [1] })
  create("t", Manifest { schema: columns, current }).commit()
  var table = open_to_write("t")
  table.add([["1"], ["2"]])
  table.manifest.current.renew("t", 0)
  table.add([["2"]])
  table.commit()
  table
}

test "the clean-up removes every version of a file but the saved one, and nothing else" {
  var table = renewed_table()
  table.manifest.current.renew("t", 0)
  table.add([["3"]])
  io.save("t/layout-0/leaf-0.bak", "someone's backup")
  expect io.list_names("t/layout-0") == ["leaf-0", "leaf-0.bak", "leaf-0.v1", "leaf-0.v2"]
  table.sweep()
  expect io.list_names("t/layout-0") == ["leaf-0.bak", "leaf-0.v1"]
}

test "an old version stays for as long as the new one is wrong" {
  table = renewed_table()
  io.copy_file("t/layout-0/leaf-0", "t/layout-0/leaf-0.v1")
  expect table.sweep() fails Damaged { label: "layout-0/leaf-0.v1" }
  expect io.exists("t/layout-0/leaf-0")
}

test "the clean-up waits once for a reader, however much there is to remove" {
  var table = renewed_table()
  table.manifest.current.renew("t", 0)
  table.commit()
  io.make_folders("t/layout-7")

  (reader, start) = (open_to_read("t"), Clock.monotonic())
  table.sweep()
  expect 10s <= Clock.monotonic() - start < 11s
  expect io.list_names("t/layout-0") == ["leaf-0", "leaf-0.v1"] and io.exists("t/layout-7")

  _ = take reader
  table.sweep()
  expect io.list_names("t/layout-0").is_empty() and not io.exists("t/layout-7")
}

// The backup's manifest is the same, so only the file shows that it was restored.
test "rows that a restore has taken out of a file aren't committed" {
  var table = renewed_table()
  (manifest, backup) = (io.read("t/manifest"), io.read("t/layout-0/leaf-0.v1"))
  table.add([["3"]])
  if each(true, false) {
    io.save("t/layout-0/leaf-0.v1", backup)
  } else {
    io.remove("t/layout-0/leaf-0.v1")
  }

  expect table.commit() fails _
  expect io.read("t/manifest") == manifest
}
