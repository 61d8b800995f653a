import system { FakeDisk }
import ./planner { Plan }
import ./small { columns, query }
import ./table_folder { Replaced }
import ./tree { Cut, Tree }

with Fs, Disk, FileInfo, FileControl = FakeDisk.new()

fn commit_new(folder: io.Folder, manifest: Manifest) {
  var table = create(folder, manifest)
  table.commit()
}

test "the deepest query that parses can be saved as a cut, and read back" {
  var deepest = "a = 1 or a = 2 and a not in (3, 4)"
  for _ in 0..99 { deepest = "a = 5 or b > 0 and ({deepest})" }
  expect query("({deepest})") fails _

  var deep = Tree.new()
  deep.add(0, Cut.new(query(deepest)))
  current = Layout.new(0, Plan { tree: deep, sampled: [1, 1] })
  folder = io.Folder.open_or_create("t")
  commit_new(folder, Manifest { schema: columns, current })
  expect read_manifest(folder).current == current
}

test "any changed byte or lost tail of the manifest is noticed" {
  current = Layout.new(0, Plan { tree: Tree.new(), sampled: [1] })
  folder = io.Folder.open_or_create("t")
  commit_new(folder, Manifest { schema: columns, current, fingerprint: 0 })
  var contents = io.read("t/manifest")
  at = each(0..contents.size)
  if each(true, false) { contents[at] ^= 1 } else { contents.truncate(at) }
  io.save("t/manifest", contents)
  expect read_manifest(folder) fails Damaged { label: "manifest" }
}

// A table whose one leaf had the rows 1 and 2, and now has just 2, in a second version of its file.
fn renewed_table(folder: io.Folder) -> Table {
  current = Layout.new(0, Plan { tree: Tree.new(), sampled: [1] })
  commit_new(folder, Manifest { schema: columns, current })
  var table = open_to_write(folder)
  table.add([["1"], ["2"]])
  table.manifest.current.renew(table.guard, 0)
  table.add([["2"]])
  table.commit()
  table
}

test "the clean-up removes every version of a file but the saved one, and nothing else" {
  folder = io.Folder.open_or_create("t")
  var table = renewed_table(folder)
  table.manifest.current.renew(table.guard, 0)
  table.add([["3"]])
  io.save("t/layout-0/leaf-0.bak", "someone's backup")
  expect io.list_names("t/layout-0") == ["leaf-0", "leaf-0.bak", "leaf-0.v1", "leaf-0.v2"]
  table.sweep()
  expect io.list_names("t/layout-0") == ["leaf-0.bak", "leaf-0.v1"]
}

test "an old version stays for as long as the new one is wrong" {
  folder = io.Folder.open_or_create("t")
  table = renewed_table(folder)
  io.copy_file("t/layout-0/leaf-0", "t/layout-0/leaf-0.v1")
  expect table.sweep() fails Damaged { label: "layout-0/leaf-0.v1" }
  expect io.exists("t/layout-0/leaf-0")
}

test "the clean-up waits once for a reader, however much there is to remove" {
  folder = io.Folder.open_or_create("t")
  var table = renewed_table(folder)
  table.manifest.current.renew(table.guard, 0)
  table.commit()
  io.make_folders("t/layout-7")

  (reader, start) = (open_to_read(folder), Clock.monotonic())
  table.sweep()
  expect 10s <= Clock.monotonic() - start < 11s
  expect io.list_names("t/layout-0") == ["leaf-0", "leaf-0.v1"] and io.exists("t/layout-7")

  _ = take reader
  table.sweep()
  expect io.list_names("t/layout-0").is_empty() and not io.exists("t/layout-7")
}

// The backup's manifest is the same, so only the file shows that it was restored.
test "rows that a restore has taken out of a file aren't committed" {
  folder = io.Folder.open_or_create("t")
  var table = renewed_table(folder)
  (manifest, backup) = (io.read("t/manifest"), io.read("t/layout-0/leaf-0.v1"))
  table.add([["3"]])
  if each(true, false) {
    io.save("t/layout-0/leaf-0.v1", backup)
  } else {
    io.remove("t/layout-0/leaf-0.v1")
  }

  expect table.commit() fails Replaced {}
  expect io.read("t/manifest") == manifest
}
