import io
import system { FakeDisk }
import ./planner
import ./small { all_rows, columns, query }
import ./write_guard { WriteGuard }

test "a stray or a missing row is found" with Fs, Disk, FileInfo, FileControl = FakeDisk.new() {
  dir = io.Folder.open_or_create("t")
  guard = WriteGuard.for_load(dir, "layout-1")
  var split = Layout.new(1, planner.plan(all_rows(), [query("a < 2")], 1))
  split.add(guard, columns, [["1"], ["3"], [""]])
  _ = verify(dir, columns, split, expected: none)

  if each(true, false) {
    split.extents[1] = split.file(dir, 1).add(guard, [[""]])
  } else {
    split.extents[1].rows += 1
  }

  expect verify(dir, columns, split, expected: none) fails Damaged { label: "layout-1/leaf-1" }
}
