import system { FakeDisk }
import ./planner
import ./small { all_rows, columns, query }

test "a stray or a missing row is found" with Fs, Disk, FileInfo, FileControl = FakeDisk.new() {
  var split = Layout.new(1, planner.plan(all_rows(), [query("a < 2")], 1))
  split.add("t", columns, [["1"], ["3"], [""]])
  _ = verify("t", columns, split, expected: none)

  if each(true, false) {
    split.extents[1] = split.file("t", 1).add([[""]])
  } else {
    split.extents[1].rows += 1
  }

  expect verify("t", columns, split, expected: none) fails Damaged { label: "layout-1/leaf-1" }
}
