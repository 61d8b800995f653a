import system { FakeDisk }
import ./planner { Plan }
import ./small { columns, query }
import ./tree { Split, Tree }

with Fs, Disk, FileInfo, FileControl = FakeDisk.new()

test "the deepest query that parses can be saved as a cut, and read back" {
  var deepest = "a = 1 or a = 2 and a not in (3, 4)"
  for _ in 0..99 { deepest = "a = 5 or b > 0 and ({deepest})" }
  expect query("({deepest})") fails _

  var deep = Tree.new()
  deep.add(Split { leaf: 0, cut: query(deepest) })
  current = Layout.new(0, Plan { tree: deep, sampled: [1, 1] })
  create("t", Manifest { schema: columns, current }).commit()
  expect read_manifest("t").current == current
}
