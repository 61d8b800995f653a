import system { FakeDisk }
import ./planner { Plan }
import ./small { columns, query }
import ./tree { Split, Tree }

with Fs, Disk, FileInfo, FileControl = FakeDisk.new()

test "the deepest query that parses can be saved as a cut, and read back" {
  var deepest = "a = 1 or a = 2 and a not in (3, 4)"
  for _ in 0..99 { deepest = "a = 5 or b > 0 and ({deepest})" }
  expect query("({deepest})") fails _

  var deep = Tree.new()
  deep.add(Split { leaf: 0, cut: query(deepest) })
  current = Layout.new(0, Plan { tree: deep, sampled: [1, 1] })
  create("t", Manifest { schema: columns, current }).commit()
  expect read_manifest("t").current == current
}

test "any changed byte or lost tail of the manifest is noticed" {
  current = Layout.new(0, Plan { tree: Tree.new(), sampled: [1] })
  create("t", Manifest { schema: columns, current, fingerprint: 0 }).commit()
  var contents = io.read("t/manifest")
  at = each(0..contents.size)
  if each(true, false) { contents[at] ^= 1 } else { contents.truncate(at) }
  io.save("t/manifest", contents)
  expect read_manifest("t") fails Damaged { label: "manifest" }
}
