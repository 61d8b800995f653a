import system { FakeDisk }

with Fs, Disk, FileInfo, FileControl = FakeDisk.new()

fn numbered(from: Int, count: Size) -> List<Cells> {
  List.filled_by(count, at => ["{from + at}", ""])
}

fn LeafFile.add_guarded(self, rows: [Cells]) -> Extent {
  @add(WriteGuard.for_load(@dir, "layout-0"), rows)
}

fn file_of(folder: io.Folder, rows: [Cells]) -> LeafFile {
  from folder

  empty = LeafFile { dir: folder, label: "leaf", extent: Extent {} }
  LeafFile { ..empty, extent: empty.add_guarded(rows) }
}

fn LeafFile.rows(self) -> List<Cells> {
  var rows = List<Cells>()
  @each_block(block => rows.extend(block))
  rows
}

test "rows read back in order, across blocks and additions" {
  folder = io.Folder.open_to_edit(".")
  count = each(0, 1, 1000, 2001)
  var file = file_of(folder, numbered(0, count))
  file.extent = file.add_guarded(numbered(count, 2))
  expect file.rows() == numbered(0, count + 2)
}

test "rows that weren't committed are ignored, and then replaced" {
  folder = io.Folder.open_to_edit(".")
  var file = file_of(folder, numbered(0, 2))
  _ = file.add_guarded(numbered(50, 9))
  expect file.rows() == numbered(0, 2)
  file.extent = file.add_guarded(numbered(2, 1))
  expect file.rows() == numbered(0, 3) and io.read("leaf").size == file.extent.bytes
}

test "any changed byte or lost tail is noticed" {
  folder = io.Folder.open_to_edit(".")
  file = file_of(folder, numbered(0, 3))
  var contents = io.read("leaf")
  at = each(0..contents.size)
  if each(true, false) { contents[at] ^= 0x81 } else { contents.truncate(at) }
  io.save("leaf", contents)
  expect file.rows() fails Damaged { .. }
}

test "another leaf's file is noticed" {
  folder = io.Folder.open_to_edit(".")
  file = file_of(folder, numbered(0, 3))
  io.rename("leaf", "other")
  expect LeafFile { ..file, label: "other" }.rows() fails Damaged { .. }
}

// Writes three blocks over whatever was there. The file's size doesn't depend on `odd_one`.
fn three_blocks(folder: io.Folder, odd_one: Int?) -> LeafFile {
  var file = file_of(folder, [])
  for block in 0..3 {
    file.extent = file.add_guarded(numbered(if block == odd_one { 7 } else { 1 }, 2))
  }

  file
}

test "a file with one block of another table's gives no rows at all" {
  folder = io.Folder.open_to_edit(".")
  file = three_blocks(folder, none)
  expect three_blocks(folder, each(0..3)).extent.bytes == file.extent.bytes
  expect file.each_block(_ => panic("rows were handed on")) fails Damaged { .. }
}

test "a file that's replaced while it's being read is noticed at the first wrong block" {
  folder = io.Folder.open_to_edit(".")
  (file, odd_one) = (three_blocks(folder, none), each(1, 2))
  checked = file.check_seal()
  var done = Extent {}
  _ = file.next_block(edit done, checked)
  _ = three_blocks(folder, odd_one)
  for _ in 1..odd_one { _ = file.next_block(edit done, checked) }
  expect file.next_block(edit done, checked) fails Damaged { .. }
}

test "a file that's replaced while it's being read gives none of the other's rows" {
  folder = io.Folder.open_to_edit(".")
  file = three_blocks(folder, none)
  var given = List<Cells>()
  expect file.each_block(block => {
    given.extend(block)
    _ = three_blocks(folder, odd_one: 1)
  }) fails Damaged { .. }

  expect given == numbered(1, 2)
}

test "a damaged block gives no rows, whether or not its file has a seal" {
  folder = io.Folder.open_to_edit(".")
  var file = three_blocks(folder, odd_one: 1)
  if each(true, false) { file.extent.seal = none }
  (rows, sound) = (file.rows(), io.read("leaf"))
  size = sound.size / 3
  (first, second, third) = (sound[..size], sound[size..2 * size], sound[2 * size..])
  var flipped = copy second
  flipped[each(0..size)] ^= 0x10

  for damaged in [
    concat([first, flipped, third]),
    concat([first, first, third]),
    concat([first, third, second]),
  ] {
    io.save("leaf", damaged)
    var given = List<Cells>()
    expect file.each_block(block => given.extend(block)) fails Damaged { .. }
    expect given.is_empty() or given == rows[..2]
  }
}

test "a file with no seal fails its check if it's cut short" {
  folder = io.Folder.open_to_edit(".")
  var file = file_of(folder, numbered(0, 3))
  file.extent.seal = none
  _ = file.check_seal()
  io.save("leaf", "")
  expect file.check_seal() fails Damaged { .. }
}

test "nothing is added to a file that has lost its tail" {
  folder = io.Folder.open_to_edit(".")
  file = file_of(folder, numbered(0, 3))
  io.save("leaf", "")
  expect file.add_guarded(numbered(3, 1)) fails Damaged { .. }
}
