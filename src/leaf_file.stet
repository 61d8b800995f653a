// A leaf's file, which is a run of blocks of rows. Blocks are only ever added at its end.
import bytes { Bytes }
import io
import ./frame
import ./schema { Cells }

const rows_per_block = 1000

// So much of a file, from its start.
pub data Extent { rows: Size = 0, bytes: Size = 0 }

// Only `extent` counts. Anything after it was left by a command that never committed.
pub data LeafFile { path: Path, label: Text, extent: Extent }

data Block { rows: List<Cells> }

Block is Bytes { is_saved = true }

pub data Damaged { label: Text }

pub Damaged is Shown {
  fn text(self) -> LogLine { "the table's file {@label} is damaged" }
}

// Adds the rows durably, and returns the extent that takes them in.
pub fn LeafFile.add(self, rows: [Cells]) -> Extent {
  claim if succeeds {
    io.File.sync returned _ and result.rows == @extent.rows + rows.size
  }

  file = io.open_to_write(@path, create: @extent.bytes == 0)
  size = file.size()
  if size < @extent.bytes { fail Damaged { label: @label } }
  if size > @extent.bytes { file.resize(@extent.bytes) }

  var blocks = List<u8>()
  for chunk in rows.chunks(rows_per_block) {
    payload = bytes.encode(Block { rows: chunk })
    blocks.append(frame.wrap(payload, @place(@extent.bytes + blocks.size)))
  }

  file.write_at(@extent.bytes, blocks)
  file.sync()
  Extent { rows: @extent.rows + rows.size, bytes: @extent.bytes + blocks.size }
}

// Returns the rows of the block that follows `done` and moves `done` past it, or none at the end.
pub fn LeafFile.next_block(self, edit done: Extent) -> List<Cells>? {
  if done == @extent { return none }
  framed = @read_frame(done.bytes) else fail Damaged { label: @label }
  payload = frame.unwrap(framed, @place(done.bytes)) else fail Damaged { label: @label }
  block = bytes.try_decode<Block>(payload) else fail Damaged { label: @label }
  done = Extent { rows: done.rows + block.rows.size, bytes: done.bytes + framed.size }
  block.rows
}

pub fn LeafFile.each_block<E>(self, visit: fn([Cells]) fails E) {
  var done = Extent {}
  while @next_block(edit done) is some(rows) { visit(rows) }
}

fn LeafFile.read_frame(self, offset: Size) -> List<u8>? {
  file = io.open(@path)
  size = try frame.size_of(try file.read_exact(offset, frame.header_size))
  if size > @extent.bytes - offset { return none }
  file.read_exact(offset, size)
}

fn LeafFile.place(self, offset: Int) -> Text { "{@label} {offset}" }
