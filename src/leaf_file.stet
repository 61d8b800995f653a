// A leaf's file, which is a run of blocks of rows. Blocks are only ever added at its end.
import bytes { Bytes }
import file_details
import io
import xxh
import ./frame
import ./schema { Cells }
import ./write_guard { WriteGuard }

const rows_per_block = 1000

// So much of a file, from its start. A block's checksum only shows that it's sound, so the seal
// says which blocks these are: it's a hash of their headers, in order. It's none if there are no
// blocks, or if the file was begun before there were seals.
pub data Extent { rows: Size = 0, bytes: Size = 0, seal: u64? = none }

fn Extent.plus_block(self, rows: Size, framed: [u8]) -> Extent {
  seal = if @bytes == 0 or @seal is not none { sealed(@seal, framed) } else { none }
  Extent { rows: @rows + rows, bytes: @bytes + framed.size, seal }
}

fn sealed(earlier: u64?, header: [u8]) -> u64 {
  xxh.xxh64(header[..frame.header_size], seed: earlier else 0)
}

// The seal up to each block of the files that have been checked. A file may be replaced after its
// check, so every block is held to these as it's read.
pub type Seals = Set<u64>

// Only `extent` counts. Anything after it was left by a command that never committed. `label` is
// the file's path inside the table's folder.
pub data LeafFile { dir: read io.Folder, label: Text, extent: Extent }

data Block { rows: List<Cells> }

Block is Bytes { is_saved = true }

pub data Damaged { label: Text }

pub Damaged is Shown {
  fn text(self) -> LogLine { "the table's file {@label} is damaged" }
}

// Adds the rows durably, and returns the extent that takes them in.
pub fn LeafFile.add(self, guard: WriteGuard, rows: [Cells]) -> Extent {
  claim if succeeds {
    io.File.sync returned _ and result.rows == @extent.rows + rows.size
  }

  // Committed bytes are never written over or cut off.
  claim never uses files except [
    files.read,
    io.Folder.open_to_write,
    io.Folder.save_with,
    io.File.lock,
    io.File.resize,
    io.File.write_at,
    io.File.sync,
  ]
  claim before io.File.resize(_, kept) { kept == @extent.bytes }
  claim before io.File.write_at(file, at, _) {
    file.name == @dir.name_of(@label) and at == @extent.bytes
  }

  // No file is cut or replaced until it's known to be the right one.
  claim before io.File.resize(_, _) { LeafFile.check_seal(self) returned _ }
  claim before io.Folder.save_with(folder, path) {
    identical(folder, @dir) and path == @label and LeafFile.check_seal(self) returned _
  }

  // Nothing is cut off a file that has another name, where it may be another table's rows.
  claim before io.File.resize(cut, _) {
    last file_details.metadata_of<io.File>(seen) returned details
      and seen.name == cut.name
      and details.links == 1
  }

  // All that the new extent takes in was written, and then synced.
  claim if succeeds {
    any io.File.write_at(_, _, written) returned _ { result.bytes == @extent.bytes + written.size }
  }

  claim if succeeds {
    after io.File.write_at(written, _, _) returned _ {
      any io.File.sync(synced) returned _ { synced.name == written.name }
    }
  }

  var blocks = List<u8>(), grown = @extent
  for chunk in rows.chunks(rows_per_block) {
    invariant grown.rows + _rest.remaining().sum(left => left.size) == @extent.rows + rows.size
    invariant grown.bytes == @extent.bytes + blocks.size

    framed = frame.wrap(bytes.encode(Block { rows: chunk }), @place(grown.bytes))
    grown = grown.plus_block(chunk.size, framed)
    blocks.append(framed)
  }

  file = @open_trimmed(guard)
  file.write_at(@extent.bytes, blocks)
  file.sync()
  grown
}

// Whether there's anything after the extent, which `add` would cut off.
pub fn LeafFile.has_tail(self) -> Bool { (@dir.stat(@label)?.size else 0) > @extent.bytes }

// Returns the file, locked and with nothing after the extent.
//
// A hard link may have put it in a copy of this table too. Adding to its end harms neither, but
// what follows the extent may be the other's rows. So this table then leaves the file to the other,
// and takes a copy of its own part.
fn LeafFile.open_trimmed(self, guard: WriteGuard) -> io.File {
  claim if succeeds { result.name == @dir.name_of(@label) }

  loop {
    guard.check_unchanged()
    file = @dir.open_to_write(@label, create: @extent.bytes == 0)
    file.lock()  // The two tables needn't have the same lock file.
    size = file.size()
    if size < @extent.bytes { fail Damaged { label: @label } }
    if size == @extent.bytes { return file }

    _ = @check_seal()
    guard.check_unchanged()  // That took a while, and so may the lock have.
    if file_details.metadata_of(file).links == 1 {
      file.resize(@extent.bytes)
      return file
    }

    @dir.save_with(@label, fill: add => file.read_with(max_bytes: @extent.bytes, f: add))
  }
}

// Fails unless these are the blocks that were committed, and not those of another table, or of a
// copy of this one that has gone its own way. It reads only their headers and the file's size. With
// no seal to go by, they only have to be there.
pub fn LeafFile.check_seal(self) -> Seals {
  // A file that's cut short never passes, wherever it was cut.
  claim never uses files except [files.read]
  claim every contents: List<u8> {
    if succeeds and io.holds(@dir.name_of(@label), contents) { contents.size >= @extent.bytes }
  }

  if @extent.bytes == 0 { return Set() }
  file = @dir.open(@label)
  if file.size() < @extent.bytes { fail Damaged { label: @label } }
  var offset = 0, seal: u64? = none, seals: Seals = Set()
  while offset < @extent.bytes {
    header = file.read_exact(offset, frame.header_size) else fail Damaged { label: @label }
    offset += @frame_size(offset, header) else fail Damaged { label: @label }
    next = sealed(seal, header)
    seals.add(next)
    seal = next
  }

  if @extent.seal is not none and seal != @extent.seal { fail Damaged { label: @label } }
  seals
}

// Returns the rows of the block that follows `done` and moves `done` past it, or none at the end.
pub fn LeafFile.next_block(self, edit done: Extent, checked: Seals) -> List<Cells>? {
  claim if succeeds and result is none { done == @extent and done == old done }
  claim if succeeds and result is some(rows) { done.rows == old done.rows + rows.size }

  // Rows only come from a block that was there when the file was checked.
  claim if succeeds and result is not none and done.seal is some(seal) { checked.has(seal) }

  if done == @extent { return none }
  framed = @read_frame(done.bytes) else fail Damaged { label: @label }
  payload = frame.unwrap(framed, @place(done.bytes)) else fail Damaged { label: @label }
  block = bytes.try_decode<Block>(payload) else fail Damaged { label: @label }
  done = done.plus_block(block.rows.size, framed)
  if @extent.seal is none { done.seal = none }
  if done.seal is some(seal) and not checked.has(seal) { fail Damaged { label: @label } }
  if done.bytes == @extent.bytes and done != @extent { fail Damaged { label: @label } }
  block.rows
}

// The rows of all the blocks that have been read so far.
pub spec fn rows_read() -> [Cells] {
  LeafFile.next_block.calls.flat_map(call => if call.result is some(some(block)) {
    block
  } else {
    []
  })
}

// A file that has passed its check, and how much of it has been read.
pub type Blocks { file: LeafFile, checked: Seals, pub readonly done: Extent }

// Loop over this in place of calling `each_block` if an invariant has to name `rows_read`, since
// one in a closure can't see its function's calls.
pub fn LeafFile.blocks(take self) -> Blocks {
  Blocks { checked: @check_seal(), file: self, done: Extent {} }
}

// Returns the next block's rows, or none at the end.
pub fn Blocks.next(edit self) -> List<Cells>? { @file.next_block(edit @done, @checked) }

pub fn LeafFile.each_block<E>(self, visit: fn([Cells]) fails E) {
  // No row is handed on until the file is known to be the right one.
  claim before LeafFile.next_block(_, _, _) { LeafFile.check_seal(self) returned _ } except [visit]

  var blocks = @blocks()
  while blocks.next() is some(rows) { visit(rows) }
}

fn LeafFile.read_frame(self, offset: Size) -> List<u8>? {
  file = @dir.open(@label)
  header = try file.read_exact(offset, frame.header_size)
  file.read_exact(offset, try @frame_size(offset, header))
}

// Returns none unless the frame ends within the extent.
fn LeafFile.frame_size(self, offset: Size, header: [u8]) -> Int? {
  size = try frame.size_of(header)
  if size <= @extent.bytes - offset { size } else { none }
}

fn LeafFile.place(self, offset: Int) -> Text { "{@label} {offset}" }
