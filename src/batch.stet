// How many rows are held in memory before they're written. There are two limits.
//
// - A rewrite's step goes by cells, since it's a number of rows that's settled before any is read,
//   and `--step-rows` can stand in for it. A load and an append hold as many. Long cells make such
//   a batch large.
// - A delete and an update go by bytes, so that their memory is bounded however long the cells are.
//
// Each batch ends a block, so a change to either limit changes the bytes of a table's files.
import ./schema { Cells }

const batch_cells = 1_000_000
const batch_bytes = 16_000_000
const bytes_per_cell = 40  // This is about what a cell takes in memory, apart from its text.

// How many rows of this width a load, an append or a rewrite holds at once.
pub fn rows_per_batch(column_count: Size) -> Int { Int(batch_cells).ceil_div(column_count) }

// The rows that a delete or an update is waiting to write.
pub type Batch { pub readonly rows: List<Cells>, bytes: Int }

pub fn Batch.new() -> Batch { Batch { rows: [], bytes: 0 } }

pub fn Batch.add(edit self, take rows: List<Cells>) {
  @bytes += rows.sum(cells => cells.sum(cell => bytes_per_cell + cell.size))
  @rows.append(rows)
}

pub fn Batch.is_full(self) -> Bool { @bytes >= batch_bytes }

pub fn Batch.drain(edit self) -> List<Cells> {
  @bytes = 0
  replace(edit @rows, [])
}

// The rows of all the batches that have been drained so far.
pub spec fn rows_batched() -> [Cells] { Batch.drain.calls.flat_map(call => call.result else []) }
