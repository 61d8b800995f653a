// A hash of some rows that doesn't depend on their order, or on the files that they're in. It's the
// sum of each row's hash, so unlike an XOR it changes if a row is there two more times.
import xxh
import ./schema { Cells }

pub type Fingerprint = u64

pub fn with_rows(earlier: Fingerprint, rows: [Cells]) -> Fingerprint {
  var sum = earlier, line = List<u8>()
  for cells in rows {
    line.clear()
    for cell in cells {
      line.extend(cell)
      line.push(0xff)  // No text has this byte.
    }

    sum = sum +% xxh.xxh64(line)
  }

  sum
}

// What's left of some rows' fingerprint, when those that have the fingerprint `part` are gone.
pub fn without(whole: Fingerprint, part: Fingerprint) -> Fingerprint { whole -% part }

test "rows that are taken out leave no trace" (staying: List<Cells>, leaving: List<Cells>) {
  expect without(with_rows(0, leaving + staying), with_rows(0, leaving)) == with_rows(0, staying)
}

test "it changes unless the rows are the same, in any order" (
  one: List<Cells>,
  other: List<Cells>,
) {
  expect with_rows(with_rows(0, one), other) == with_rows(0, (one + other).sorted())
  expect (with_rows(0, one) == with_rows(0, other)) == (one.sorted() == other.sorted())
}

test "small changes that keep the count of rows" {
  changed: List<Cells> = each(
    [["1", "ab"], ["1", "ab"]],
    [["1a", "b"], ["2", "c"]],
    [["ab", "1"], ["2", "c"]],
    [["1", "c"], ["2", "ab"]],
  )

  expect with_rows(0, changed) != with_rows(0, [["1", "ab"], ["2", "c"]])
  expect with_rows(0, [["1"], ["1"]]) != with_rows(0, [["2"], ["2"]])
}
