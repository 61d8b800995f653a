import ./reference { matches_slowly }
import ./small { Formula, all_rows, number }

test "a blank fails a comparison, so it falls on the other side" {
  below = Formula.compare(0, Outcomes { less: true }, :column(1)).condition()
  expect matches_slowly(below, [number(1), number(2)])
  expect not matches_slowly(below, [number(2), number(2)])
  expect not matches_slowly(below, [number(1), none])
  expect matches_slowly(below.complement(), [number(1), none])
  expect matches_slowly(below.complement(), [none, none])
}

test "a condition depends only on the columns that it says it reads" (formula: Formula) {
  condition = formula.condition()
  for row in all_rows() {
    partial: Row = List.filled_by(3, at => if condition.reads(at) { copy row[at] } else { none })
    expect matches_slowly(condition, partial) == matches_slowly(condition, row)
  }
}
