import ./reference { matches_slowly }
import ./small { Formula, all_rows, query }

test "of the comparisons with a value, just = and != are equalities" {
  for text in ["a = 1", "a != 1"] { expect Equality.of(query(text)) is not none }
  for text in ["a < 1", "a >= 1", "a = b", "a is blank", "a in (1, 2)"] {
    expect Equality.of(query(text)) is none
  }
}

test "an equality's count is the one that trying each row gives" (
  formulas: List<Formula>,
  drawn: List<u8>,
) {
  (every_row, conditions) = (all_rows(), formulas.map(formula => formula.condition()))
  rows = drawn.map(at => copy every_row[Int(at) % every_row.size])
  counts = ValueCounts.new(conditions.filter_map(asked => Equality.of(asked)), rows)
  for asked in conditions {
    equality = Equality.of(asked) else continue
    expect counts.passing(equality) == rows.count(row => matches_slowly(asked, row))
  }
}
