// Counts the rows that pass each of many comparisons such as `id = 7`, in one pass over the rows.
import ./condition { Condition, Row }
import ./value { Value }

// A comparison that only asks whether a cell has one value, and the rows that it accepts.
pub data Equality {
  column: Size,
  value: read Value,
  accepts_equal: Bool,
  accepts_unequal: Bool,
  accepts_blank: Bool,
}

// Returns none for any other condition.
pub fn Equality.of(condition: Condition) -> Equality? {
  :compare(comparison) = condition else return none
  :literal(value, _) = comparison.operand else return none

  // The counts don't tell a lower cell from a higher one, so it has to treat them alike.
  accepts = comparison.accepts
  if accepts.less != accepts.greater { return none }
  Equality {
    column: comparison.column,
    value,
    accepts_equal: accepts.equal,
    accepts_unequal: accepts.less and accepts.greater,
    accepts_blank: accepts.blank,
  }
}

// How many rows have each value that's asked about, or a blank, by column.
pub type ValueCounts { by_column: Map<Size, Map<Value?, Int>>, total: Int }

pub fn ValueCounts.new(asked: [Equality], rows: [Row]) -> ValueCounts {
  var by_column = Map<Size, Map<Value?, Int>>()
  for equality in asked {
    by_column.get_or_insert(equality.column, Map.of_pairs([(none, 0)]))[equality.value] = 0
  }

  for column, edit by_value in by_column {
    for row in rows {
      if edit by_value.get(row[column]) is some(count) { count += 1 }
    }
  }

  ValueCounts { by_column, total: rows.size }
}

// The equality has to be one of those that were asked.
pub fn ValueCounts.passing(self, equality: Equality) -> Int {
  by_value = @by_column[equality.column]
  (equal, blank) = (by_value[equality.value], by_value[none])
  (if equality.accepts_equal { equal } else { 0 })
    + (if equality.accepts_unequal { @total - equal - blank } else { 0 })
    + if equality.accepts_blank { blank } else { 0 }
}
