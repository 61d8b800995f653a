// Sets one comparison against another, whether each stands alone or is one value of a list.
import ./condition { Comparison, Outcomes, Row }
import ./value_list { ValueList, passes }

// A list holds no Comparison for each of its values, and making one would copy the value. So both
// kinds are seen through this, which only borrows it.
pub data ComparisonView { column: Size, against: Against, accepts: Outcomes }
pub type Against = column(Size) | value([u8])

pub fn ComparisonView.of(comparison: Comparison) -> ComparisonView {
  claim every row: Row { result.holds(row) == comparison.holds(row) }

  against: Against = match comparison.operand {
    :column(other) => :column(other)
    :literal(value, _) => :value(value)
  }

  ComparisonView { column: comparison.column, against, accepts: comparison.accepts }
}

pub fn ComparisonView.in_list(list: ValueList, value: [u8]) -> ComparisonView {
  ComparisonView { column: list.column, against: :value(value), accepts: list.accepts }
}

pub spec fn ComparisonView.holds(self, row: Row) -> Bool {
  match @against {
    :value(value) => passes(row, @column, @accepts, value)
    :column(other) => if row.get(other) is some(some(value)) {
      passes(row, @column, @accepts, value)
    } else {
      @accepts.blank
    }
  }
}

fn ComparisonView.other_column(self) -> Size {
  if @against is :column(other) { other } else { @column }
}

// Whether no row can pass both.
pub inline fn are_exclusive(a: ComparisonView, b: ComparisonView) -> Bool {
  claim if result {
    every row: Row { not (a.holds(row) and b.holds(row)) }
  }

  if differ_on_blank(a, b) or differ_on_blank(b, a) { return true }
  match (a.against, b.against) {
    (:value(a_value), :value(b_value)) if a.column == b.column => if a_value < b_value {
      not overlap_apart(a.accepts, b.accepts)
    } else if b_value < a_value {
      not overlap_apart(b.accepts, a.accepts)
    } else {
      not overlap(a.accepts, b.accepts)
    }
    (:column(a_other), :column(b_other)) if a.column == b.column and a_other == b_other =>
      not overlap(a.accepts, b.accepts)
    (:column(a_other), :column(b_other)) if a.column == b_other and a_other == b.column =>
      not overlap(a.accepts, b.accepts.mirrored())
    else => false
  }
}

// Whether `a` needs its column to be blank, and `b` needs it to have a value.
fn differ_on_blank(a: ComparisonView, b: ComparisonView) -> Bool {
  needs_blank = a.accepts == Outcomes { blank: true } and a.other_column() == a.column
  needs_blank and not b.accepts.blank and (b.column == a.column or b.other_column() == a.column)
}

// Whether one comparison of the same two things can have an outcome in both sets.
fn overlap(a: Outcomes, b: Outcomes) -> Bool {
  (a.less and b.less) or (a.equal and b.equal) or (a.greater and b.greater) or (a.blank and b.blank)
}

// Whether one cell can pass a comparison with a low value and another with a higher one.
fn overlap_apart(low: Outcomes, high: Outcomes) -> Bool {
  ((low.less or low.equal) and high.less)
    or (low.greater and (high.less or high.equal or high.greater))
    or (low.blank and high.blank)
}
