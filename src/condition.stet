// Conditions on a row. Queries and the tree's cuts are both made of them.
import ./value { Value }

// A row's values by column, with none for a blank.
pub type Row = List<Value?>

// How a comparison turns out. It's blank if either side is.
pub type Outcome = less | equal | greater | blank

// A set of outcomes. `<=` is less and equal, and what's left over is greater and blank.
pub data Outcomes {
  less: Bool = false,
  equal: Bool = false,
  greater: Bool = false,
  blank: Bool = false,
}

pub type Operand = column(Size) | literal(value: Value, spelling: Text)

// `IS BLANK` is a comparison too, of a column with itself.
pub data Comparison { column: Size, operand: Operand, accepts: Outcomes }

pub type Condition = compare(Comparison) | all_of(List<Condition>) | any_of(List<Condition>)

pub fn Outcomes.has(self, outcome: Outcome) -> Bool {
  match outcome {
    :less => @less
    :equal => @equal
    :greater => @greater
    :blank => @blank
  }
}

pub fn Outcomes.others(self) -> Outcomes {
  Outcomes { less: not @less, equal: not @equal, greater: not @greater, blank: not @blank }
}

// The same comparison with its sides swapped.
pub fn Outcomes.mirrored(self) -> Outcomes { Outcomes { ..self, less: @greater, greater: @less } }

pub fn Outcomes.ignores_order(self) -> Bool { @less == @equal and @equal == @greater }

fn order(left: [u8], right: [u8]) -> Outcome {
  if left < right { :less } else if left == right { :equal } else { :greater }
}

pub spec fn Comparison.holds(self, row: Row) -> Bool {
  some(some(left)) = row.get(@column) else return @accepts.blank
  match @operand {
    :literal(right, _) => @accepts.allow(left, right)
    :column(other) => if row.get(other) is some(some(right)) {
      @accepts.allow(left, right)
    } else {
      @accepts.blank
    }
  }
}

pub spec fn Outcomes.allow(self, left: [u8], right: [u8]) -> Bool {
  (@less and left < right) or (@equal and left == right) or (@greater and right < left)
}

// What a condition means. Every claim about rows is in these terms.
pub spec fn Condition.holds(self, row: Row) -> Bool {
  match self {
    :compare(comparison) => comparison.holds(row)
    :all_of(parts) => every part in parts { part.holds(row) }
    :any_of(parts) => any part in parts { part.holds(row) }
  }
}

// The column on the right, or the left one again if there's only one.
pub fn Comparison.other_column(self) -> Size {
  if @operand is :column(other) { other } else { @column }
}

fn Comparison.outcome(self, row: Row) -> Outcome {
  left = row[@column] else return :blank
  match @operand {
    :literal(right, _) => order(left, right)
    :column(other) => if row[other] is some(right) { order(left, right) } else { :blank }
  }
}

pub fn Comparison.matches(self, row: Row) -> Bool {
  claim result == @holds(row)

  @accepts.has(@outcome(row))
}

// The other side of a cut. Unlike a query's NOT, it takes the blanks that this condition leaves.
pub fn Condition.complement(self) -> Condition {
  claim every row: Row { result.holds(row) == not @holds(row) }

  match self {
    :compare(comparison) =>
      :compare(Comparison { ..comparison, accepts: comparison.accepts.others() })
    :all_of(parts) => :any_of(parts.map(part => part.complement()))
    :any_of(parts) => :all_of(parts.map(part => part.complement()))
  }
}

pub spec fn Condition.mentions(self, column: Int) -> Bool {
  match self {
    :compare(comparison) =>
      comparison.column == column or (comparison.operand is :column(other) and other == column)
    :all_of(parts) | :any_of(parts) => any part in parts { part.mentions(column) }
  }
}

pub proof fn other_columns_are_ignored(condition: Condition, one: Row, other: Row) {
  require one.size == other.size
  require every at in 0..one.size { not condition.mentions(at) or one[at] == other[at] }
  claim condition.holds(one) == condition.holds(other)

  if condition is :all_of(parts) | :any_of(parts) {
    prove every part in parts { part.holds(one) == part.holds(other) } by {
      other_columns_are_ignored(part, one, other)
    }
  }
}

pub fn Condition.reads(self, column: Int) -> Bool {
  claim result == @mentions(column)

  match self {
    :compare(comparison) => comparison.column == column or comparison.other_column() == column
    :all_of(parts) | :any_of(parts) => parts.any(part => part.reads(column))
  }
}
