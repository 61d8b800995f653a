// A condition that's been made ready for many rows, and to be set against others. An IN is a run of
// ORs, and a NOT IN of ANDs, which may have thousands of values. So here each such run is one list,
// whose values are looked up and not tried in turn.
import ./condition { Comparison, Condition, Outcomes, Row }
import ./value { Value }
import ./value_list { ValueList, passes }

pub type Matcher =
  | compare(Comparison)
  | list(ValueList)
  | all_of(List<Matcher>)
  | any_of(List<Matcher>)

pub fn Matcher.new(condition: Condition) -> Matcher {
  claim result.stands_for(condition)

  match condition {
    :compare(comparison) => :compare(comparison)
    :any_of(parts) => Matcher.joined(gathered(parts, is_any: true), is_any: true)
    :all_of(parts) => Matcher.joined(gathered(parts, is_any: false), is_any: false)
  }
}

fn Matcher.joined(take parts: List<Matcher>, is_any: Bool) -> Matcher {
  if parts is [only] { only } else if is_any { :any_of(parts) } else { :all_of(parts) }
}

// Gathers the parts that compare one column with a value in the same way.
fn gathered(parts: [Condition], is_any: Bool) -> List<Matcher> {
  // One part decides the whole: one that holds for an OR, or one that doesn't for an AND.
  claim every row: Row {
    (any matcher in result { matcher.holds(row) == is_any })
      == any part in parts { part.holds(row) == is_any }
  }

  claim every column: Int {
    (any matcher in result { matcher.mentions(column) })
      == any part in parts { part.mentions(column) }
  }

  var matchers = List<Matcher>(), runs = Map<(Size, Outcomes), Set<Value>>()
  for done, part in parts {
    invariant every _, values in runs { not values.is_empty() }
    invariant every row: Row {
      ((any matcher in matchers { matcher.holds(row) == is_any })
          or any run, values in runs { decides(row, run.0, run.1, values, is_any) })
        == any earlier in parts[..done] { earlier.holds(row) == is_any }
    }

    invariant every column: Int {
      ((any matcher in matchers { matcher.mentions(column) })
          or any run, _ in runs { run.0 == column })
        == any earlier in parts[..done] { earlier.mentions(column) }
    }

    if part is :compare(Comparison { column, operand: :literal(value, _), accepts }) {
      runs.get_or_insert((column, accepts), Set()).add(value)
    } else {
      matchers.push(Matcher.new(part))
    }
  }

  matchers + runs.map((run, values) => Matcher.of_values(run.0, run.1, copy values, is_any))
}

pub spec fn decides(
  row: Row,
  column: Size,
  accepts: Outcomes,
  values: Set<Value>,
  is_any: Bool,
) -> Bool {
  any value in values { passes(row, column, accepts, value) == is_any }
}

pub fn Matcher.of_values(
  column: Size,
  accepts: Outcomes,
  take values: Set<Value>,
  is_any: Bool,
) -> Matcher {
  claim every row: Row {
    (result.holds(row) == is_any) == decides(row, column, accepts, values, is_any)
  }

  claim every other: Int {
    result.mentions(other) == (other == column and not values.is_empty())
  }

  list = ValueList.of(column, accepts, values, is_any) else return Matcher.joined([], is_any)
  if list.values.lowest != list.values.highest { return :list(list) }

  // One value is quicker to compare than to look up. It needs no spelling, since only the printer
  // reads that, and it's given the condition that was written and never a matcher.
  :compare(Comparison { column, operand: :literal(list.values.lowest, ""), accepts })
}

pub spec fn Matcher.stands_for(self, condition: Condition) -> Bool {
  (every row: Row { @holds(row) == condition.holds(row) })
    and every column: Int { @mentions(column) == condition.mentions(column) }
}

pub spec fn Matcher.holds(self, row: Row) -> Bool {
  match self {
    :compare(comparison) => comparison.holds(row)
    :list(list) => list.holds(row)
    :all_of(parts) => every part in parts { part.holds(row) }
    :any_of(parts) => any part in parts { part.holds(row) }
  }
}

pub fn Matcher.matches(self, row: Row) -> Bool {
  claim result == @holds(row)

  match self {
    :compare(comparison) => comparison.matches(row)
    :list(list) => list.matches(row)
    :all_of(parts) => parts.all(part => part.matches(row))
    :any_of(parts) => parts.any(part => part.matches(row))
  }
}

// The other side of a cut.
pub fn Matcher.complement(self) -> Matcher {
  claim every row: Row { result.holds(row) == not @holds(row) }

  match self {
    :compare(comparison) =>
      :compare(Comparison { ..comparison, accepts: comparison.accepts.others() })
    :list(list) => :list(list.complement())
    :all_of(parts) => :any_of(parts.map(part => part.complement()))
    :any_of(parts) => :all_of(parts.map(part => part.complement()))
  }
}

pub spec fn Matcher.mentions(self, column: Int) -> Bool {
  match self {
    :compare(comparison) => comparison.column == column or comparison.other_column() == column
    :list(list) => list.column == column
    :all_of(parts) | :any_of(parts) => any part in parts { part.mentions(column) }
  }
}

pub fn Matcher.reads(self, column: Int) -> Bool {
  claim result == @mentions(column)

  match self {
    :compare(comparison) => comparison.column == column or comparison.other_column() == column
    :list(list) => list.column == column
    :all_of(parts) | :any_of(parts) => parts.any(part => part.reads(column))
  }
}
