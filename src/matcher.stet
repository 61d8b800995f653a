// A condition that's been made ready for many rows. An IN is a run of ORs, and a NOT IN of ANDs,
// which may have thousands of values, so here they're looked up and not tried in turn.
import ./condition { Condition, Outcomes, Row }
import ./value { Value }

pub type Matcher =
  | plain(Condition)
  | lookup(column: Size, values: Set<Value>, is_in: Bool)
  | all_of(List<Matcher>)
  | any_of(List<Matcher>)

pub fn Matcher.new(condition: Condition) -> Matcher {
  claim result.stands_for(condition)

  match condition {
    :compare(_) => :plain(condition)
    :any_of(parts) =>
      lookup_for(parts, is_in: true) else :any_of(parts.map(part => Matcher.new(part)))
    :all_of(parts) =>
      lookup_for(parts, is_in: false) else :all_of(parts.map(part => Matcher.new(part)))
  }
}

// Returns none unless each part says that one and the same column is a value, or that it isn't.
fn lookup_for(parts: [Condition], is_in: Bool) -> Matcher? {
  claim if result is some(lookup) {
    every row: Row { lookup.holds(row) == joined(parts, is_in, row) }
  }

  some(:compare(first)) = parts.first() else return none
  accepts = Outcomes { less: not is_in, equal: is_in, greater: not is_in }
  var values = Set<Value>()
  for done, part in parts {
    invariant every row: Row {
      if row.get(first.column) is some(some(cell)) {
        joined(parts[..done], is_in, row) == (values.has(cell) == is_in)
      } else {
        done == 0 or not joined(parts[..done], is_in, row)
      }
    }

    :compare(comparison) = part else return none
    :literal(value, _) = comparison.operand else return none
    if comparison.column != first.column or comparison.accepts != accepts { return none }
    values.add(value)
  }

  :lookup(first.column, values, is_in)
}

spec fn joined(parts: [Condition], is_in: Bool, row: Row) -> Bool {
  if is_in {
    any part in parts { part.holds(row) }
  } else {
    every part in parts { part.holds(row) }
  }
}

pub spec fn Matcher.stands_for(self, condition: Condition) -> Bool {
  every row: Row { @holds(row) == condition.holds(row) }
}

pub spec fn Matcher.holds(self, row: Row) -> Bool {
  match self {
    :plain(condition) => condition.holds(row)
    :lookup(column, values, is_in) =>
      row.get(column) is some(some(cell)) and values.has(cell) == is_in
    :all_of(parts) => every part in parts { part.holds(row) }
    :any_of(parts) => any part in parts { part.holds(row) }
  }
}

pub fn Matcher.matches(self, row: Row) -> Bool {
  claim result == @holds(row)

  match self {
    :plain(condition) => condition.matches(row)
    :lookup(column, values, is_in) => row[column] is some(cell) and values.has(cell) == is_in
    :all_of(parts) => parts.all(part => part.matches(row))
    :any_of(parts) => parts.any(part => part.matches(row))
  }
}
