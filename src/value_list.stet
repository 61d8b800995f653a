// One column, compared in the same way with each of many values.
import ./condition { Outcomes, Row }
import ./value { Value }

// A row has to pass any one of the comparisons, or else all of them. Copies share the values.
pub data ValueList { column: Size, accepts: Outcomes, is_any: Bool, values: Frozen<Values> }

// The two ends settle whether there's a value below or above a given one.
pub type Values {
  pub readonly set: Set<Value>,
  pub readonly lowest: Value,
  pub readonly highest: Value,
}
  claim @set.has(@lowest) and @set.has(@highest)
  claim every value in @set { @lowest <= value and value <= @highest }

// Returns none if there are no values.
pub fn ValueList.of(
  column: Size,
  accepts: Outcomes,
  take set: Set<Value>,
  is_any: Bool,
) -> ValueList? {
  keys = set.keys()
  values = Values { lowest: try keys.min(), highest: try keys.max(), set }
  ValueList { column, accepts, is_any, values: Frozen.of(values) }
}

pub spec fn ValueList.holds(self, row: Row) -> Bool {
  if @is_any {
    any value in @values.set { passes(row, @column, @accepts, value) }
  } else {
    every value in @values.set { passes(row, @column, @accepts, value) }
  }
}

pub spec fn passes(row: Row, column: Size, accepts: Outcomes, value: [u8]) -> Bool {
  if row.get(column) is some(some(cell)) { accepts.allow(cell, value) } else { accepts.blank }
}

pub fn ValueList.matches(self, row: Row) -> Bool {
  claim result == @holds(row)

  cell = row[@column] else return @accepts.blank
  if @is_any {
    @values.any_allows(@accepts, cell)
  } else {
    not @values.any_allows(@accepts.others(), cell)
  }
}

fn Values.any_allows(self, accepts: Outcomes, cell: Value) -> Bool {
  (accepts.less and cell < @highest)
    or (accepts.greater and @lowest < cell)
    or (accepts.equal and @set.has(cell))
}

pub fn ValueList.complement(self) -> ValueList {
  claim every row: Row { result.holds(row) == not @holds(row) }

  ValueList { ..self, accepts: @accepts.others(), is_any: not @is_any }
}
