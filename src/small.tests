// Generated conditions over a world that's small enough to try every row: three columns, which
// hold a number from 0 to 4 or a blank.
import ./condition { Comparison, Condition, Operand, Outcomes, Row }
import ./parser
import ./schema { Schema }
import ./value { Value }

pub type Column = Int where 0 <= it <= 2
pub type Digit = Int where 0 <= it <= 4
pub type Against = column(Column) | digit(Digit)

pub type Formula =
  | compare(Column, Outcomes, Against)
  | both(Formula, Formula)
  | either(Formula, Formula)

pub fn Formula.condition(self) -> Condition {
  match self {
    :compare(column, accepts, against) => {
      operand: Operand = match against {
        :column(other) => :column(other)
        :digit(digit) => :literal(number(digit), "{digit}")
      }

      :compare(Comparison { column, operand, accepts })
    }
    :both(left, right) => :all_of([left.condition(), right.condition()])
    :either(left, right) => :any_of([left.condition(), right.condition()])
  }
}

pub fn number(digit: Int) -> Value { value.of_number("{digit}") else panic("that's a number") }

pub fn all_rows() -> List<Row> {
  var cells: List<Value?> = [none], rows = List<Row>()
  for digit in 0..=4 { cells.push(number(digit)) }
  for a in cells {
    for b in cells {
      for c in cells { rows.push([a, b, c]) }
    }
  }

  rows
}

// The three columns, and two of text for the examples that need them.
pub const columns = Schema {
  columns: [
    schema.Column { name: "a", kind: :number },
    schema.Column { name: "b", kind: :number },
    schema.Column { name: "c", kind: :number },
    schema.Column { name: "source", kind: :text },
    schema.Column { name: "seen by", kind: :text },
  ],
}

pub fn query(text: Str) -> Condition { parser.parse(text, columns) }
