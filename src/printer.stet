// Writes a condition as a query that means the same.
import ./condition { Comparison, Condition }
import ./parser
import ./schema { Schema }

pub fn describe(condition: Condition, schema: Schema) -> Text {
  match condition {
    :compare(comparison) => alternatives(comparison, schema).join(" OR ")
    :any_of(parts) => parts.map(part => describe(part, schema)).join(" OR ")
    :all_of(parts) => parts.map(part => describe_factor(part, schema)).join(" AND ")
  }
}

fn describe_factor(factor: Condition, schema: Schema) -> Text {
  has_or = match factor {
    :compare(comparison) => alternatives(comparison, schema).size > 1
    :any_of(_) => true
    :all_of(_) => false
  }

  if has_or { "({describe(factor, schema)})" } else { describe(factor, schema) }
}

// The ways in which a row can pass the comparison.
fn alternatives(comparison: Comparison, schema: Schema) -> List<Text> {
  left = column_name(comparison.column, schema)
  var names: List<Text> = [left], ways = List<Text>()
  right = match comparison.operand {
    :literal(_, spelling) => copy spelling
    :column(other) => column_name(other, schema)
  }

  if comparison.operand is :column(_) { names.push_unique(right) }

  accepts = comparison.accepts
  if symbol(accepts.less, accepts.equal, accepts.greater) is some(operator) {
    ways.push("{left} {operator} {right}")
  } else if accepts.equal {
    ways.push(names.map(name => "{name} IS NOT BLANK").join(" AND "))
  }

  if accepts.blank { ways.append(names.map(name => "{name} IS BLANK")) }
  if ways.is_empty() { ways.push("{left} != {left}") }  // There's no word for false.
  ways
}

table symbol(less: Bool, equal: Bool, greater: Bool) -> Str? {
  true  | false | false => "<"
  true  | true  | false => "<="
  false | true  | false => "="
  true  | false | true  => "!="
  false | true  | true  => ">="
  false | false | true  => ">"
  _     | _     | _     => none
}

fn column_name(column: Size, schema: Schema) -> Text {
  name = schema.columns[column].name
  is_plain = name.get(0) is some(first)
    and not first.is_digit()
    and name.bytes.all(byte => parser.name_bytes.has(byte))
    and not name.equals_no_case_ascii("not")
  if is_plain { name } else { `"` + name.replace(`"`, `""`) + `"` }
}
