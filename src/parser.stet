// Reads a query, which is written like the WHERE clause of SQL, and an update's new values.
import scan { Scanner }
import ./condition { Comparison, Condition, Operand, Outcomes }
import ./schema { Assignment, Column, Schema }
import ./value { Kind }

// A longer symbol comes before one that it starts with.
table Operator | symbol: Str | accepts: Outcomes {
  at_most      | "<="        | Outcomes { less: true, equal: true }
  at_least     | ">="        | Outcomes { equal: true, greater: true }
  unequal      | "!="        | Outcomes { less: true, greater: true }
  sql_unequal  | "<>"        | Outcomes { less: true, greater: true }
  below        | "<"         | Outcomes { less: true }
  above        | ">"         | Outcomes { greater: true }
  equal        | "="         | Outcomes { equal: true }
}

pub const name_bytes = ascii_set_where(c => c is 'a'..='z' | 'A'..='Z' | '0'..='9' | '_')
const number_bytes = ascii_set_where(c => name_bytes.has(c) or c is '+' | '-' | '.')

// One side of a comparison, and where it starts in the query.
data Term { operand: Operand, kind: Kind, offset: Size }

pub fn parse(text: Str, schema: Schema) -> Condition {
  var input = scan.new(text)
  query = parse_any(edit input, schema) catch TooDeep(_) {
    fail input.error("the parentheses are nested too deeply")
  }

  input.expect_end()
  query
}

fn parse_any(edit input: Scanner, schema: Schema) -> Condition {
  max_depth 100  // Any query has to fit in the manifest as a cut, and its format limits nesting.

  var parts: List<Condition> = [parse_all(edit input, schema)]
  while eat_keyword(edit input, "or") { parts.push(parse_all(edit input, schema)) }
  if parts is [only] { only } else { :any_of(parts) }
}

fn parse_all(edit input: Scanner, schema: Schema) -> Condition {
  var parts: List<Condition> = [parse_factor(edit input, schema)]
  while eat_keyword(edit input, "and") { parts.push(parse_factor(edit input, schema)) }
  if parts is [only] { only } else { :all_of(parts) }
}

fn parse_factor(edit input: Scanner, schema: Schema) -> Condition {
  var is_negated = false
  while eat_keyword(edit input, "not") { is_negated = not is_negated }
  factor = if input.eat_token("(") {
    inner = parse_any(edit input, schema)
    input.expect_token(")")
    inner
  } else {
    parse_predicate(edit input, schema)
  }

  if is_negated { negation(factor) } else { factor }
}

fn parse_predicate(edit input: Scanner, schema: Schema) -> Condition {
  left = parse_term(edit input, schema)
  for operator in Operator.all {
    if input.eat_token(operator.symbol) { return parse_right(edit input, schema, left, operator) }
  }

  is_blank_test = eat_keyword(edit input, "is")
  is_negated = eat_keyword(edit input, "not")
  predicate = if is_blank_test {
    parse_blank(edit input, left)
  } else if eat_keyword(edit input, "between") {
    parse_between(edit input, schema, left)
  } else if eat_keyword(edit input, "in") {
    parse_in(edit input, schema, left)
  } else {
    fail input.error("expected a comparison, BETWEEN, IN or IS")
  }

  if is_negated { negation(predicate) } else { predicate }
}

fn parse_blank(edit input: Scanner, left: Term) -> Condition {
  :column(column) = left.operand else fail input.error_at(left.offset, "expected a column")
  if not eat_blank(edit input) { fail input.error("expected BLANK or NULL") }
  :compare(Comparison { column, operand: :column(column), accepts: Outcomes { blank: true } })
}

fn eat_blank(edit input: Scanner) -> Bool {
  eat_keyword(edit input, "blank") or eat_keyword(edit input, "null")
}

fn parse_between(edit input: Scanner, schema: Schema, left: Term) -> Condition {
  low = parse_right(edit input, schema, left, :at_least)
  if not eat_keyword(edit input, "and") { fail input.error("expected AND") }
  :all_of([low, parse_right(edit input, schema, left, :at_most)])
}

fn parse_in(edit input: Scanner, schema: Schema, left: Term) -> Condition {
  input.expect_token("(")
  var parts: List<Condition> = [parse_right(edit input, schema, left, :equal)]
  while input.eat_token(",") { parts.push(parse_right(edit input, schema, left, :equal)) }
  input.expect_token(")")
  if parts is [only] { only } else { :any_of(parts) }
}

// Reads a comparison's right side. `30 < elevation` becomes `elevation > 30`.
fn parse_right(edit input: Scanner, schema: Schema, left: Term, operator: Operator) -> Condition {
  right = parse_term(edit input, schema)
  if left.kind != right.kind {
    fail input.error_at(right.offset, "a number can't be compared with text")
  }

  accepts = operator.accepts
  if left.operand is :column(column) {
    return :compare(Comparison { column, operand: right.operand, accepts })
  }

  :column(column) = right.operand else fail input.error_at(left.offset, "expected a column")
  :compare(Comparison { column, operand: left.operand, accepts: accepts.mirrored() })
}

fn parse_term(edit input: Scanner, schema: Schema) -> Term {
  first = input.skip_to_token() else fail input.error("expected a column or a value")
  offset = input.offset()
  match first {
    '\'' => {
      text = parse_quoted(edit input, "'")
      Term { operand: :literal(value.of_text(text), input.text_since(offset)), kind: :text, offset }
    }
    '0'..='9' | '+' | '-' | '.' => {
      spelling = input.eat_while(number_bytes)
      number = value.of_number(spelling) else fail input.error_at(offset, "that isn't a number")
      Term { operand: :literal(number, spelling), kind: :number, offset }
    }
    else => {
      name = parse_name(edit input)
      column = schema.find(name) else fail input.error_at(offset, "there's no column named {name}")
      Term { operand: :column(column), kind: schema.columns[column].kind, offset }
    }
  }
}

// Each text is such as `flag = 'rfi'`.
pub fn parse_assignments(texts: [Text], schema: Schema) -> List<Assignment> {
  var assignments = List<Assignment>()
  for text in texts {
    var input = scan.new(text)
    left = parse_term(edit input, schema)
    :column(column) = left.operand else fail input.error_at(left.offset, "expected a column")
    if assignments.any(earlier => earlier.column == column) {
      fail input.error_at(left.offset, "{schema.columns[column].name} is set twice")
    }

    input.expect_token("=")
    assignments.push(Assignment { column, cell: parse_cell(edit input, schema.columns[column]) })
    input.expect_end()
  }

  assignments
}

// Returns the text that's to be stored.
fn parse_cell(edit input: Scanner, column: Column) -> Text {
  if eat_blank(edit input) { return "" }
  offset = input.offset()
  if column.kind is :number {
    spelling = input.eat_while(number_bytes)
    if value.is_in_digits(spelling) { return spelling }
    fail input.error_at(offset, "{column.name} has to be a number or BLANK")
  }

  if input.peek_byte() != '\'' {
    fail input.error("{column.name} has to be quoted text or BLANK")
  }

  text = parse_quoted(edit input, "'")
  if column.refuses_as_digits(text) {
    reason = "since it was loaded as words without --text"
    fail input.error_at(offset, "{column.name} can't take a number, {reason}")
  }

  text
}

fn parse_name(edit input: Scanner) -> Text {
  if input.peek_byte() == '"' { return parse_quoted(edit input, "\"") }
  name = input.eat_while(name_bytes)
  if name.is_empty() { fail input.error("expected a column or a value") }
  name
}

// A quote inside the text is written twice.
fn parse_quoted(edit input: Scanner, quote: Str) -> Text {
  start = input.offset()
  var pieces = List<Text>()
  while input.eat(quote) {
    pieces.push(input.eat_until_text(quote))
    if not input.eat(quote) { fail input.error_at(start, "this quote isn't closed") }
  }

  pieces.join(quote)
}

// The scanner's own `eat_keyword` minds case.
fn eat_keyword(edit input: Scanner, keyword: Str) -> Bool {
  _ = input.skip_to_token()
  var ahead = copy input
  if not ahead.eat_while(name_bytes).equals_no_case_ascii(keyword) { return false }
  input = ahead
  true
}

// SQL's NOT: a comparison with a blank is unknown, and so is its negation. Only the tests for a
// blank are never unknown.
fn negation(query: Condition) -> Condition {
  match query {
    :compare(comparison) if comparison.accepts.ignores_order() => query.complement()
    :compare(comparison) => {
      accepts = Outcomes { ..comparison.accepts.others(), blank: false }
      :compare(Comparison { ..comparison, accepts })
    }
    :all_of(parts) => :any_of(parts.map(part => negation(part)))
    :any_of(parts) => :all_of(parts.map(part => negation(part)))
  }
}
