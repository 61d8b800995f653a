import ./reference { matches_slowly }
import ./small { all_rows, columns, query }

fn is_match(text: Str, line: Str) -> Bool {
  cells: List<Text> = line.split(',').map(cell => "{cell}")
  matches_slowly(
    query(text),
    columns.values_of(cells, columns.columns_where(at => at < cells.size)),
  )
}

fn mean_the_same(one: Str, other: Str) -> Bool {
  (first, second) = (query(one), query(other))
  all_rows().all(row => matches_slowly(first, row) == matches_slowly(second, row))
}

fn refusal(text: Str) -> Text {
  _ = query(text) catch e { return "{e.column}: {e.message}" }
  "accepted"
}

test "each operator, on a smaller, an equal, a larger and a blank cell" {
  (symbol, expected) = each(
    ("<", "1"),
    ("<=", "1 2"),
    ("=", "2"),
    (">=", "2 3"),
    (">", "3"),
    ("!=", "1 3"),
    ("<>", "1 3"),
  )

  cells = ["1", "2", "3", "NaN"]
  expect cells.filter(cell => is_match("a {symbol} 2", cell)).join(" ") == expected
  expect cells.filter(cell => is_match("a{symbol}b", "{cell},2")).join(" ") == expected
}

test "BETWEEN and IN are shorthands, and NOT binds before AND, and AND before OR" {
  expect mean_the_same("a between 1 AND b", "a >= 1 and a <= b")
  expect mean_the_same("a NOT BETWEEN 1 and 3", "a < 1 or a > 3")
  expect mean_the_same("2 between a and b", "a <= 2 and b >= 2")
  expect mean_the_same("a in (1, b)", "a = 1 or a = b")
  expect mean_the_same("a in (1)", "a = 1")
  expect mean_the_same("a not in (1, 3)", "a != 1 and a != 3")
  expect mean_the_same("a = 1 or b = 1 and c = 1", "a = 1 or (b = 1 and c = 1)")
  expect mean_the_same("not a = 1 and b = 1", "a != 1 and b = 1")
}

test "NOT leaves blanks out, as it does in SQL" {
  expect mean_the_same("not (a < 2 or b = c)", "a >= 2 and b != c")
  expect mean_the_same("not not a < 2", "a < 2")
  expect mean_the_same("not a = a", "a < a")
  expect mean_the_same("a is not blank", "a >= 0")
  expect mean_the_same("not (a is not null)", "a is blank")
  expect is_match("a is blank", "") and not is_match("a is blank", "0")
}

test "quoted text and names may hold quotes, spaces and accents" {
  expect is_match(`source = 'Barnard''s Loop' and "seen by" > 'É'`, ",,,Barnard's Loop,Éa")
}

test "a mistake is reported with its place" {
  expect refusal("") == "1: expected a column or a value"
  expect refusal("a < 1 and d < 2") == "11: there's no column named d"
  expect refusal("a < source") == "5: a number can't be compared with text"
  expect refusal("1 < 2") == "1: expected a column"
  expect refusal("1 is blank") == "1: expected a column"
  expect refusal("a < 1x") == "5: that isn't a number"
  expect refusal("source = 'M31") == "10: this quote isn't closed"
  expect refusal("a like 1") == "3: expected a comparison, BETWEEN, IN or IS"
  expect refusal("(".repeat(500)) == "101: the parentheses are nested too deeply"
  expect refusal(each("a < 1 b", "(a < 1", "a in ()", "a is", "a between 1 or 2")) != "accepted"
}

test "no text makes the parser panic" (text: Text) { _ = refusal(each("", "a < ") + text) }

// The cell that one assignment gives, or why it's refused. `seen by` was loaded as words.
fn assigned(text: Text) -> Text {
  var loaded = copy columns
  loaded.columns[4].refuses_digits = true
  assignments = parse_assignments(["c = 0", text], loaded) catch e {
    return "{e.column}: {e.message}"
  }

  "{assignments[1].column} gets <{assignments[1].cell}>"
}

test "a new value is kept as it's written" {
  number = each("1.50", "+.5", "-0", "007", "1E-26", "12345678901234567890123")
  expect assigned("b={number}") == "1 gets <{number}>"
  expect assigned(" \"a\"  =  {number} ") == "0 gets <{number}>"
  expect assigned("source = '{number}'") == "3 gets <{number}>"
  expect assigned(`"seen by" = ' Barnard''s, "É" '`) == `4 gets < Barnard's, "É" >`
  expect assigned(`"seen by" = 'NULL'`) == "4 gets <NULL>"
}

test "BLANK and NULL empty a cell of any kind" {
  word = each("BLANK", "blank", "NULL", "nUll")
  expect assigned("a = {word}") == "0 gets <>" and assigned("source={word}") == "3 gets <>"
  expect assigned("source = ''") == "3 gets <>"
}

test "a new value is refused unless it suits its column" {
  for wrong in ["'5'", "''", "b", "inf", "-inf", "NaN", "1x", "1+1", "1e99999999999", "nullx", ""] {
    expect assigned("a = {wrong}") == "5: a has to be a number or BLANK"
  }

  for wrong in ["5", "M31", `"M31"`, `"blank"`, "source", ""] {
    expect assigned("source = {wrong}") == "10: source has to be quoted text or BLANK"
  }

  expect assigned(`"seen by" = ' 1934'`)
    == "13: seen by can't take a number, since it was loaded as words without --text"
  expect assigned("source = 'M31") == "10: this quote isn't closed"
}

test "an assignment is one value for one column, which isn't set twice" {
  expect assigned("d = 1") == "1: there's no column named d"
  expect assigned("1 = a") == "1: expected a column"
  expect assigned(each("c = 0", `"c" = BLANK`)) == "1: c is set twice"
  expect not assigned(each("", "a", "a 1", "a == 1", "a <= 1", "a = 1, b = 2", "a = 1 2"))
    .contains("gets")
}

test "no text makes the parser of assignments panic" (text: Text) {
  _ = assigned(each("", "a = ", "source = '") + text)
}
