import ./small { all_rows, columns, query }

fn is_match(text: Str, line: Str) -> Bool {
  cells: List<Text> = line.split(',').map(cell => "{cell}")
  query(text).matches(columns.values_of(cells, columns.columns_where(at => at < cells.size)))
}

fn mean_the_same(one: Str, other: Str) -> Bool {
  (first, second) = (query(one), query(other))
  all_rows().all(row => first.matches(row) == second.matches(row))
}

fn refusal(text: Str) -> Text {
  _ = query(text) catch e { return "{e.column}: {e.message}" }
  "accepted"
}

test "each operator, on a smaller, an equal, a larger and a blank cell" {
  (symbol, expected) = each(
    ("<", "1"),
    ("<=", "1 2"),
    ("=", "2"),
    (">=", "2 3"),
    (">", "3"),
    ("!=", "1 3"),
    ("<>", "1 3"),
  )

  cells = ["1", "2", "3", "NaN"]
  expect cells.filter(cell => is_match("a {symbol} 2", cell)).join(" ") == expected
  expect cells.filter(cell => is_match("a{symbol}b", "{cell},2")).join(" ") == expected
}

test "shorthands and precedence" {
  expect mean_the_same("a between 1 AND b", "a >= 1 and a <= b")
  expect mean_the_same("a NOT BETWEEN 1 and 3", "a < 1 or a > 3")
  expect mean_the_same("2 between a and b", "a <= 2 and b >= 2")
  expect mean_the_same("a in (1, b)", "a = 1 or a = b")
  expect mean_the_same("a in (1)", "a = 1")
  expect mean_the_same("a not in (1, 3)", "a != 1 and a != 3")
  expect mean_the_same("a = 1 or b = 1 and c = 1", "a = 1 or (b = 1 and c = 1)")
  expect mean_the_same("not a = 1 and b = 1", "a != 1 and b = 1")
}

test "NOT leaves blanks out, as it does in SQL" {
  expect mean_the_same("not (a < 2 or b = c)", "a >= 2 and b != c")
  expect mean_the_same("not not a < 2", "a < 2")
  expect mean_the_same("not a = a", "a < a")
  expect mean_the_same("a is not blank", "a >= 0")
  expect mean_the_same("not (a is not null)", "a is blank")
  expect is_match("a is blank", "") and not is_match("a is blank", "0")
}

test "quotes" {
  expect is_match(`source = 'Barnard''s Loop' and "seen by" > 'É'`, ",,,Barnard's Loop,Éa")
}

test "a mistake is reported with its place" {
  expect refusal("") == "1: expected a column or a value"
  expect refusal("a < 1 and d < 2") == "11: there's no column named d"
  expect refusal("a < source") == "5: a number can't be compared with text"
  expect refusal("1 < 2") == "1: expected a column"
  expect refusal("1 is blank") == "1: expected a column"
  expect refusal("a < 1x") == "5: that isn't a number"
  expect refusal("source = 'M31") == "10: this quote isn't closed"
  expect refusal("a like 1") == "3: expected a comparison, BETWEEN, IN or IS"
  expect refusal("(".repeat(500)) == "101: the parentheses are nested too deeply"
  expect refusal(each("a < 1 b", "(a < 1", "a in ()", "a is", "a between 1 or 2")) != "accepted"
}

test "no text makes the parser panic" (text: Text) { _ = refusal(each("", "a < ") + text) }
