import ./reference { matches_slowly }
import ./small { Formula, all_rows, columns, query }

test "a query prints as it was written" {
  text = each(
    "a < 1.50e3",
    "a >= b AND (c = 1 OR c != 2) OR b IS BLANK",
    `"seen by" = 'O''Neil' AND a IS NOT BLANK`,
  )

  expect describe(query(text), columns) == text
}

test "the other side of a cut shows its blanks" {
  expect describe(query("a < b").complement(), columns) == "a >= b OR a IS BLANK OR b IS BLANK"
}

test "what's printed reads back with the same meaning" (formula: Formula) {
  condition = formula.condition()
  again = query(describe(condition, columns))
  expect all_rows().all(row => matches_slowly(again, row) == matches_slowly(condition, row))
}

test "a name that could be misread is quoted" {
  name = each("not", "21cm", "", `say "when"`, "δ")
  odd = Schema { columns: [schema.Column { name, kind: :number }] }
  condition = query("a < 1")
  expect parser.parse(describe(condition, odd), odd) == condition
}
