// The claims say that no contradiction is false. These tests check that the true ones are found.
import ./small { Formula, all_rows, query }

test "contradictions that are found, whichever is the fact" {
  (one, other) = each(
    ("a < 2", "a >= 2.0"),
    ("a < b", "b <= a"),
    ("a = b", "a != b"),
    ("a is blank", "b < a"),
    ("a is blank", "a is not blank"),
    ("a in (1, 3)", "b = 0 and a in (2, 4)"),
    ("a not between 1 and 4", "a between 2 and 3"),
    ("source = 'M31'", "source > 'M4'"),
  )

  expect contradicts(query(one), query(other)) and contradicts(query(other), query(one))
}

test "a cut's other side rules out the queries that contain the cut" {
  cut = each(
    "a < 2",
    "a < b",
    "a is blank",
    "a in (1, 2)",
    "(a < 1 and b < 1) or (c > 2 and b > 3)",
  )
  expect contradicts(query(cut).complement(), query("c != 0 and ({cut})"))
}

// There are rows below, between and above 1 and 3, so trying each row gives the exact answer.
test "every contradiction between two bounds is found" (first: Outcomes, second: Outcomes) {
  fact = Formula.compare(0, first, :digit(each(1, 3))).condition()
  asked = Formula.compare(0, second, :digit(each(1, 3))).condition()
  expect contradicts(fact, asked)
    == not all_rows().any(row => fact.matches(row) and asked.matches(row))
}

test "two facts rule out an OR between them" {
  asked = query("c = 0 and (a = 1 or b = 1)")
  expect not contradicts(query("a > 1"), asked) and not contradicts(query("b > 1"), asked)
  expect contradicts(query("b > 1"), narrowed(asked, query("a > 1")))
}
