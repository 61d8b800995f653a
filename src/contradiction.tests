// The claims say that no contradiction is false. These tests check that the true ones are found.
import ./condition { Condition, Outcomes }
import ./small { Column, Digit, Formula, all_rows }

fn query(text: Str) -> Matcher { Matcher.new(small.query(text)) }

test "contradictions that are found, whichever is the fact" {
  (one, other) = each(
    ("a < 2", "a >= 2.0"),
    ("a < b", "b <= a"),
    ("a = b", "a != b"),
    ("a is blank", "b < a"),
    ("a is blank", "a is not blank"),
    ("a in (1, 3)", "b = 0 and a in (2, 4)"),
    ("a not between 1 and 4", "a between 2 and 3"),
    ("source = 'M31'", "source > 'M4'"),
  )

  expect contradicts(query(one), query(other)) and contradicts(query(other), query(one))
}

test "a cut's other side rules out the queries that contain the cut" {
  cut = each(
    "a < 2",
    "a < b",
    "a is blank",
    "a in (1, 2)",
    "(a < 1 and b < 1) or (c > 2 and b > 3)",
  )
  expect contradicts(query(cut).complement(), query("c != 0 and ({cut})"))
}

// There are rows below, between and above 1 and 3, so trying each row gives the exact answer.
test "every contradiction between two bounds is found" (first: Outcomes, second: Outcomes) {
  fact = Matcher.new(Formula.compare(0, first, :digit(each(1, 3))).condition())
  asked = Matcher.new(Formula.compare(0, second, :digit(each(1, 3))).condition())
  expect contradicts(fact, asked)
    == not all_rows().any(row => fact.matches(row) and asked.matches(row))
}

test "two facts rule out an OR between them" {
  asked = query("c = 0 and (a = 1 or b = 1)")
  expect not contradicts(query("a > 1"), asked) and not contradicts(query("b > 1"), asked)
  expect contradicts(query("b > 1"), narrowed(asked, query("a > 1")))
}

// A slow model, which knows nothing of lists, and sets each comparison against each.
fn slowly_contradicts(fact: Condition, asked: Condition) -> Bool {
  match asked {
    :compare(_) => slowly_by_fact_parts(fact, asked)
    :any_of(parts) => parts.all(part => slowly_contradicts(fact, part))
    :all_of(parts) => parts.any(part => slowly_contradicts(fact, part))
      or slowly_by_fact_parts(fact, asked)
      or slowly_by_alternating(fact, asked)
  }
}

fn slowly_by_fact_parts(fact: Condition, asked: Condition) -> Bool {
  match (fact, asked) {
    (:any_of(cases), _) => cases.all(case => slowly_by_fact_parts(case, asked))
    (:all_of(facts), _) => facts.any(one => slowly_by_fact_parts(one, asked))
    (:compare(known), :compare(other)) =>
      are_exclusive(ComparisonView.of(known), ComparisonView.of(other))
    else => slowly_by_fact_parts(asked, fact)
  }
}

fn slowly_by_alternating(one: Condition, other: Condition) -> Bool {
  match (one, other) {
    (_, :any_of(cases)) => cases.all(case => slowly_by_alternating(one, case))
    (:all_of(parts), _) => parts.any(part => slowly_by_alternating(part, other))
    (:compare(_), :compare(_)) => slowly_by_fact_parts(one, other)
    else => slowly_by_alternating(other, one)
  }
}

fn slowly_narrowed(asked: Condition, fact: Condition) -> Condition {
  match asked {
    :compare(_) => asked
    :all_of(parts) => :all_of(parts.map(part => slowly_narrowed(part, fact)))
    :any_of(parts) => :any_of(
      parts
        .filter(part => not slowly_contradicts(fact, part))
        .map(part => slowly_narrowed(part, fact))
    )
  }
}

// Half of the runs are on the first column and are an IN or a NOT IN, so that they often meet.
data Run { column: Column?, accepts: Outcomes?, is_any: Bool, digits: [Digit; 3] }

type Shape = run(Run) | mixed(Run, Formula) | both(Shape, Shape) | either(Shape, Shape)

fn Run.condition(self, others: [Condition]) -> Condition {
  accepts = @accepts else Outcomes { less: not @is_any, equal: @is_any, greater: not @is_any }
  parts = @digits.map(digit => Formula.compare(@column else 0, accepts, :digit(digit)).condition())
  if @is_any { :any_of(others + parts) } else { :all_of(others + parts) }
}

fn Shape.condition(self) -> Condition {
  match self {
    :run(run) => run.condition([])
    :mixed(run, other) => run.condition([other.condition()])
    :both(left, right) => :all_of([left.condition(), right.condition()])
    :either(left, right) => :any_of([left.condition(), right.condition()])
  }
}

test "lists are ruled out at just the step where their comparisons would be" (
  shapes: [Shape; 3],
  plain: Formula,
) {
  conditions = shapes.map(shape => shape.condition()) + [plain.condition()]
  path = conditions + conditions.map(cut => cut.complement())
  for asked in path {
    for start in 0..path.size {
      var slow = copy asked, fast = Matcher.new(asked)
      for fact in path[start..] {
        expect contradicts(Matcher.new(fact), fast) == slowly_contradicts(fact, slow)
        if slowly_contradicts(fact, slow) { break }
        (slow, fast) = (slowly_narrowed(slow, fact), narrowed(fast, Matcher.new(fact)))
      }
    }
  }
}
