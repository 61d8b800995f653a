// Decides when what's known about a file's rows rules out a query. It may miss a contradiction,
// which costs a read, but it never finds a false one, which would cost rows.
import ./condition { Comparison, Condition, Outcomes, Row }

pub fn contradicts(fact: Condition, query: Condition) -> Bool {
  claim if result {
    every row: Row { not (fact.holds(row) and query.holds(row)) }
  }

  match query {
    :compare(_) => clashes(fact, query)
    :any_of(parts) => parts.all(part => contradicts(fact, part))
    // `a < 1 OR a > 5` rules out `a > 2 AND a < 4`, though it rules out neither half.
    :all_of(parts) => parts.any(part => contradicts(fact, part))
      or (fact is not :compare(_) and (clashes(fact, query) or counters(fact, query)))
  }
}

// Drops the query's alternatives that the fact rules out, leaving the rest for later facts.
pub fn narrowed(query: Condition, fact: Condition) -> Condition {
  claim every row: Row {
    if fact.holds(row) { result.holds(row) == query.holds(row) }
  }

  match query {
    :compare(_) => query
    :all_of(parts) => :all_of(parts.map(part => narrowed(part, fact)))
    :any_of(parts) =>
      :any_of(parts.filter(part => not contradicts(fact, part)).map(part => narrowed(part, fact)))
  }
}

// Takes the fact apart first. It meets each pair of comparisons at most once, where trying every
// order of taking the two apart would take exponential time.
fn clashes(fact: Condition, query: Condition) -> Bool {
  claim if result {
    every row: Row { not (fact.holds(row) and query.holds(row)) }
  }

  match fact {
    :any_of(cases) => cases.all(case => clashes(case, query))
    :all_of(facts) => facts.any(one => clashes(one, query))
    :compare(known) => match query {
      :compare(asked) => are_exclusive(known, asked)
      :any_of(parts) => parts.all(part => clashes(fact, part))
      :all_of(parts) => parts.any(part => clashes(fact, part))
    }
  }
}

// Takes the two apart by turns, answering each alternative of one with a part of the other. That's
// how a cut's other side rules out the cut, however they nest. It too meets each pair at most once.
fn counters(one: Condition, other: Condition) -> Bool {
  claim if result {
    every row: Row { not (one.holds(row) and other.holds(row)) }
  }

  match (one, other) {
    (_, :any_of(cases)) => cases.all(case => counters(one, case))
    (:all_of(parts), _) => parts.any(part => counters(part, other))
    (:compare(known), :compare(asked)) => are_exclusive(known, asked)
    else => counters(other, one)
  }
}

fn are_exclusive(a: Comparison, b: Comparison) -> Bool {
  claim if result {
    every row: Row { not (a.holds(row) and b.holds(row)) }
  }

  if differ_on_blank(a, b) or differ_on_blank(b, a) { return true }
  match (a.operand, b.operand) {
    (:literal(a_value, _), :literal(b_value, _)) if a.column == b.column => if a_value < b_value {
      not overlap_apart(a.accepts, b.accepts)
    } else if b_value < a_value {
      not overlap_apart(b.accepts, a.accepts)
    } else {
      not overlap(a.accepts, b.accepts)
    }
    (:column(a_other), :column(b_other)) if a.column == b.column and a_other == b_other =>
      not overlap(a.accepts, b.accepts)
    (:column(a_other), :column(b_other)) if a.column == b_other and a_other == b.column =>
      not overlap(a.accepts, b.accepts.mirrored())
    else => false
  }
}

// Whether `a` needs its column to be blank, and `b` needs it to have a value.
fn differ_on_blank(a: Comparison, b: Comparison) -> Bool {
  needs_blank = a.accepts == Outcomes { blank: true } and a.other_column() == a.column
  needs_blank and not b.accepts.blank and (b.column == a.column or b.other_column() == a.column)
}

// Whether one comparison of the same two things can have an outcome in both sets.
fn overlap(a: Outcomes, b: Outcomes) -> Bool {
  (a.less and b.less) or (a.equal and b.equal) or (a.greater and b.greater) or (a.blank and b.blank)
}

// Whether one cell can pass a comparison with a low value and another with a higher one.
fn overlap_apart(low: Outcomes, high: Outcomes) -> Bool {
  ((low.less or low.equal) and high.less)
    or (low.greater and (high.less or high.equal or high.greater))
    or (low.blank and high.blank)
}
