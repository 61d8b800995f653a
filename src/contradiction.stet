// Decides when what's known about a file's rows rules out a query. It may miss a contradiction,
// which costs a read, but it never finds a false one, which would cost rows.
//
// A list is judged just as the run of ORs or ANDs that it stands for, but its values are never each
// set against each of another list's.
import ./condition { Comparison, Outcomes, Row }
import ./matcher { Matcher }
import ./value { Value }
import ./value_list { ValueList, passes }

pub fn contradicts(fact: Matcher, query: Matcher) -> Bool {
  claim if result {
    every row: Row { not (fact.holds(row) and query.holds(row)) }
  }

  match query {
    // A plan spends most of its time on this case.
    :compare(asked) if fact is :compare(known) => are_exclusive(Test.of(known), Test.of(asked))
    :compare(asked) => rules_out(fact, Test.of(asked))
    :any_of(parts) => parts.all(part => contradicts(fact, part))
    :all_of(parts) => parts.any(part => contradicts(fact, part)) or rules_out_whole(fact, query)
    :list(list) => rules_out_list(fact, list) or (not list.is_any and rules_out_whole(fact, query))
  }
}

// `a < 1 OR a > 5` rules out `a > 2 AND a < 4`, though it rules out neither half.
fn rules_out_whole(fact: Matcher, query: Matcher) -> Bool {
  claim if result {
    every row: Row { not (fact.holds(row) and query.holds(row)) }
  }

  fact is not :compare(_) and (clashes(fact, query) or counters(fact, query))
}

// Drops the query's alternatives that the fact rules out, leaving the rest for later facts.
pub fn narrowed(query: Matcher, fact: Matcher) -> Matcher {
  claim every row: Row {
    if fact.holds(row) { result.holds(row) == query.holds(row) }
  }

  match query {
    :list(list) if list.is_any and rules_out_some(fact, list) => narrowed_list(list, fact)
    :compare(_) | :list(_) => query
    :all_of(parts) => :all_of(parts.map(part => narrowed(part, fact)))
    :any_of(parts) =>
      :any_of(parts.filter(part => not contradicts(fact, part)).map(part => narrowed(part, fact)))
  }
}

// A list that loses no value needn't be made again.
fn rules_out_some(fact: Matcher, list: ValueList) -> Bool {
  rules_out_list(fact, ValueList { ..list, is_any: false })
}

fn narrowed_list(list: ValueList, fact: Matcher) -> Matcher {
  require list.is_any
  claim every row: Row {
    if fact.holds(row) { result.holds(row) == list.holds(row) }
  }

  var left = Set<Value>()
  for value in list.values.set {
    invariant every kept in left { list.values.set.has(kept) }
    invariant every done in list.values.set {
      _rest.has(done) or left.has(done) or every row: Row {
        not (fact.holds(row) and passes(row, list.column, list.accepts, done))
      }
    }

    if not rules_out(fact, Test.in_list(list, value)) { left.add(value) }
  }

  Matcher.of_values(list.column, list.accepts, left, is_any: true)
}

// Takes the fact apart first. It meets each pair of comparisons at most once, where trying every
// order of taking the two apart would take exponential time.
fn clashes(fact: Matcher, query: Matcher) -> Bool {
  claim if result {
    every row: Row { not (fact.holds(row) and query.holds(row)) }
  }

  match fact {
    :any_of(cases) => cases.all(case => clashes(case, query))
    :all_of(facts) => facts.any(one => clashes(one, query))
    :list(list) => rules_out_list(query, list)
    :compare(known) => rules_out(query, Test.of(known))
  }
}

// Takes the two apart by turns, answering each alternative of one with a part of the other. That's
// how a cut's other side rules out the cut, however they nest. It too meets each pair at most once.
fn counters(one: Matcher, other: Matcher) -> Bool {
  claim if result {
    every row: Row { not (one.holds(row) and other.holds(row)) }
  }

  match (one, other) {
    (_, :any_of(cases)) => cases.all(case => counters(one, case))
    (_, :list(list)) if list.is_any => rules_out_list(one, list)
    (:all_of(parts), _) => parts.any(part => counters(part, other))
    (:list(list), _) if not list.is_any => rules_out_list(other, list)
    (:compare(known), _) => rules_out(other, Test.of(known))
    else => counters(other, one)
  }
}

// Takes the list apart, unless that can be done without.
fn rules_out_list(fact: Matcher, list: ValueList) -> Bool {
  claim if result {
    every row: Row { not (fact.holds(row) and list.holds(row)) }
  }

  if not fact.reads(list.column) { return false }
  if fact is :compare(known) { return list_rules_out(list, Test.of(known)) }
  if list.is_any {
    list.values.set.all(value => rules_out(fact, Test.in_list(list, value)))
  } else {
    list.values.set.any(value => rules_out(fact, Test.in_list(list, value)))
  }
}

fn rules_out(fact: Matcher, test: Test) -> Bool {
  claim if result {
    every row: Row { not (fact.holds(row) and test.holds(row)) }
  }

  match fact {
    :any_of(cases) => cases.all(case => rules_out(case, test))
    :all_of(facts) => facts.any(one => rules_out(one, test))
    :list(list) => list_rules_out(list, test)
    :compare(known) => are_exclusive(Test.of(known), test)
  }
}

// All that matters about a value is whether it's below the test's, equal to it or above it. So the
// list's two ends, and the test's own value if it's there, stand for them all.
fn list_rules_out(list: ValueList, test: Test) -> Bool {
  claim if result {
    every row: Row { not (list.holds(row) and test.holds(row)) }
  }

  low = are_exclusive(Test.in_list(list, list.values.lowest), test)
  high = are_exclusive(Test.in_list(list, list.values.highest), test)
  same = if test.against is :value(value) and list.values.set.has(value) {
    are_exclusive(Test.in_list(list, value), test)
  } else {
    low
  }

  if list.is_any { low and high and same } else { low or high or same }
}

// A comparison that borrows its value, so that a list's can be made without copying.
data Test { column: Size, against: Against, accepts: Outcomes }
type Against = column(Size) | value([u8])

fn Test.of(comparison: Comparison) -> Test {
  claim every row: Row { result.holds(row) == comparison.holds(row) }

  against: Against = match comparison.operand {
    :column(other) => :column(other)
    :literal(value, _) => :value(value)
  }

  Test { column: comparison.column, against, accepts: comparison.accepts }
}

fn Test.in_list(list: ValueList, value: [u8]) -> Test {
  Test { column: list.column, against: :value(value), accepts: list.accepts }
}

spec fn Test.holds(self, row: Row) -> Bool {
  match @against {
    :value(value) => passes(row, @column, @accepts, value)
    :column(other) => if row.get(other) is some(some(value)) {
      passes(row, @column, @accepts, value)
    } else {
      @accepts.blank
    }
  }
}

fn Test.other_column(self) -> Size {
  if @against is :column(other) { other } else { @column }
}

inline fn are_exclusive(a: Test, b: Test) -> Bool {
  claim if result {
    every row: Row { not (a.holds(row) and b.holds(row)) }
  }

  if differ_on_blank(a, b) or differ_on_blank(b, a) { return true }
  match (a.against, b.against) {
    (:value(a_value), :value(b_value)) if a.column == b.column => if a_value < b_value {
      not overlap_apart(a.accepts, b.accepts)
    } else if b_value < a_value {
      not overlap_apart(b.accepts, a.accepts)
    } else {
      not overlap(a.accepts, b.accepts)
    }
    (:column(a_other), :column(b_other)) if a.column == b.column and a_other == b_other =>
      not overlap(a.accepts, b.accepts)
    (:column(a_other), :column(b_other)) if a.column == b_other and a_other == b.column =>
      not overlap(a.accepts, b.accepts.mirrored())
    else => false
  }
}

// Whether `a` needs its column to be blank, and `b` needs it to have a value.
fn differ_on_blank(a: Test, b: Test) -> Bool {
  needs_blank = a.accepts == Outcomes { blank: true } and a.other_column() == a.column
  needs_blank and not b.accepts.blank and (b.column == a.column or b.other_column() == a.column)
}

// Whether one comparison of the same two things can have an outcome in both sets.
fn overlap(a: Outcomes, b: Outcomes) -> Bool {
  (a.less and b.less) or (a.equal and b.equal) or (a.greater and b.greater) or (a.blank and b.blank)
}

// Whether one cell can pass a comparison with a low value and another with a higher one.
fn overlap_apart(low: Outcomes, high: Outcomes) -> Bool {
  ((low.less or low.equal) and high.less)
    or (low.greater and (high.less or high.equal or high.greater))
    or (low.blank and high.blank)
}
