// Decides when what's known about a file's rows rules out a query. It may miss a contradiction,
// which costs a read, but it never finds a false one, which would cost rows.
//
// A list is judged just as the run of ORs or ANDs that it stands for, but its values are never each
// set against each of another list's.
//
// Most of these functions ask whether any row can satisfy both of their arguments, and return true
// only if none can. They differ in what they take apart:
//
//   contradicts                 the query, and then the fact
//   contradicts_by_fact_parts   the fact, and then the query
//   contradicts_by_alternating  each in turn
//   contradicts_by_list_values  a list, and then the matcher that it's set against
//   contradicts_comparison      a matcher, which is set against one comparison
//   contradicts_by_list_ends    nothing, since three of a list's values stand for them all
import ./comparison_view { ComparisonView, are_exclusive }
import ./condition { Row }
import ./matcher { Matcher }
import ./value { Value }
import ./value_list { ValueList, passes }

pub fn contradicts(fact: Matcher, query: Matcher) -> Bool {
  claim if result {
    every row: Row { not (fact.holds(row) and query.holds(row)) }
  }

  match query {
    // A plan spends most of its time on this case.
    :compare(asked) if fact is :compare(known) =>
      are_exclusive(ComparisonView.of(known), ComparisonView.of(asked))
    :compare(asked) => contradicts_comparison(fact, ComparisonView.of(asked))
    :any_of(parts) => parts.all(part => contradicts(fact, part))
    :all_of(parts) =>
      parts.any(part => contradicts(fact, part)) or contradicts_as_a_whole(fact, query)
    :list(list) => contradicts_by_list_values(fact, list)
      or (not list.is_any and contradicts_as_a_whole(fact, query))
  }
}

// A fact may rule out an AND and none of its parts, as `a < 1 OR a > 5` does `a > 2 AND a < 4`.
fn contradicts_as_a_whole(fact: Matcher, query: Matcher) -> Bool {
  claim if result {
    every row: Row { not (fact.holds(row) and query.holds(row)) }
  }

  fact is not :compare(_)
    and (contradicts_by_fact_parts(fact, query) or contradicts_by_alternating(fact, query))
}

// Drops the query's alternatives that the fact rules out, leaving the rest for later facts.
pub fn narrowed(query: Matcher, fact: Matcher) -> Matcher {
  claim every row: Row {
    if fact.holds(row) { result.holds(row) == query.holds(row) }
  }

  match query {
    :list(list) if list.is_any and contradicts_some_value(fact, list) => narrowed_list(list, fact)
    :compare(_) | :list(_) => query
    :all_of(parts) => :all_of(parts.map(part => narrowed(part, fact)))
    :any_of(parts) =>
      :any_of(parts.filter(part => not contradicts(fact, part)).map(part => narrowed(part, fact)))
  }
}

// Whether narrowing would drop any of the list's values. If not, it needn't be made again.
fn contradicts_some_value(fact: Matcher, list: ValueList) -> Bool {
  contradicts_by_list_values(fact, ValueList { ..list, is_any: false })
}

fn narrowed_list(list: ValueList, fact: Matcher) -> Matcher {
  require list.is_any
  claim every row: Row {
    if fact.holds(row) { result.holds(row) == list.holds(row) }
  }

  var left = Set<Value>()
  for value in list.values.set {
    invariant every kept in left { list.values.set.has(kept) }
    invariant every done in list.values.set {
      _rest.has(done) or left.has(done) or every row: Row {
        not (fact.holds(row) and passes(row, list.column, list.accepts, done))
      }
    }

    if not contradicts_value(fact, list, value) { left.add(value) }
  }

  Matcher.of_values(list.column, list.accepts, left, is_any: true)
}

// This meets each pair of comparisons at most once, where trying every order of taking the two
// apart would take exponential time.
fn contradicts_by_fact_parts(fact: Matcher, query: Matcher) -> Bool {
  claim if result {
    every row: Row { not (fact.holds(row) and query.holds(row)) }
  }

  match fact {
    :any_of(cases) => cases.all(case => contradicts_by_fact_parts(case, query))
    :all_of(facts) => facts.any(one => contradicts_by_fact_parts(one, query))
    :list(list) => contradicts_by_list_values(query, list)
    :compare(known) => contradicts_comparison(query, ComparisonView.of(known))
  }
}

// Answers each alternative of one with a part of the other. That's how a cut's other side rules out
// the cut, however they nest. It too meets each pair at most once.
fn contradicts_by_alternating(one: Matcher, other: Matcher) -> Bool {
  claim if result {
    every row: Row { not (one.holds(row) and other.holds(row)) }
  }

  match (one, other) {
    (_, :any_of(cases)) => cases.all(case => contradicts_by_alternating(one, case))
    (_, :list(list)) if list.is_any => contradicts_by_list_values(one, list)
    (:all_of(parts), _) => parts.any(part => contradicts_by_alternating(part, other))
    (:list(list), _) if not list.is_any => contradicts_by_list_values(other, list)
    (:compare(known), _) => contradicts_comparison(other, ComparisonView.of(known))
    else => contradicts_by_alternating(other, one)
  }
}

// The values aren't visited if the matcher is only about other columns, or is one comparison.
fn contradicts_by_list_values(matcher: Matcher, list: ValueList) -> Bool {
  claim if result {
    every row: Row { not (matcher.holds(row) and list.holds(row)) }
  }

  if not matcher.reads(list.column) { return false }
  if matcher is :compare(own) {
    return contradicts_by_list_ends(list, ComparisonView.of(own))
  }

  if list.is_any {
    list.values.set.all(value => contradicts_value(matcher, list, value))
  } else {
    list.values.set.any(value => contradicts_value(matcher, list, value))
  }
}

fn contradicts_value(matcher: Matcher, list: ValueList, value: [u8]) -> Bool {
  contradicts_comparison(matcher, ComparisonView.in_list(list, value))
}

fn contradicts_comparison(matcher: Matcher, comparison: ComparisonView) -> Bool {
  claim if result {
    every row: Row { not (matcher.holds(row) and comparison.holds(row)) }
  }

  match matcher {
    :any_of(cases) => cases.all(case => contradicts_comparison(case, comparison))
    :all_of(parts) => parts.any(one => contradicts_comparison(one, comparison))
    :list(list) => contradicts_by_list_ends(list, comparison)
    :compare(own) => are_exclusive(ComparisonView.of(own), comparison)
  }
}

// All that matters about a value is whether it's below the comparison's, equal to it or above it.
// So the list's two ends, and the comparison's own value if it's there, stand for them all.
fn contradicts_by_list_ends(list: ValueList, comparison: ComparisonView) -> Bool {
  claim if result {
    every row: Row { not (list.holds(row) and comparison.holds(row)) }
  }

  low = are_exclusive(ComparisonView.in_list(list, list.values.lowest), comparison)
  high = are_exclusive(ComparisonView.in_list(list, list.values.highest), comparison)
  same = if comparison.against is :value(value) and list.values.set.has(value) {
    are_exclusive(ComparisonView.in_list(list, value), comparison)
  } else {
    low
  }

  if list.is_any { low and high and same } else { low or high or same }
}
