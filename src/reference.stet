// What the tests compare answers with. Commands never use this, and match rows by a Matcher. It
// isn't in a .tests file because a claim there wouldn't be proved.
import ./condition { Condition, Row }

pub fn matches_slowly(condition: Condition, row: Row) -> Bool {
  claim result == condition.holds(row)

  match condition {
    :compare(comparison) => comparison.matches(row)
    :all_of(parts) => parts.all(part => matches_slowly(part, row))
    :any_of(parts) => parts.any(part => matches_slowly(part, row))
  }
}
