// What a delete or an update does to each row. An update takes a row out, and adds its new form.
import ./condition { Condition }
import ./matcher { Matcher }
import ./schema { Assignment, Cells, Schema }

pub type Action = delete | update(List<Assignment>)

// What takes the place of a row that matches.
pub fn Action.replacement(self, cells: Cells) -> Cells? {
  :update(assignments) = self else return none
  var updated = copy cells
  for assignment in assignments { updated[assignment.column] = assignment.cell }
  updated
}

// A row that already has the new values is left alone, so its file needn't be written.
pub fn Action.alters(self, cells: Cells) -> Bool {
  :update(assignments) = self else return true
  assignments.any(assignment => cells[assignment.column] != assignment.cell)
}

pub type Change {
  pub readonly schema: Schema,
  pub readonly query: Condition,
  pub readonly action: Action,
  matcher: Matcher,
  wanted: List<Size>,
}

pub fn Change.new(take schema: Schema, take query: Condition, take action: Action) -> Change {
  wanted = schema.columns_where(column => query.reads(column))
  Change { matcher: Matcher.new(query), wanted, schema, query, action }
}

pub fn Change.matches(self, cells: Cells) -> Bool {
  @matcher.matches(@schema.values_of(cells, @wanted))
}

pub fn Change.takes_out(self, cells: Cells) -> Bool { @matches(cells) and @action.alters(cells) }
