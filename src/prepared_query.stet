// A query that's ready to be tried on a table's rows, for a search, a delete or an update.
import ./condition { Condition }
import ./matcher { Matcher }
import ./schema { Cells, Schema }

pub type PreparedQuery {
  pub readonly schema: read Schema,
  pub readonly condition: read Condition,
  matcher: Matcher,
  wanted: List<Size>,  // the columns that it asks about
}
  claim @schema.covers(@wanted, @condition) and @matcher.stands_for(@condition)

pub fn PreparedQuery.new(schema: Schema, condition: Condition) -> PreparedQuery {
  claim result.schema == schema and result.condition == condition

  wanted = schema.columns_where(column => condition.reads(column))
  PreparedQuery { schema, condition, matcher: Matcher.new(condition), wanted }
}

// Whether the row is one of the query's answers.
pub spec fn PreparedQuery.finds(self, cells: Cells) -> Bool {
  @condition.holds(@schema.row_of(cells))
}

pub fn PreparedQuery.matches(self, cells: Cells) -> Bool {
  claim result == @finds(cells)

  @matcher.matches(@schema.values_of(cells, @wanted))
}
