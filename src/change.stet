// What a delete does to each row.
import ./condition { Condition }
import ./matcher { Matcher }
import ./schema { Cells, Schema }

pub type Change {
  pub readonly schema: Schema,
  pub readonly query: Condition,
  matcher: Matcher,
  wanted: List<Size>,
}

pub fn Change.new(take schema: Schema, take query: Condition) -> Change {
  wanted = schema.columns_where(column => query.reads(column))
  Change { matcher: Matcher.new(query), wanted, schema, query }
}

pub fn Change.matches(self, cells: Cells) -> Bool {
  @matcher.matches(@schema.values_of(cells, @wanted))
}
