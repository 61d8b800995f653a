// A query log has one query on each line. Blank lines, and those that start with #, are ignored.
import scan
import ./condition { Condition }
import ./parser
import ./schema { Schema }

pub fn parse(text: Str, schema: Schema) -> List<Condition> {
  var queries = List<Condition>()
  for at, line in text.lines() {
    if line.is_blank() or line.trim().starts_with("#") { continue }
    query = parser.parse(line, schema) catch e { fail scan.ParseError { ..e, line: at + 1 } }
    queries.push(query)
  }

  queries
}
