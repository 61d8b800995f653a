// A table with a plan, for the tests that call the modules themselves and not main.
import io
import ./ingest
import ./parser
import ./planner
import ./rewrite
import ./sampling
import ./store { Table }

// The ids from 1 to `count`, with a plan for the queries.
pub fn planned_table(folder: io.Folder, count: Size = 4, queries: [Str] = ["id < 3"]) -> Table {
  io.save("in.csv", "id\n" + List.filled_by(count, at => "{at + 1}\n").join(""))
  _ = ingest.load("t", "in.csv", [])
  var table = store.open_to_write(folder)
  log = queries.map(text => parser.parse(text, table.manifest.schema))
  sample = sampling.draw(table, log, count, seed: 1)
  rewrite.begin(edit table, planner.plan(sample, log, min_size: 1))
  table
}
