import cli
import csv
import error
import io
import printf
import scan
import system
import ./audit
import ./batch
import ./change { Change }
import ./condition { Condition }
import ./display
import ./ingest
import ./layout
import ./leaf_file
import ./parser
import ./planner
import ./prepared_query { PreparedQuery }
import ./query_log
import ./revise
import ./rewrite
import ./sampling
import ./schema
import ./search
import ./store
import ./table_folder { reading, writing }
import ./write_guard

// These are the only ways in which a table's files change, so their claims hold for every command.
claim never uses files except [
  files.read,
  io.make_folders,
  io.Folder.lock,
  io.Folder.make_folders,
  io.Folder.open_to_edit,
  io.Folder.sync,
  layout.Layout.renew,
  leaf_file.LeafFile.add,
  store.clear_loading,
  store.mark_loading,
  store.Table.commit,
  store.Table.sweep,
  write_guard.lock_file,
]

claim never uses leaf_file.LeafFile.add except [layout.Layout.add]

// Keeps a table in files that are shaped by the queries that people ask of it.
type Command =
  | load(folder: cli.File, csv: cli.FileOrDash, LoadOptions)  // make a table from a CSV file
  | append(folder: cli.File, csv: cli.FileOrDash)  // add a CSV file's rows
  | delete(folder: cli.File, condition: Text)  // delete the matching rows, for good
  | update(folder: cli.File, condition: Text, UpdateOptions)  // change the matching rows, for good
  | plan(folder: cli.File, log: cli.File, PlanOptions)  // plan a layout for a query log
  | rewrite(folder: cli.File, RewriteOptions)  // start or resume the planned rewrite
  | query(folder: cli.File, condition: Text, QueryOptions)  // print the matching rows as CSV
  | explain(folder: cli.File, condition: Text)  // say which files a query skips, and why
  | report(folder: cli.File, log: cli.File)  // run a log, and compare predicted and actual savings
  | show(folder: cli.File)  // describe the table
  | verify(folder: cli.File)  // check every file and row

data LoadOptions {
  text: List<Text>,  // keep this column as text, even if it looks like numbers
}

type Assignments = List<Text> where it.size > 0, "is needed at least once"

data UpdateOptions {
  set: Assignments,  // give a column a number, 'quoted text' or BLANK
}

type Count = Int where it >= 1

data PlanOptions {
  first: List<Text>,       // begin with this cut; each further one cuts the else side
  sample: Count = 10_000,  // plan on a random sample of this many rows
  min_size: Count = 100,   // leave at least this many sampled rows on each side of a cut
  seed: u64 = 1,           // another seed draws another sample
  discard: Bool,           // give up a rewrite that's partly done
}

data RewriteOptions {
  steps: Count?,      // stop after this many steps
  step_rows: Count?,  // copy about this many rows in each step
}

data QueryOptions {
  count: Bool,  // print only how many rows match
}

Command is cli.Cli
LoadOptions is cli.Cli { text as "--text COLUMN" }
PlanOptions is cli.Cli { first as "--first CONDITION" }
UpdateOptions is cli.Cli { set as "--set COLUMN=VALUE" }

fn run(command: Command) {
  match command {
    :load(folder, source, options) => load_table(folder.path(), source.path(), options)
    :append(folder, source) => writing(folder.path(), dir => append_rows(dir, source.path()))
    :delete(folder, condition) => writing(folder.path(), dir => delete_rows(dir, condition))
    :update(folder, condition, options) =>
      writing(folder.path(), dir => update_rows(dir, condition, options.set))
    :plan(folder, log, options) =>
      writing(folder.path(), dir => plan_layout(dir, log.path(), options))
    :rewrite(folder, options) => writing(folder.path(), dir => rewrite_table(dir, options))
    :query(folder, condition, options) => query_table(reading(folder.path()), condition, options)
    :explain(folder, condition) => explain_query(reading(folder.path()), condition)
    :report(folder, log) => report_savings(reading(folder.path()), log.path())
    :show(folder) =>
      print_lines(display.overview(store.open_to_read(reading(folder.path())).manifest))
    :verify(folder) => verify_table(reading(folder.path()))
  }
}

// Bytes that aren't UTF-8 come escaped in an argument, and so do a few real characters. Text
// mustn't be stored or compared that way.
fn as_written(argument: Str, name: Literal) -> Text {
  system.raw_name_bytes(argument).into_text() else fail error.other("{name} isn't valid UTF-8")
}

fn parse_condition(argument: Str, columns: schema.Schema) -> Condition {
  parser.parse(as_written(argument, "the condition"), columns)
}

fn load_table(dir: Path, source: Path?, options: LoadOptions) {
  text_columns = options.text.map(argument => as_written(argument, "--text"))
  Console.print("loaded {display.rows(ingest.load(dir, source, text_columns))}")
}

fn append_rows(dir: io.Folder, source: Path?) {
  Console.print("appended {display.rows(ingest.append(dir, source))}")
}

fn delete_rows(dir: io.Folder, condition: Str) {
  var table = store.open_to_write(dir)
  change_rows(edit table, condition, :delete, "deleted")
}

fn update_rows(dir: io.Folder, condition: Str, arguments: [Text]) {
  assignments = arguments.map(argument => as_written(argument, "--set"))
  var table = store.open_to_write(dir)
  action = change.Action.update(parser.parse_assignments(assignments, table.manifest.schema))
  change_rows(edit table, condition, action, "updated")
}

fn change_rows(edit table: store.Table, condition: Str, take action: change.Action, verb: Str) {
  columns = copy table.manifest.schema  // The query reads it while the table changes.
  parsed = parse_condition(condition, columns)
  matched = revise.apply(edit table, Change { query: PreparedQuery.new(columns, parsed), action })
  Console.print("{verb} {display.rows(matched)}")

  // The change has been made, so this mustn't fail the command.
  table.sweep() catch e { io.print_error("old files are left for later: {e}") }
}

fn plan_layout(dir: io.Folder, log_file: Path, options: PlanOptions) {
  // An earlier plan is only replaced by one that the planner has accepted.
  claim before rewrite.begin(_, saved) { planner.plan returned saved }
  claim never uses files except [files.read, store.open_to_write, rewrite.begin]

  var table = store.open_to_write(dir)
  if table.manifest.rewrite is some(pending)
      and pending.target.row_count() > 0
      and not options.discard {
    fail error.other("a rewrite is partly done: finish it, or pass --discard")
  }

  log = query_log.parse(io.read_text(log_file), table.manifest.schema)
  if log.is_empty() { fail error.other("the log has no queries") }
  first_texts = options.first.map(argument => as_written(argument, "--first"))
  first = first_texts.map(text => parse_first(text, table.manifest.schema))
  sample = sampling.draw(table, log + first, options.sample, options.seed)
  plan = planner.plan(sample, log, options.min_size, first) catch e {
    sides = "its sides would have {e.matching} and {e.others} sampled rows"
    fail bad_first(first_texts[e.at], "{sides}, but --min-size is {options.min_size}")
  }

  rewrite.begin(edit table, plan)
  print_lines(display.proposal(plan, table.manifest.schema, search.predict(plan, log)))
}

// A bare line and column would seem to be the log's.
fn parse_first(text: Str, columns: schema.Schema) -> Condition {
  parser.parse(text, columns) catch e {
    fail bad_first(text, "line {e.line}, column {e.column}: {e.message}")
  }
}

fn bad_first(text: Str, reason: Str) -> error.Error {
  error.other(system.unquoted_line("--first \"{text}\": {reason}"))
}

fn rewrite_table(dir: io.Folder, options: RewriteOptions) {
  var table = store.open_to_write(dir), steps_taken = 0
  row_limit = options.step_rows else batch.rows_per_batch(table.manifest.schema.columns.size)
  sources = rewrite.check_files(table)
  while steps_taken != options.steps {
    progress = rewrite.step(edit table, sources, row_limit)
    Console.print(display.progress(progress, table.manifest.current))
    if progress is not :copied(_) { break }
    steps_taken += 1
  }

  table.sweep()
}

fn query_table(dir: io.Folder, condition: Str, options: QueryOptions) {
  table = store.open_to_read(dir)
  query = parse_condition(condition, table.manifest.schema)
  if not options.count { print_csv_row(table.manifest.schema.names()) }
  summary = search.run(table, query, cells => if not options.count { print_csv_row(cells) })
  if options.count { Console.print("{summary.matched}") }
  io.print_error(display.savings(summary))
}

fn explain_query(dir: io.Folder, condition: Str) {
  table = store.open_to_read(dir)
  print_lines(
    display.explanation(parse_condition(condition, table.manifest.schema), table.manifest)
  )
}

fn report_savings(dir: io.Folder, log_file: Path) {
  table = store.open_to_read(dir)
  log = query_log.parse(io.read_text(log_file), table.manifest.schema)
  runs = log.map(query => (query, search.run(table, query, _ => {})))
  Console.print(display.report(runs, table.manifest.schema))
}

fn verify_table(dir: io.Folder) {
  table = store.open_to_read(dir)
  _ = audit.verify(
    table.dir, table.manifest.schema, table.manifest.current, table.manifest.fingerprint,
  )
  if table.manifest.rewrite is some(pending) {
    _ = audit.verify(table.dir, table.manifest.schema, pending.target, expected: none)
  }

  Console.print("verified {display.rows(table.manifest.current.row_count())}")
}

fn print_csv_row(cells: [Text]) {
  var line = ""
  csv.add_exact_row(edit line, cells, ',', :lf)
  Console.print(line.trim_suffix("\n"))
}

// Column names and queries are other people's text, which mustn't control the terminal.
fn print_lines(lines: [Text]) {
  for line in lines { Console.print(printf.replace_control_chars(line)) }
}

fn main() -> u8 {
  command = cli.read<Command>("leafcut") catch e { return cli.report(e) }
  run(command) catch e {
    return match e {
      scan.ParseError(mistake) => {
        message = system.unquoted_line(mistake.message)
        io.report(1, "leafcut: line {mistake.line}, column {mistake.column}: {message}")
      }
      else => io.report(1, "leafcut: {e}")
    }
  }

  0
}
