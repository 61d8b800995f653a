// Helpers for the tests that run the real main on a simulated machine.
import io
import shlex
import server/scenarios { CommandResult, main_host, read_file_bytes, run_command, write_file }
import ./main

pub fn on_machine(scene: fn()) { scenarios.run(main.main, autostart: false, scene) }

// Runs a command that has to succeed, and returns what it prints.
pub fn output(arguments: Str, input: [u8] = []) -> Text {
  ended = run_command(arguments, input)
  if ended.exit_code != 0 { panic("{arguments}: {ended.stderr}") }
  ended.stdout
}

pub fn refused(message: Str) -> CommandResult {
  CommandResult { exit_code: 1, stderr: "leafcut: {message}\n" }
}

// The ids of the rows that a query finds, sorted as text.
pub fn ids(condition: Str, table: Str = "t") -> Text {
  printed = output(shlex.join(["query", table, condition]))
  printed.lines()[1..].map(line => line.cut(',').0).sorted().join(" ")
}

// All of a table's ids, sorted. The table has to pass `verify`.
pub fn verified_ids(table: Str) -> List<Int> {
  _ = output("verify {table}")
  ids("id > 0", table).words().map(id => id.to_int() else panic("{id} isn't whole")).sorted()
}

pub fn contents(path: Str) -> List<u8> { read_file_bytes(path) else panic("{path} is missing") }

pub fn copy_file(from: Str, to: Str) { write_file(to, contents(from)) }

// The contents of each file below a folder, by its path there. A folder below it has none.
pub fn snapshot(folder: Path) -> Map<Text, List<u8>?> {
  main_host().run_function(() => Map.of(io.walk(folder, _ => true), entry => {
    path = folder.inside(entry.name) else panic("it was listed there")
    (entry.name, if entry.stat.kind is :folder { none } else { io.read(path) })
  }))
}

// The same without the folders.
pub fn files_in(folder: Path) -> Map<Text, List<u8>> {
  Map.of_pairs(snapshot(folder).filter_map((name, held) => (copy name, copy try held)))
}

// The ids from 1 to 4, in two blocks of one file.
pub fn load_two_blocks(table: Str) {
  _ = output("load {table} -", "id\n1\n2\n")
  _ = output("append {table} -", "id\n3\n4\n")
}

// Plans for the log, and copies one block, which has to have two rows.
pub fn begin_rewrite(table: Str, log_file: Str, row_count: Int) {
  _ = output("plan {table} {log_file} --min-size 1")
  expect output("rewrite {table} --steps 1 --step-rows 1") == "copied 2 of {row_count} rows\n"
}

// Most tests use this catalog as the table t, at one of the stages below.
pub const header = "id,source,freq,elev,limit\n"

pub const catalog = header + """
  1,M31,1420.40,62,20
  2,"Cas A, core",1665.4,15,20
  3,M31,1420.4,,20
  4,3C273,4.8e3,45,30
  5,,,10,30
  6,M33,1419,25,30
  7,M33,1421,80,
  8,W3,1667.4,33,30

  """

const log = """
  # The hydrogen line, and observations that were too low.
  freq < 1500

  freq < 1500 AND elev >= limit
  elev < limit
  """

const one_more = header + "9,W3,1665,50,20\n"
pub const two_more = one_more + "0.5,M31,1420,,\n"

// There's no table yet.
pub fn with_catalog_files(scene: fn()) {
  files: List<(Str, [u8])> = [
    ("catalog.csv", catalog),
    ("one_more.csv", one_more),
    ("two_more.csv", two_more),
    ("log", log),
    ("later", "id <= 4"),
  ]

  scenarios.run(main.main, autostart: false, files: files, scene)
}

pub fn with_loaded_catalog(scene: fn()) {
  with_catalog_files(() => {
    _ = output("load t catalog.csv")
    scene()
  })
}

// The file old_manifest is the table's from before its plan.
pub fn with_planned_catalog(scene: fn()) {
  with_loaded_catalog(() => {
    copy_file("t/manifest", "old_manifest")
    _ = output("plan t log --min-size 2")
    scene()
  })
}

// The ids in the three leaves of layout-1 are 2 and 5, then 1, 3, 6 and 7, and then 4 and 8.
pub fn with_rewritten_catalog(scene: fn()) {
  with_planned_catalog(() => {
    _ = output("rewrite t")
    scene()
  })
}

// Leaf 0 has been copied into both files of layout-2, whose leaf 1 is for the ids up to 4.
pub fn with_partial_rewrite(scene: fn()) {
  with_rewritten_catalog(() => {
    begin_rewrite("t", "later", row_count: 8)
    scene()
  })
}
