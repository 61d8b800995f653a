import server/scenarios {
  CommandResult, check_all_or_nothing, check_concurrent, read_file, read_file_bytes, run_command,
  write_file,
}
import system { FakeDisk }
import ./machine {
  catalog, copy_file, header, ids, output, refused, two_more, with_catalog_files,
  with_loaded_catalog, with_partial_rewrite, with_planned_catalog,
}

const every_row = "query t id>0"

test "load works out each column's kind" with scenarios {
  with_catalog_files(() => {
    expect output("load t catalog.csv --text id") == "loaded 8 rows\n"
    expect output("show t").lines()[..2] == [
      "columns: id (text), source (text), freq (number), elev (number), limit (number)",
      "8 rows in 1 file",
    ]
  })
}

test "a bad CSV makes no table" with scenarios {
  with_catalog_files(() => {
    expect run_command("load t -") == refused("the CSV has no header")
    expect run_command("load t - --text b", "a\n") == refused("there's no column named b")
    for bad in ["a,b\n1,2\n3\n", "a\n1\n\"2\n", "\n\na,a\n"] {
      expect run_command("load t -", bad).stderr.starts_with("leafcut: line 3 of the CSV: ")
    }

    expect run_command("show t") == refused("there's no table in that folder")
    expect output("load t -", "a\n") == "loaded 0 rows\n"
  })
}

test "load overwrites nothing" with scenarios {
  with_catalog_files(() => {
    _ = output("load t catalog.csv")
    expect run_command("load t catalog.csv") == refused("there's already a table in that folder")
    write_file("papers/thesis", "draft")
    expect run_command("load papers catalog.csv") == refused("that folder isn't empty")
    expect read_file("papers/lock") is none
  })
}

test "whatever fails, a load makes the whole table or none" with scenarios {
  with_catalog_files(() => check_all_or_nothing("load t catalog.csv", reads: ["show t", every_row]))
}

test "a query prints its rows as they were loaded" with scenarios {
  with_loaded_catalog(() => {
    expect output(every_row) == catalog
    expect ids("freq = 1420.4") == "1 3"
    expect ids("elev < limit") == "2 5 6"
    expect ids("not elev < limit") == "1 4 8"
    expect ids("source is blank or source = 'M33'") == "5 6 7"
    expect run_command("query t freq>1600 --count") == CommandResult {
      stdout: "3\n",
      stderr: "3 rows matched; skipped 0 of 1 file and 0.0% of the rows (predicted 0.0%)\n",
    }

    expect run_command("query t flux>1")
      == refused("line 1, column 1: there's no column named flux")
  })
}

test "line breaks and quotes inside a cell are kept" with scenarios {
  with_catalog_files(() => {
    _ = output("load t -", "\u{feff}id,note\r\n1,\"a\r\n\"\"b\"\"\"\r\n\r\n2, c")
    expect output("query t id>0") == "id,note\n1,\"a\r\n\"\"b\"\"\"\n2, c\n"
  })
}

test "an empty line is a row with a blank, if there's only one column" with scenarios {
  with_catalog_files(() => {
    expect output("load t -", "flag\nok\n\nrfi\n") == "loaded 3 rows\n"
    expect output("append t -", "flag\r\n\r\nwind\r\n") == "appended 2 rows\n"
    expect output("query t 'flag is blank' --count") == "2\n"
  })
}

test "damage fails a query, and verify" with scenarios {
  with_loaded_catalog(() => {
    expect output("verify t") == "verified 8 rows\n"
    name = each("manifest", "layout-0/leaf-0")
    write_file("t/{name}", "something else entirely")
    ended = run_command(each("query t id>0 --count", "verify t"))
    expect ended.exit_code == 1 and ended.stdout == ""
    expect ended.stderr.contains(name) and ended.stderr.ends_with("is damaged\n")
  })
}

test "another table's file of the same name and size is damage" with scenarios {
  with_catalog_files(() => {
    _ = output("load a -", "id,freq\n1,1420\n2,1665\n")
    _ = output("load b -", "id,freq\n7,4829\n8,6668\n")
    name = each("layout-0/leaf-0", "manifest")
    copy_file("b/{name}", "a/{name}")
    damaged = refused("the table's file layout-0/leaf-0 is damaged")
    expect run_command("verify a") == damaged
    expect run_command("query a id>0") == CommandResult { ..damaged, stdout: "id,freq\n" }
  })
}

test "a rewrite copies nothing from a wrong file, and goes on once that's put right"
    with scenarios {
  with_planned_catalog(() => {
    for name in ["manifest", "layout-0/leaf-0"] { copy_file("t/{name}", "fork/{name}") }
    _ = output("append t two_more.csv")
    _ = output("append fork -", two_more.replace("W3", "W4"))
    if each(true, false) {
      expect output("rewrite t --steps 1 --step-rows 1") == "copied 8 of 10 rows\n"
    }

    copy_file("t/layout-0/leaf-0", "backup")
    copy_file("fork/layout-0/leaf-0", "t/layout-0/leaf-0")
    expect run_command("rewrite t --step-rows 1")
      == refused("the table's file layout-0/leaf-0 is damaged")
    copy_file("backup", "t/layout-0/leaf-0")
    expect output("rewrite t") == "copied 10 of 10 rows\nfinished: 10 rows in 3 files\n"
    expect ids("source = 'W3'") == "8 9"
  })
}

test "verify finds a row that was never loaded"
    with Fs, Disk, FileInfo, FileControl = FakeDisk.new() {
  io.save("in.csv", "id\n1\n")
  _ = ingest.load("t", "in.csv", [])
  folder = io.Folder.open_to_edit("t")
  var table = store.open_to_write(folder)
  table.manifest.current.add(table.guard, table.manifest.schema, [["2"]])
  table.commit()
  expect verify_table(folder) fails audit.WrongRows { folder: "layout-0" }
}

test "a delete or an update doesn't hide a row that something else lost, doubled or changed"
    with Fs, Disk, FileInfo, FileControl = FakeDisk.new() {
  io.save("in.csv", "id\n1\n2\n")
  _ = ingest.load("t", "in.csv", [])
  folder = io.Folder.open_to_edit("t")
  var table = store.open_to_write(folder)
  table.manifest.current.renew(table.guard, 0)
  wrong: List<schema.Cells> = each([["1"]], [["1"], ["2"], ["2"]], [["1"], ["3"]])
  table.manifest.current.add(table.guard, table.manifest.schema, wrong)
  table.commit()
  _ = take table

  if each(true, false) {
    delete_rows(folder, "id > 0")
  } else {
    update_rows(folder, "id > 0", ["id = 2"])
  }

  expect verify_table(folder) fails audit.WrongRows { folder: "layout-0" }
}

// For the second cut, `elev >= limit` ties with `elev < limit`, and comes first in the log.
test "plan prints the tree and its predicted savings, and saves it" with scenarios {
  with_loaded_catalog(() => {
    expect output("plan t log --min-size 2") == """
      if freq < 1500
        leaf 1: 4 sampled
      else if elev >= limit
        leaf 2: 2 sampled
      else leaf 0: 2 sampled
      planned 3 files from a sample of 8 rows
      the log's queries are predicted to skip 41.6% of the rows

      """
    expect output("show t").contains("planned: 3 files, with 0 rows copied so far\n")
    expect output("plan t log --min-size 2 --sample 3").contains("1 file from a sample of 3 rows")
  })
}

// Its cuts and counts depend on just which 40 of the 300 rows are drawn.
fn plan_of(table: Str, options: Str) -> Text {
  output("plan {table} log --sample 40 --min-size 2 {options}")
}

test "the same table, log and seed give the same plan, and another seed gives another"
    with scenarios {
  with_catalog_files(() => {
    write_file("in.csv", "id\n" + List.filled_by(300, at => "{at}\n").join(""))
    write_file("log", List.filled_by(9, at => "id < {30 * (at + 1)}\n").join(""))
    for table in ["t", "twin"] { _ = output("load {table} in.csv") }

    options = ["--seed 0", "--seed 1", "--seed 2", "--seed 18446744073709551615"]
    plans = options.map(seed => plan_of("t", seed))
    expect Set.of(plans).size == options.size
    expect options.map(seed => plan_of("t", seed)) == plans
    expect options.map(seed => plan_of("twin", seed)) == plans
    expect plan_of("t", "") == plans[1]
  })
}

test "a bad log makes no plan" with scenarios {
  with_loaded_catalog(() => {
    write_file("log", "freq < 1\n\n  flux > 2\n")
    expect run_command("plan t log") == refused("line 3, column 3: there's no column named flux")
    write_file("log", "# nothing yet\n")
    expect run_command("plan t log") == refused("the log has no queries")
    expect run_command("plan t log --min-size 0").exit_code == 2
    expect not output("show t").contains("planned")
  })
}

test "a rewrite goes on where it stopped, and then queries skip files" with scenarios {
  with_planned_catalog(() => {
    expect output("rewrite t --steps 1") == "copied 8 of 8 rows\n"
    expect output(every_row) == catalog
    expect output("rewrite t") == "finished: 8 rows in 3 files\n"
    expect output("rewrite t") == "no rewrite is planned\n"
    expect read_file_bytes("t/layout-0/leaf-0") is none
    expect ids("id > 0") == "1 2 3 4 5 6 7 8" and ids("freq is blank") == "5"

    // A skipped file really isn't read.
    write_file("t/layout-1/leaf-1", "")
    expect run_command("query t freq>1600 --count") == CommandResult {
      stdout: "3\n",
      stderr: "3 rows matched; skipped 1 of 3 files and 50.0% of the rows (predicted 50.0%)\n",
    }
  })
}

table Action | arguments: Str {
  rewrite    | "rewrite t --step-rows 1"
  append     | "append t two_more.csv"
  delete     | "delete t 'id in (2, 8)'"
  update     | "update t 'id in (2, 8)' --set freq=1"
  replan     | "plan t log --min-size 4 --discard"
  query      | "query t id>0"
  verify     | "verify t"
}

test "whatever fails in a rewrite or an append, no row is lost or doubled" with scenarios {
  set_time_limit(120s)
  action = each(Action.rewrite, Action.append)
  with_partial_rewrite(() => check_all_or_nothing(action.arguments, reads: [every_row, "verify t"]))
}

// Each changes a row that has been copied, and one that hasn't.
test "whatever fails, a delete or an update happens wholly or not at all" with scenarios {
  set_time_limit(120s)
  action = each(Action.delete, Action.update)
  with_partial_rewrite(() => check_all_or_nothing(action.arguments, reads: [
    every_row,
    "show t",
    "verify t",
  ]))
}

// Each append adds a block, so the one file has three, and each takes a step to copy.
fn with_three_blocks(scene: fn()) {
  with_planned_catalog(() => {
    _ = output("append t two_more.csv")
    _ = output("append t -", header + "10,M1,1421,70,20\n11,M1,4830,5,20\n")
    scene()
  })
}

test "a rewrite stops between two blocks of a file, and goes on from there" with scenarios {
  with_three_blocks(() => {
    before = output(every_row)
    for copied in [8, 10, 12] {
      expect output("rewrite t --steps 1 --step-rows 1") == "copied {copied} of 12 rows\n"
      expect output(every_row) == before
    }

    expect output("rewrite t") == "finished: 12 rows in 3 files\n"
    expect output(every_row).lines().sorted() == before.lines().sorted()
  })
}

test "whatever fails between two blocks of a file, no row is lost or doubled" with scenarios {
  set_time_limit(120s)
  with_three_blocks(() => check_all_or_nothing(Action.rewrite.arguments, reads: [
    every_row,
    "verify t",
  ]))
}

// The first step reads two of three blocks, and writes two to one leaf, so its write can be torn
// between them.
test "whatever fails in a step of several full blocks, no row is lost or doubled" with scenarios {
  set_time_limit(120s)
  with_catalog_files(() => {
    _ = output("load t -", "id\n" + List.filled_by(2001, at => "{at + 1}\n").join(""))
    write_file("log", "id <= 1001")
    _ = output("plan t log")
    check_all_or_nothing("rewrite t --step-rows 1001", reads: [
      "query t id>1995 --count",
      "verify t",
    ])
  })
}

test "whatever fails, a plan is replaced whole or not at all" with scenarios {
  with_partial_rewrite(() => check_all_or_nothing(Action.replan.arguments, reads: [
    every_row,
    "show t",
  ]))
}

test "two commands at once act as if one ran after the other" (first: Action, second: Action)
    with scenarios {
  set_time_limit(120s)
  with_partial_rewrite(() => check_concurrent(first.arguments, second.arguments, reads: [
    every_row,
    "show t",
  ]))
}

test "verify finds damage to an unfinished rewrite's file" with scenarios {
  with_planned_catalog(() => {
    _ = output("rewrite t --steps 1")
    write_file("t/layout-1/leaf-2", "")
    expect run_command("verify t") == refused("the table's file layout-1/leaf-2 is damaged")
  })
}

test "a damaged new file never replaces the old ones" with scenarios {
  with_planned_catalog(() => {
    _ = output("rewrite t --steps 1")
    write_file("t/layout-1/leaf-2", "")
    expect run_command("rewrite t") == refused("the table's file layout-1/leaf-2 is damaged")
    expect output(every_row) == catalog

    expect run_command("plan t log")
      == refused("a rewrite is partly done: finish it, or pass --discard")
    _ = output("plan t log --min-size 4 --discard")
    expect read_file_bytes("t/layout-1/leaf-2") is none
    expect output("rewrite t") == "copied 8 of 8 rows\nfinished: 8 rows in 2 files\n"
  })
}

test "rows that are appended during a rewrite are in both layouts" with scenarios {
  with_partial_rewrite(() => {
    expect output("append t two_more.csv") == "appended 2 rows\n"
    expect ids("freq = 1665 or freq = 1420") == "0.5 9"
    expect output("rewrite t") == "copied 10 of 10 rows\nfinished: 10 rows in 2 files\n"
    expect ids("id > 0") == "0.5 1 2 3 4 5 6 7 8 9"
  })
}

test "an append with one bad row adds nothing" with scenarios {
  with_loaded_catalog(() => {
    expect run_command("append t -", two_more + "10,M1,high,1,1\n")
      == refused("line 4 of the CSV: freq has to be a number")
    expect run_command("append t -", "id\n9\n")
      == refused("the CSV's header isn't the same as the table's")
    expect output(every_row) == catalog
  })
}

test "explain names the step of the path that rules each file out" with scenarios {
  with_planned_catalog(() => {
    _ = output("rewrite t")
    expect output("explain t 'freq > 1600 and limit < elev'") == """
      skip leaf 0 (2 rows), where elev < limit OR elev IS BLANK OR limit IS BLANK
      skip leaf 1 (4 rows), where freq < 1500
      read leaf 2 (2 rows)

      """
  })
}

test "the report's actual savings follow the table, and its predictions the sample" with scenarios {
  with_planned_catalog(() => {
    for command in ["rewrite t", "append t two_more.csv"] { _ = output(command) }
    expect output("report t log") == """
      matched  files skipped  predicted  actual  ideal  query
            5            2/3      50.0%   50.0%  50.0%  freq < 1500
            1            2/3      50.0%   50.0%  90.0%  freq < 1500 AND elev >= limit
            3            1/3      25.0%   30.0%  70.0%  elev < limit
            9            5/9      41.6%   43.3%  70.0%  (total)

      """
  })
}

test "a table with no rows can be planned, rewritten and added to" with scenarios {
  with_catalog_files(() => {
    _ = output("load t - --text source", header)
    expect output("plan t log").contains("planned 1 file from a sample of 0 rows")
    expect output("rewrite t") == "finished: 0 rows in 1 file\n"
    expect output(every_row) == header
    _ = output("append t catalog.csv")
    expect output(every_row) == catalog
  })
}

test "of two loads at once, one makes the table" with scenarios {
  with_catalog_files(() => check_concurrent("load t catalog.csv", "load t two_more.csv", reads: [
    every_row,
  ]))
}

test "show, explain, report and verify describe a table through its rewrite" with scenarios {
  rows = """
    id,freq,elevation,horizon,flag
    1,1420.4,45,20,ok
    2,1612.2,15,20,rfi
    3,327.4,N/A,20,
    4,1420.1,12,10,cal
    5,4829.7,60,30,ok
    6,1665.4,8,30,cal
    7,1420.3,5,10,ok
    8,,20,,ok

    """
  with_catalog_files(() => {
    expect output("load t -", rows) == "loaded 8 rows\n"
    write_file(
      "log",
      """
        elevation < horizon
        # asked twice, so it counts twice
        freq < 1500

        freq < 1500

        """,
    )
    expect output("plan t log --min-size 2") == """
      if freq < 1500
        leaf 1: 4 sampled
      else if elevation < horizon
        leaf 2: 2 sampled
      else leaf 0: 2 sampled
      planned 3 files from a sample of 8 rows
      the log's queries are predicted to skip 41.6% of the rows

      """
    expect output("rewrite t --steps 1") == "copied 8 of 8 rows\n"
    expect output("show t") == """
      columns: id (number), freq (number), elevation (number), horizon (number), flag (text)
      8 rows in 1 file
      leaf 0: 8 rows
      planned: 3 files, with 8 rows copied so far
      if freq < 1500
        leaf 1: 4 rows
      else if elevation < horizon
        leaf 2: 2 rows
      else leaf 0: 2 rows

      """
    expect output("rewrite t") == "finished: 8 rows in 3 files\n"
    expect output("explain t 'freq IN (1612.2, 4829.7) AND horizon <= elevation'") == """
      read leaf 0 (2 rows)
      skip leaf 1 (4 rows), where freq < 1500
      skip leaf 2 (2 rows), where elevation < horizon

      """
    write_file("later.log", "freq IS NULL\nhorizon > elevation\nflag NOT IN ('ok', 'rfi')\n")
    expect output("report t later.log") == """
      matched  files skipped  predicted  actual  ideal  query
            1            1/3      50.0%   50.0%  87.5%  freq IS BLANK
            3            1/3      25.0%   25.0%  62.5%  horizon > elevation
            2            0/3       0.0%    0.0%  75.0%  flag != 'ok' AND flag != 'rfi'
            6            2/9      25.0%   25.0%  75.0%  (total)

      """
    expect output("verify t") == "verified 8 rows\n"
  })
}
