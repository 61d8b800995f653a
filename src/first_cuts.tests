// Plans with --first, through the real main.
import server/scenarios { CommandResult, read_file_bytes, run_command, write_file }
import ./machine { ids, on_machine, output, refused }

const flagged_rows = """
  id,freq,elevation,flag
  1,1420.4,45,ok
  2,1612.2,30,rfi
  3,327.4,N/A,
  4,1420.1,12,cal
  5,4829.7,60,ok
  6,1665.4,8,cal
  7,1420.3,50,ok
  8,1612.0,20,ok

  """

const plan = "plan t log --min-size 2"

fn with_flagged_rows(scene: fn()) {
  on_machine(() => {
    write_file("log", "elevation < 35\n")
    expect output("load t -", flagged_rows) == "loaded 8 rows\n"
    scene()
  })
}

test "a plan begins with a cut that the log doesn't have, and queries then skip by it"
    with scenarios {
  with_flagged_rows(() => {
    expect output(plan + ` --first "flag = 'cal'"`) == """
      if flag = 'cal'
        leaf 1: 2 sampled
      else if elevation < 35
        leaf 2: 2 sampled
      else leaf 0: 4 sampled
      planned 3 files from a sample of 8 rows
      the log's queries are predicted to skip 50.0% of the rows

      """
    expect run_command(plan + ` --first "band = 'L'"`)
      == refused(`--first "band = 'L'": line 1, column 1: there's no column named band`)
    expect output("rewrite t") == "copied 8 of 8 rows\nfinished: 8 rows in 3 files\n"
    expect run_command(`query t "flag = 'cal'"`) == CommandResult {
      stdout: "id,freq,elevation,flag\n4,1420.1,12,cal\n6,1665.4,8,cal\n",
      stderr: "2 rows matched; skipped 2 of 3 files and 75.0% of the rows (predicted 75.0%)\n",
    }
  })
}

test "an AND is one cut, and a row with a blank takes its else side" with scenarios {
  with_flagged_rows(() => {
    expect output(plan + ` --first "freq > 1000 AND flag != 'cal'"`) == """
      if freq > 1000 AND flag != 'cal'
        if elevation < 35
          leaf 2: 2 sampled
        else leaf 1: 3 sampled
      else leaf 0: 3 sampled
      planned 3 files from a sample of 8 rows
      the log's queries are predicted to skip 37.5% of the rows

      """
    _ = output("rewrite t")
    expect ids("flag is blank") == "3" and ids("id > 0") == "1 2 3 4 5 6 7 8"
    expect output("explain t 'flag is blank'").lines().map(line => line.cut_text(" (").0)
      == ["read leaf 0", "skip leaf 1", "skip leaf 2"]
  })
}

test "first cuts come in the order given, and a later plan doesn't remember them" with scenarios {
  with_flagged_rows(() => {
    expect output(plan + ` --first "flag = 'cal'" --first "freq BETWEEN 1419 AND 1613"`) == """
      if flag = 'cal'
        leaf 1: 2 sampled
      else if freq >= 1419 AND freq <= 1613
        if elevation < 35
          leaf 3: 2 sampled
        else leaf 2: 2 sampled
      else leaf 0: 2 sampled
      planned 4 files from a sample of 8 rows
      the log's queries are predicted to skip 25.0% of the rows

      """
    if each(true, false) { _ = output("rewrite t") }
    expect output(plan) == """
      if elevation < 35
        leaf 1: 4 sampled
      else leaf 0: 4 sampled
      planned 2 files from a sample of 8 rows
      the log's queries are predicted to skip 50.0% of the rows

      """
  })
}

test "a first cut may begin with a minus sign" with scenarios {
  with_flagged_rows(() => {
    expect output(plan + " --first '-1 < elevation and id > 4'")
      .starts_with("if elevation > -1 AND id > 4\n")
  })
}

table Mistake | condition: Str | reason: Str {
  empty       | ""             | "line 1, column 1: expected a column or a value"
  cut_short   | "id >"         | "line 1, column 5: expected a column or a value"
  mixed       | "flag = 1"     | "line 1, column 8: a number can't be compared with text"
  few         | "id <= 3"      | "its sides would have 1 and 5 sampled rows, but --min-size is 2"
  most        | "id < 8"       | "its sides would have 5 and 1 sampled rows, but --min-size is 2"
  repeated    | "id <= 2"      | "its sides would have 0 and 6 sampled rows, but --min-size is 2"
}

test "a refused plan names the cut, and leaves the earlier plan and its progress" with scenarios {
  with_flagged_rows(() => {
    _ = output(plan)
    if each(true, false) { _ = output("rewrite t --steps 1") }
    files = ["t/manifest", "t/layout-1/leaf-0", "t/layout-1/leaf-1"]
    before = files.map(path => read_file_bytes(path))
    for mistake in Mistake.all {
      expect run_command("{plan} --discard --first 'id <= 2' --first '{mistake.condition}'")
        == refused("--first \"{mistake.condition}\": {mistake.reason}")
      expect files.map(path => read_file_bytes(path)) == before
    }

    expect output("rewrite t").ends_with("finished: 8 rows in 2 files\n")
  })
}

test "a first cut needs a log with queries, and --discard if a rewrite has begun" with scenarios {
  with_flagged_rows(() => {
    write_file("empty", each("", "# nothing yet\n"))
    expect run_command("plan t empty --min-size 2 --first id>4")
      == refused("the log has no queries")
    for command in [plan, "rewrite t --steps 1"] { _ = output(command) }
    expect run_command(plan + " --first id>4")
      == refused("a rewrite is partly done: finish it, or pass --discard")
    expect output(plan + " --first id>4 --discard").starts_with("if id > 4\n")
  })
}

test "plan's help shows --first" with scenarios {
  with_flagged_rows(() => { expect output("plan --help").contains("--first CONDITION") })
}
