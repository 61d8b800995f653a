// A list of ids as a cut and as a query, through the real main.
import server/scenarios { CommandResult, run_command, write_file }
import ./machine { on_machine, output }

const catalog = """
  id,name,flux
  1,café,0.5
  2,café,1.18
  3,tea,0.7
  4,café,2
  ,café,3
  6,,4
  7,cafe,5
  8,café,6

  """

const skipped_half =
  "2 rows matched; skipped 1 of 2 files and 50.0% of the rows (predicted 50.0%)\n"

test "a list is one cut, which other lists skip by however they're spelled" with scenarios {
  on_machine(() => {
    write_file("log", "id IN (2, 4, 6, 8)\n")
    expect output("load obs -", catalog) == "loaded 8 rows\n"
    expect output("plan obs log --min-size 2") == """
      if id = 2 OR id = 4 OR id = 6 OR id = 8
        leaf 1: 4 sampled
      else leaf 0: 4 sampled
      planned 2 files from a sample of 8 rows
      the log's queries are predicted to skip 50.0% of the rows

      """
    expect output("rewrite obs") == "copied 8 of 8 rows\nfinished: 8 rows in 2 files\n"
    expect run_command("query obs 'id NOT IN (8, 6.0, 4, 2e0, 1)'")
      == CommandResult { stdout: "id,name,flux\n3,tea,0.7\n7,cafe,5\n", stderr: skipped_half }
    expect run_command("query obs 'id IN (8, 4.0, 8)' --count")
      == CommandResult { stdout: "2\n", stderr: skipped_half }
    expect output(`delete obs "name != 'café'"`) == "deleted 2 rows\n"
  })
}
