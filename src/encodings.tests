// Text on the command line is taken as the bytes that were written, or refused.
import shlex
import system
import server/scenarios { CommandResult, run_command, write_file }
import ./machine { ids, output, refused }
import ./main

fn with_table(rows: Str, scene: fn()) {
  scenarios.run(main.main, autostart: false, files: [("log", "id = 1")], () => {
    _ = output("load t -", "id,name\n{rows}")
    scene()
  })
}

// Runs a command whose last argument is these bytes.
fn run_with(command: Str, argument: [u8]) -> CommandResult {
  run_command("{command} {shlex.join([system.decode_file_name(argument)])}")
}

test "a delete from a Latin-1 script is refused" with scenarios {
  with_table("1,café\n2,tea\n", () => {
    expect run_with("delete t", concat(["name != 'caf", [0xe9], "'"]))
      == refused("the condition isn't valid UTF-8")
    expect ids("id > 0") == "1 2"
  })
}

// An earlier release planned this with a first cut of `name < 'café'` in Latin-1, and began to
// rewrite it. The names are café, tea, a blank and cab.
const latin1_cut = embed "latin1_cut/"

test "a table that was planned with a cut that isn't UTF-8 still works" with scenarios {
  scenarios.run(main.main, autostart: false, () => {
    for (name, contents) in latin1_cut { write_file("t/{name}", contents) }
    _ = output("append t -", "id,name\n5,café\n")
    expect output("rewrite t").ends_with("finished: 5 rows in 2 files\n")
    expect output("explain t \"name = 'café'\"").starts_with("skip leaf 0 (2 rows), where name >=")
    expect ids("name = 'café'") == "1 5" and ids("name != 'café'") == "2 4"
    expect output("delete t \"name = 'café'\"") == "deleted 2 rows\n"
    expect output("verify t") == "verified 3 rows\n"
  })
}
