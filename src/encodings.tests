// Text on the command line is taken as the bytes that were written, or refused.
import shlex
import system
import server/scenarios { CommandResult, read_file_bytes, run_command, write_file }
import ./machine { ids, on_machine, output, refused }

// The table t has these rows of an id and a name.
fn with_names(rows: Str, scene: fn()) {
  on_machine(() => {
    write_file("log", "id = 1")
    _ = output("load t -", "id,name\n{rows}")
    scene()
  })
}

// Runs a command whose last argument is these bytes.
fn run_with(command: Str, argument: [u8]) -> CommandResult {
  run_command("{command} {shlex.join([system.decode_file_name(argument)])}")
}

test "a delete from a Latin-1 script is refused" with scenarios {
  with_names("1,café\n2,tea\n", () => {
    expect run_with("delete t", concat(["name != 'caf", [0xe9], "'"]))
      == refused("the condition isn't valid UTF-8")
    expect ids("id > 0") == "1 2"
  })
}

// A byte that isn't UTF-8 arrives in an argument as an escape, which is also a real character.
table Piece | bytes: [u8] {
  ascii     | [0x61]
  accented  | [0xc3, 0xa9]
  latin1    | [0xe9]
  lead      | [0xc3]
  trail     | [0xa9]
  surrogate | [0xed, 0xa0, 0x80]
  escape    | [0xf4, 0x8f, 0xbb, 0xa9]
}

test "wherever text is given, it means just its bytes, or is refused" with scenarios {
  word = concat([each(Piece.all).bytes, each(Piece.all).bytes])
  stored = if word.utf8() is some(text) { copy text } else { system.decode_file_name(word) }
  condition = concat(["name = '", word, "'"])
  with_names("1,{stored}\n2,tea\n", () => {
    write_file("in.csv", "{stored}\n1\n")
    for (command, argument, printed) in [
      ("query t --count", condition, "1\n"),
      ("explain t", condition, "read leaf 0 (2 rows)\n"),
      ("plan t log --min-size 1 --first", condition, "  leaf 1: 1 sampled\n"),
      ("update t --set id=3", condition, "updated 1 row\n"),
      ("update t id=2 --set", condition, "updated 1 row\n"),
      ("delete t", condition, "deleted 2 rows\n"),
      ("load u in.csv --text", word, "loaded 1 row\n"),
    ] {
      before = read_file_bytes("t/manifest")
      ended = run_with(command, argument)
      if word.utf8() is not none {
        expect ended.exit_code == 0 and ended.stdout.contains(printed)
      } else {
        expect ended.exit_code == 1 and ended.stdout == "" and ended.stderr.contains("UTF-8")
        expect read_file_bytes("t/manifest") == before and read_file_bytes("u/manifest") is none
      }
    }
  })
}

// An earlier release planned this with a first cut of `name < 'café'` in Latin-1, and began to
// rewrite it. The names are café, tea, a blank and cab.
const latin1_cut = embed "latin1_cut/"

test "a table that was planned with a cut that isn't UTF-8 still works" with scenarios {
  on_machine(() => {
    for (name, contents) in latin1_cut { write_file("t/{name}", contents) }
    _ = output("append t -", "id,name\n5,café\n")
    expect output("rewrite t").ends_with("finished: 5 rows in 2 files\n")
    expect output("explain t \"name = 'café'\"").starts_with("skip leaf 0 (2 rows), where name >=")
    expect ids("name = 'café'") == "1 5" and ids("name != 'café'") == "2 4"
    expect output("delete t \"name = 'café'\"") == "deleted 2 rows\n"
    expect output("verify t") == "verified 3 rows\n"
  })
}
