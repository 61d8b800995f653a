// Deletes, through the real main.
import io
import server/scenarios { CommandResult, main_host, read_file_bytes, run_command, write_file }
import ./machine { catalog, header, ids, log, output, refused }
import ./main

// The ids in the table's leaves are 2 and 5, then 1, 3, 6 and 7, and then 4 and 8.
fn with_table(scene: fn()) {
  scenarios.run(main.main, autostart: false, files: [("log", log), ("later", "id <= 4")], () => {
    _ = output("load t -", catalog)
    for command in ["plan t log --min-size 2", "rewrite t"] { _ = output(command) }
    scene()
  })
}

// Leaf 0 has been copied into a layout whose leaf 1 has the ids up to 4.
fn with_partial_rewrite(scene: fn()) {
  with_table(() => {
    _ = output("plan t later --min-size 1")
    expect output("rewrite t --steps 1 --step-rows 1") == "copied 2 of 8 rows\n"
    scene()
  })
}

// The contents of each file in the table's folder, by name.
fn snapshot() -> Map<Text, List<u8>> {
  entries = main_host().run_function(() => io.walk("t", _ => true))
  Map.of_pairs(entries.filter_map(entry => (entry.name, try read_file_bytes("t/{entry.name}"))))
}

// The files that have come, gone or changed.
fn changed_since(before: Map<Text, List<u8>>) -> List<Text> {
  after = snapshot()
  names = Set.of(before.keys() + after.keys()).keys()
  names.filter(name => before.get(name) != after.get(name)).sorted()
}

fn flip_last_byte(path: Str) {
  var contents = read_file_bytes(path) else panic("{path} is missing")
  contents[contents.size - 1] ^= 1
  write_file(path, contents)
}

test "delete takes the rows that a query gives, and leaves those with blanks" with scenarios {
  with_table(() => {
    expect output("delete t 'not elev < limit'") == "deleted 3 rows\n"
    expect ids("id > 0") == "2 3 5 6 7"
    expect output("delete t id=3") == "deleted 1 row\n"
    expect output("query t id>0")
      == header + "2,\"Cas A, core\",1665.4,15,20\n5,,,10,30\n6,M33,1419,25,30\n7,M33,1421,80,\n"
    expect output("verify t") == "verified 4 rows\n"
  })
}

test "a delete with no match, or a bad condition, writes nothing" with scenarios {
  with_table(() => {
    before = snapshot()
    expect output("delete t id=99") == "deleted 0 rows\n"
    expect run_command("delete t flux>1")
      == refused("line 1, column 1: there's no column named flux")
    expect run_command("delete t").exit_code == 2
    expect changed_since(before).is_empty()
  })
}

test "delete replaces just the files that lose a row, and the counts follow" with scenarios {
  with_table(() => {
    before = snapshot()
    _ = output("delete t id=6")
    expect changed_since(before) == ["layout-1/leaf-1", "layout-1/leaf-1.v1", "manifest"]
    expect read_file_bytes("t/layout-1/leaf-1") is none
    expect output("show t").contains("7 rows in 3 files\nif freq < 1500\n  leaf 1: 3 rows\n")
    expect run_command("query t freq>1600 --count").stderr
      == "3 rows matched; skipped 1 of 3 files and 42.8% of the rows (predicted 50.0%)\n"
  })
}

test "a table with every row deleted keeps its columns and tree, and takes appends" with scenarios {
  with_table(() => {
    shown = output("show t")
    expect output("delete t id>0") == "deleted 8 rows\n"
    expect snapshot().keys().sorted() == ["lock", "manifest"]
    expect output("query t id>0") == header and output("verify t") == "verified 0 rows\n"
    _ = output("append t -", catalog)
    expect output("show t") == shown and output("verify t") == "verified 8 rows\n"
  })
}

test "a rewrite keeps its progress through a delete, and brings no row back" with scenarios {
  with_partial_rewrite(() => {
    before = snapshot()
    expect output("delete t 'id in (2, 8)'") == "deleted 2 rows\n"
    expect not changed_since(before).has("layout-2/leaf-0")
    expect output("show t").contains("planned: 2 files, with 1 row copied so far\n")
    expect output("verify t") == "verified 6 rows\n"
    expect output("rewrite t") == "copied 6 of 6 rows\nfinished: 6 rows in 2 files\n"
    expect ids("id > 0") == "1 3 4 5 6 7"
  })
}

test "a rewrite that stopped inside a file goes on from the same row" with scenarios {
  with_table(() => {
    for id in [9, 10] { _ = output("append t -", header + "{id},M1,,,\n") }
    _ = output("plan t later --min-size 1")
    expect output("rewrite t --steps 1 --step-rows 3") == "copied 3 of 10 rows\n"
    (gone, copied) = each(("2", 2), ("9", 2), ("10", 3), ("2, 5, 9", 0), ("9, 10", 2))
    expected = ids("id not in ({gone})")
    _ = output("delete t 'id in ({gone})'")
    expect output("show t").contains("with {copied} rows copied so far")
    _ = output("rewrite t --step-rows 1")
    expect ids("id > 0") == expected
  })
}

test "a delete writes nothing if a file that it needs is damaged" with scenarios {
  with_partial_rewrite(() => {
    name = each("layout-1/leaf-0", "layout-1/leaf-2", "layout-2/leaf-1")
    if each(true, false) { flip_last_byte("t/{name}") } else { write_file("t/{name}", "") }
    before = snapshot()
    expect run_command("delete t id=2") == refused("the table's file {name} is damaged")
    expect changed_since(before).is_empty()
  })
}

test "a delete doesn't need a file that the query skips, but its clean-up does" with scenarios {
  with_table(() => {
    sound = snapshot()["layout-1/leaf-1"]
    write_file("t/layout-1/leaf-1", "")
    expect run_command("delete t freq>4000") == CommandResult {
      stdout: "deleted 1 row\n",
      stderr: "old files are left for later: the table's file layout-1/leaf-1 is damaged\n",
    }

    write_file("t/layout-1/leaf-1", sound)
    expect snapshot().has("layout-1/leaf-2")
    _ = output(each("delete t id=99", "plan t log", "rewrite t"))
    expect not snapshot().has("layout-1/leaf-2") and ids("id > 0") == "1 2 3 5 6 7 8"
  })
}
