// Deletes and updates, through the real main.
import server/scenarios { CommandResult, read_file_bytes, run_command, write_file }
import ./machine {
  catalog, contents, files_in, header, ids, on_machine, output, refused, with_partial_rewrite,
  with_rewritten_catalog,
}

// The files that have come, gone or changed.
fn changed_since(before: Map<Text, List<u8>>) -> List<Text> {
  after = files_in("t")
  names = Set.of(before.keys() + after.keys()).keys()
  names.filter(name => before.get(name) != after.get(name)).sorted()
}

fn flip_last_byte(path: Str) {
  var changed = contents(path)
  changed[changed.size - 1] ^= 1
  write_file(path, changed)
}

test "delete takes the rows that a query gives, and leaves those with blanks" with scenarios {
  with_rewritten_catalog(() => {
    expect output("delete t 'not elev < limit'") == "deleted 3 rows\n"
    expect ids("id > 0") == "2 3 5 6 7"
    expect output("delete t id=3") == "deleted 1 row\n"
    expect output("query t id>0")
      == header + "2,\"Cas A, core\",1665.4,15,20\n5,,,10,30\n6,M33,1419,25,30\n7,M33,1421,80,\n"
    expect output("verify t") == "verified 4 rows\n"
  })
}

test "a delete with no match, or a bad condition, writes nothing" with scenarios {
  with_rewritten_catalog(() => {
    before = files_in("t")
    expect output("delete t id=99") == "deleted 0 rows\n"
    expect run_command("delete t flux>1")
      == refused("line 1, column 1: there's no column named flux")
    expect run_command("delete t").exit_code == 2
    expect changed_since(before).is_empty()
  })
}

test "delete replaces just the files that lose a row, and the counts follow" with scenarios {
  with_rewritten_catalog(() => {
    before = files_in("t")
    _ = output("delete t id=6")
    expect changed_since(before) == ["layout-1/leaf-1", "layout-1/leaf-1.v1", "manifest"]
    expect read_file_bytes("t/layout-1/leaf-1") is none
    expect output("show t").contains("7 rows in 3 files\nif freq < 1500\n  leaf 1: 3 rows\n")
    expect run_command("query t freq>1600 --count").stderr
      == "3 rows matched; skipped 1 of 3 files and 42.8% of the rows (predicted 50.0%)\n"
  })
}

test "a table with every row deleted keeps its columns and tree, and takes appends" with scenarios {
  with_rewritten_catalog(() => {
    shown = output("show t")
    expect output("delete t id>0") == "deleted 8 rows\n"
    expect files_in("t").keys().sorted() == ["lock", "manifest"]
    expect output("query t id>0") == header and output("verify t") == "verified 0 rows\n"
    _ = output("append t -", catalog)
    expect output("show t") == shown and output("verify t") == "verified 8 rows\n"
  })
}

test "a rewrite keeps its progress through a delete, and brings no row back" with scenarios {
  with_partial_rewrite(() => {
    before = files_in("t")
    expect output("delete t 'id in (2, 8)'") == "deleted 2 rows\n"
    expect not changed_since(before).has("layout-2/leaf-0")
    expect output("show t").contains("planned: 2 files, with 1 row copied so far\n")
    expect output("verify t") == "verified 6 rows\n"
    expect output("rewrite t") == "copied 6 of 6 rows\nfinished: 6 rows in 2 files\n"
    expect ids("id > 0") == "1 3 4 5 6 7"
  })
}

test "a rewrite that stopped inside a file goes on from the same row" with scenarios {
  with_rewritten_catalog(() => {
    for id in [9, 10] { _ = output("append t -", header + "{id},M1,,,\n") }
    _ = output("plan t later --min-size 1")
    expect output("rewrite t --steps 1 --step-rows 3") == "copied 3 of 10 rows\n"
    (gone, copied) = each(("2", 2), ("9", 2), ("10", 3), ("2, 5, 9", 0), ("9, 10", 2))
    expected = ids("id not in ({gone})")
    _ = output("delete t 'id in ({gone})'")
    expect output("show t").contains("with {copied} rows copied so far")
    _ = output("rewrite t --step-rows 1")
    expect ids("id > 0") == expected
  })
}

test "a delete writes nothing if a file that it needs is damaged" with scenarios {
  with_partial_rewrite(() => {
    name = each("layout-1/leaf-0", "layout-1/leaf-2", "layout-2/leaf-1")
    if each(true, false) { flip_last_byte("t/{name}") } else { write_file("t/{name}", "") }
    before = files_in("t")
    expect run_command("delete t id=2") == refused("the table's file {name} is damaged")
    expect changed_since(before).is_empty()
  })
}

test "a delete doesn't need a file that the query skips, but its clean-up does" with scenarios {
  with_rewritten_catalog(() => {
    sound = files_in("t")["layout-1/leaf-1"]
    write_file("t/layout-1/leaf-1", "")
    expect run_command("delete t freq>4000") == CommandResult {
      stdout: "deleted 1 row\n",
      stderr: "old files are left for later: the table's file layout-1/leaf-1 is damaged\n",
    }

    write_file("t/layout-1/leaf-1", sound)
    expect files_in("t").has("layout-1/leaf-2")
    _ = output(each("delete t id=99", "plan t log", "rewrite t"))
    expect not files_in("t").has("layout-1/leaf-2") and ids("id > 0") == "1 2 3 5 6 7 8"
  })
}

test "a delete holds through a rewrite, and an updated row is then found in its new leaf"
    with scenarios {
  rows = "id,freq,elevation,flag\n1,1420.4,45,ok\n2,1612.2,30,rfi\n3,327.4,N/A,\n"
    + "4,1420.1,12,rfi\n5,4829.7,60.0,ok\n6,1665.4,8,wind\n"
  on_machine(() => {
    write_file("log", "flag = 'rfi'\n")
    expect output("load obs -", rows) == "loaded 6 rows\n"
    expect output("plan obs log --min-size 2").starts_with("if flag = 'rfi'\n  leaf 1: 2 sampled\n")
    expect output("rewrite obs --steps 1") == "copied 6 of 6 rows\n"
    expect output(`delete obs "flag != 'ok'"`) == "deleted 3 rows\n"
    expect output("rewrite obs") == "finished: 3 rows in 2 files\n"
    expect run_command(`update obs "id = 5" --set "flag = 'rfi'" --set "elevation = 'high'"`)
      == refused("line 1, column 13: elevation has to be a number or BLANK")

    values = `--set "flag = 'rfi'" --set "elevation = blank" --set "freq = 1420.40"`
    expect output("update obs 'freq BETWEEN 1419 AND 1421' {values}") == "updated 1 row\n"
    ended = run_command(`query obs "flag = 'rfi'"`)
    expect ended.stdout == "id,freq,elevation,flag\n1,1420.40,,rfi\n"
    expect ended.stderr.contains("skipped 1 of 2 files")
  })
}

test "an updated row moves to its new leaf, and no other file is written" with scenarios {
  with_rewritten_catalog(() => {
    before = files_in("t")
    expect output("update t id=4 --set elev=1.50") == "updated 1 row\n"
    expect output("query t elev<2") == header + "4,3C273,4.8e3,1.50,30\n"
    expect changed_since(before)
      == ["layout-1/leaf-0", "layout-1/leaf-2", "layout-1/leaf-2.v1", "manifest"]
    expect output("show t").ends_with("  leaf 2: 1 row\nelse leaf 0: 3 rows\n")
    expect output("verify t") == "verified 8 rows\n"
  })
}

test "a row counts once, even if it moves to a later leaf and still matches" with scenarios {
  with_rewritten_catalog(() => {
    expect output("update t id>0 --set freq=1600 --set elev=90") == "updated 8 rows\n"
    expect ids("freq = 1600 and elev = 90") == "1 2 3 4 5 6 7 8"
    expect output("verify t") == "verified 8 rows\n"
  })
}

test "a row that has the new values counts, but its file isn't written" with scenarios {
  with_rewritten_catalog(() => {
    before = files_in("t")
    expect output("update t limit=30 --set limit=30") == "updated 4 rows\n"
    expect output("update t id=99 --set limit=30") == "updated 0 rows\n"
    expect changed_since(before).is_empty()

    // The same number in another spelling is a change.
    expect output("update t freq=1420.4 --set freq=1420.4") == "updated 2 rows\n"
    expect output("query t freq=1420.4") == header + "3,M31,1420.4,,20\n1,M31,1420.4,62,20\n"
  })
}

test "a bad update writes nothing, whether or not a row matches" with scenarios {
  with_rewritten_catalog(() => {
    (before, condition) = (files_in("t"), each("id=1", "id=99"))
    expect run_command("update t {condition}").exit_code == 2
    for wrong in ["flux=1", "elev=2", "freq=inf", "source=5", `"source='1934'"`, "''"] {
      ended = run_command("update t {condition} --set elev=1 --set {wrong}")
      expect ended.exit_code == 1 and ended.stdout == ""
    }

    expect run_command("update t 'id =' --set elev=1").exit_code == 1
    expect changed_since(before).is_empty()
  })
}

test "a rewrite copies an updated row again, and brings no old value back" with scenarios {
  with_partial_rewrite(() => {
    expect output("update t 'id in (2, 8)' --set elev=1") == "updated 2 rows\n"
    expect output("show t").contains("planned: 2 files, with 1 row copied so far\n")
    expect output("verify t") == "verified 8 rows\n"
    expect output("rewrite t") == "copied 8 of 8 rows\nfinished: 8 rows in 2 files\n"
    expect ids("elev = 1") == "2 8" and ids("id > 0") == "1 2 3 4 5 6 7 8"
  })
}

test "no row moves to a damaged file" with scenarios {
  with_rewritten_catalog(() => {
    path = "t/layout-1/leaf-1"
    if each(true, false) { flip_last_byte(path) } else { write_file(path, "") }
    before = files_in("t")
    expect run_command("update t freq>4000 --set freq=1")
      == refused("the table's file layout-1/leaf-1 is damaged")
    expect changed_since(before).is_empty()
  })
}
