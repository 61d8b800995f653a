// A table whose files have been mixed up, as by a careless restore, is whole again once they're put
// back. No command that ran in between may have made that impossible.
import server/scenarios { read_file_bytes, remove_file, run_command, write_file }
import ./machine {
  catalog, contents, copy_file, header, ids, on_machine, output, refused, with_loaded_catalog,
  with_partial_rewrite, with_rewritten_catalog,
}

fn swap_files(one: Str, other: Str) {
  held = contents(one)
  copy_file(other, one)
  write_file(other, held)
}

test "a rewrite with an old manifest doesn't remove the only copy of the rows" with scenarios {
  with_rewritten_catalog(() => {
    swap_files("t/manifest", "old_manifest")
    ended = run_command("rewrite t")
    swap_files("t/manifest", "old_manifest")
    expect output("verify t") == "verified 8 rows\n"
    expect ended.exit_code == 1 and ended.stderr.contains("layout-0/leaf-0")
  })
}

test "an append cuts no rows off a file that's under the wrong name" with scenarios {
  with_rewritten_catalog(() => {
    swap_files("t/layout-1/leaf-1", "t/layout-1/leaf-2")
    ended = run_command("append t one_more.csv")
    swap_files("t/layout-1/leaf-1", "t/layout-1/leaf-2")
    expect ids("id > 0") == "1 2 3 4 5 6 7 8"
    expect ended == refused("the table's file layout-1/leaf-1 is damaged")
  })
}

const lost_manifest = "that folder has a table's files but no manifest: put it back, or remove them"

test "a load doesn't write over a table that has lost its manifest" with scenarios {
  on_machine(() => {
    _ = output("load t -", catalog)
    manifest = contents("t/manifest")
    remove_file("t/manifest")
    ended = run_command("load t -", "id\n9\n")
    write_file("t/manifest", manifest)
    expect output("query t id>0") == catalog
    expect ended == refused(lost_manifest)
  })
}

test "a load leaves alone whatever is in a first layout that it didn't begin" with scenarios {
  rows = "the rows of a table whose manifest is lost\n"
  on_machine(() => {
    write_file("t/lock", "")
    write_file("t/layout-0/leaf-0", rows)
    for _ in 0..2 {
      expect run_command("load t -", "id\n1\n") == refused(lost_manifest)
    }

    expect contents("t/layout-0/leaf-0") == rows.bytes
  })
}

test "a table that's restored over an unfinished load is safe once it has been written to"
    with scenarios {
  on_machine(() => {
    _ = output("load backup -", catalog)
    expect run_command("load t -", "id\n1\nx\n").exit_code == 1
    for name in ["manifest", "layout-0/leaf-0"] { copy_file("backup/{name}", "t/{name}") }

    _ = output("append t -", header)
    remove_file("t/manifest")
    expect run_command("load t -", "id\n1\n") == refused(lost_manifest)
  })
}

const leaf_files = [
  "t/layout-1/leaf-0",
  "t/layout-1/leaf-1",
  "t/layout-1/leaf-2",
  "t/layout-2/leaf-0",
  "t/layout-2/leaf-1",
]

test "whichever files change places, a command leaves every row for when they're put back"
    with scenarios {
  with_partial_rewrite(() => {
    _ = output("load other -", catalog.replace("M31", "M32"))
    leaf = each(0..leaf_files.size)
    (one, other) = each(
      (leaf_files[leaf], leaf_files[each(0..leaf_files.size)]),
      (leaf_files[leaf], "other/layout-0/leaf-0"),
      ("t/manifest", "old_manifest"),
      ("t/manifest", "other/manifest"),
    )

    swap_files(one, other)
    command =
      each("append t one_more.csv", "rewrite t", "plan t log --discard", "load t one_more.csv")
    is_appended = run_command(command).exit_code == 0 and command.starts_with("append")
    if [one, other].all(path => read_file_bytes(path) is not none) { swap_files(one, other) }

    _ = output("rewrite t")
    expect ids("id > 0") == "1 2 3 4 5 6 7 8" + if is_appended { " 9" } else { "" }
  })
}

test "whichever files change places, a delete or an update loses no other row" with scenarios {
  set_time_limit(120s)
  with_partial_rewrite(() => {
    _ = output("load other -", catalog.replace("M31", "M32"))
    leaf = each(0..leaf_files.size)
    (one, other) = each(
      (leaf_files[leaf], leaf_files[each(0..leaf_files.size)]),
      (leaf_files[leaf], "other/layout-0/leaf-0"),
      ("t/manifest", "old_manifest"),
    )

    swap_files(one, other)
    (command, after) = each(
      ("delete t id=2", "1 3 4 5 6 7 8"),
      ("update t 'id = 2 and freq > 1600' --set id=9 --set freq=1", "1 3 4 5 6 7 8 9"),
    )

    is_done = run_command(command).exit_code == 0
    if one != other { swap_files(one, other) }

    _ = output("rewrite t")
    expect ids("id > 0") == if is_done { after } else { "1 2 3 4 5 6 7 8" }
  })
}

// That manifest names a file that's gone, so it can't be what anyone meant to restore.
test "a manifest from before an update doesn't let the next one cut off the rows that moved"
    with scenarios {
  with_rewritten_catalog(() => {
    copy_file("t/manifest", "old_manifest")
    _ = output("update t id=2 --set freq=1")
    swap_files("t/manifest", "old_manifest")
    ended = run_command("update t 'freq > 4000 and elev >= limit' --set freq=2")
    swap_files("t/manifest", "old_manifest")
    expect output("verify t") == "verified 8 rows\n" and ids("freq < 3") == "2"
    expect ended.exit_code == 1 and ended.stderr.contains("layout-1/leaf-0")
  })
}

test "a manifest from before a delete doesn't let the next one write over a file's later version"
    with scenarios {
  with_rewritten_catalog(() => {
    copy_file("t/manifest", "old_manifest")
    unswept = contents("t/layout-1/leaf-1")
    _ = output("delete t 'id in (1, 2)'")
    write_file("t/layout-1/leaf-1", unswept)
    swap_files("t/manifest", "old_manifest")
    ended = run_command("delete t freq=1419")
    swap_files("t/manifest", "old_manifest")
    expect ids("id > 0") == "3 4 5 6 7 8"
    expect ended.exit_code == 1 and ended.stderr.contains("layout-1/leaf-0")
  })
}

test "with its manifest gone, no command changes a table, at any point in its life" with scenarios {
  life = ["append t one_more.csv", "plan t log --min-size 2", "rewrite t --steps 1", "rewrite t"]
  with_loaded_catalog(() => {
    for command in life[..each(0..=life.size)] { _ = output(command) }
    (before, manifest) = (output("query t id>0"), contents("t/manifest"))

    remove_file("t/manifest")
    for command in [
      "load t one_more.csv",
      "append t one_more.csv",
      "plan t log --discard",
      "rewrite t",
      "delete t id=1",
      "update t id=1 --set id=9",
    ] {
      expect run_command(command).exit_code == 1
    }

    write_file("t/manifest", manifest)
    expect output("query t id>0") == before
    _ = output("verify t")
  })
}

test "verify names whichever file has a changed byte" with scenarios {
  with_partial_rewrite(() => {
    path = leaf_files[each(0..leaf_files.size)]
    var changed = contents(path)
    at = each(0, changed.size / 2, changed.size - 1)
    changed[at] ^= 1
    write_file(path, changed)
    expect run_command("verify t")
      == refused("the table's file {path.trim_prefix("t/")} is damaged")
  })
}
