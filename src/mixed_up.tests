// A table whose files have been mixed up, as by a careless restore, is whole again once they're put
// back. No command that ran in between may have made that impossible.
import server/scenarios { read_file_bytes, run_command, write_file }
import ./machine { catalog, header, ids, log, output, refused }
import ./main

// The table t has three files in layout-1, and old_manifest is from before they were made.
fn with_rewritten_table(scene: fn()) {
  files: List<(Str, [u8])> = [("log", log), ("more.csv", header + "9,W3,1665,50,20\n")]
  scenarios.run(main.main, autostart: false, files: files, () => {
    _ = output("load t -", catalog)
    write_file("old_manifest", contents("t/manifest"))
    for command in ["plan t log --min-size 2", "rewrite t"] { _ = output(command) }
    scene()
  })
}

fn contents(path: Str) -> List<u8> { read_file_bytes(path) else panic("{path} is missing") }

fn swap_files(one: Str, other: Str) {
  held = contents(one)
  write_file(one, contents(other))
  write_file(other, held)
}

test "a rewrite with an old manifest doesn't remove the only copy of the rows" with scenarios {
  with_rewritten_table(() => {
    swap_files("t/manifest", "old_manifest")
    ended = run_command("rewrite t")
    swap_files("t/manifest", "old_manifest")
    expect output("verify t") == "verified 8 rows\n"
    expect ended.exit_code == 1 and ended.stderr.contains("layout-0/leaf-0")
  })
}

test "an append cuts no rows off a file that's under the wrong name" with scenarios {
  with_rewritten_table(() => {
    swap_files("t/layout-1/leaf-1", "t/layout-1/leaf-2")
    ended = run_command("append t more.csv")
    swap_files("t/layout-1/leaf-1", "t/layout-1/leaf-2")
    expect ids("id > 0") == "1 2 3 4 5 6 7 8"
    expect ended == refused("the table's file layout-1/leaf-1 is damaged")
  })
}
