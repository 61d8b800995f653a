// A file that queries read has lost its end, so an old file may be the last sound copy of its rows.
import io
import server/scenarios {
  CommandResult, main_host, read_file_bytes, run_command, start_command, write_file,
}
import ./frame
import ./machine { contents, on_machine, output, refused }

// The ids up to `half` are in layout-1/leaf-1, and as many more in leaf-0. The file of layout-0 is
// still there, as if a reader had kept it.
fn with_old_layout(half: Size, scene: fn()) {
  on_machine(() => {
    _ = output("load t -", "id\n" + List.filled_by(2 * half, at => "{at + 1}\n").join(""))
    write_file("log", "id <= {half}")
    old_file = contents("t/layout-0/leaf-0")
    for command in ["plan t log --min-size 1", "rewrite t"] { _ = output(command) }
    write_file("t/layout-0/leaf-0", old_file)
    scene()
  })
}

fn cut(path: Str, size: Int) { write_file(path, contents(path)[..size]) }

test "a file that's cut short in its last block keeps the old files, and refuses an append"
    with scenarios {
  with_old_layout(500, () => {
    cut("t/layout-1/leaf-0", 100)
    damaged = "the table's file layout-1/leaf-0 is damaged"
    expect run_command("rewrite t")
      == CommandResult { ..refused(damaged), stdout: "no rewrite is planned\n" }
    expect run_command("append t -", "id\n0\n") == refused(damaged)
    expect run_command("delete t id=1") == CommandResult {
      stdout: "deleted 1 row\n",
      stderr: "old files are left for later: {damaged}\n",
    }

    for name in ["layout-0/leaf-0", "layout-1/leaf-1"] {
      expect read_file_bytes("t/{name}") is not none
    }
  })
}

test "a file that has nothing left but its header refuses an append" with scenarios {
  with_old_layout(2, () => {
    cut("t/layout-1/leaf-1", frame.header_size)
    expect run_command("append t -", "id\n9\n")
      == refused("the table's file layout-1/leaf-1 is damaged")
  })
}

test "wherever a file is cut, no command removes a file, and no append is taken" with scenarios {
  set_time_limit(120s)
  with_old_layout(2, () => {
    _ = output("append t -", "id\n0\n5\n")  // Each leaf gets a second block.
    path = each("t/layout-1/leaf-0", "t/layout-1/leaf-1")
    cut(path, each(0..contents(path).size))
    for command in [
      "rewrite t",
      "plan t log --discard",
      "delete t id=1",
      "delete t id=3",
      "update t id=2 --set id=1",
      "update t id=4 --set id=3",
    ] {
      expect run_command(command).stderr.contains("{path.trim_prefix("t/")} is damaged")
    }

    for id in [0, 5] {
      expect run_command("append t -", "id\n{id}\n").exit_code == 1
    }

    for name in ["layout-0/leaf-0", "layout-1/leaf-0", "layout-1/leaf-1"] {
      expect read_file_bytes("t/{name}") is not none
    }
  })
}

test "no old file is removed if a file is cut while the clean-up waits for a reader"
    with scenarios {
  with_old_layout(2, () => {
    reader = main_host().run_function(() => io.lock("t/", shared: true))
    writer = start_command(each("rewrite t", "plan t log", "delete t id=1"))
    expect writer.wait_for_exit(5s) is none
    cut("t/layout-1/leaf-0", 5)
    _ = take reader
    expect writer.wait_for_exit(5s) is not none
    expect read_file_bytes("t/layout-0/leaf-0") is not none
    expect writer.stderr().contains("layout-1/leaf-0 is damaged")
  })
}
