// Someone changes a table's folder while a command is writing to it.
import io
import sim
import server/scenarios { CommandResult, main_host, run_command, start_command, write_file }
import ./machine {
  begin_rewrite, files_in, load_two_blocks, on_machine, output, refused, snapshot, verified_ids,
}

// The table t has the ids 1 to 4 in two blocks, and a rewrite has copied the first.
fn with_half_copied_table(scene: fn()) {
  on_machine(() => {
    write_file("log", "id IN (1, 3, 5)")
    write_file("more.csv", "id\n5\n")
    load_two_blocks("t")
    begin_rewrite("t", "log", row_count: 4)
    scene()
  })
}

// Each has the ids that it leaves in its table.
table Writer | arguments: Str                      | ids: List<Int> {
  load       | "load t more.csv"                   | [5]
  append     | "append t more.csv"                 | [1, 2, 3, 4, 5]
  delete     | "delete t id=1"                     | [2, 3, 4]
  update     | "update t id=2 --set id=5"          | [1, 3, 4, 5]
  plan       | "plan t log --min-size 1 --discard" | [1, 2, 3, 4]
  finish     | "rewrite t"                         | [1, 2, 3, 4]
}

fn copy_files(from: Path, to: Str) {
  for name, held in files_in(from) { write_file("{to}/{name}", held) }
}

fn move(from: Path, to: Path) { main_host().run_function(() => io.rename(from, to)) }

fn remove_all(folder: Path) { main_host().run_function(() => io.remove_tree(folder)) }

// This is time enough for a whole command. One that's waiting for a lock tries every millisecond.
const pause = 200ms

// Runs the writer on a fresh copy of t for each of its file operations, with `meddle` just before
// that one. The first is left out, since a command that hasn't looked at the folder hasn't begun.
fn interrupt<T: Owned>(writer: Writer, meddle: concurrent fn() -> T, check: fn(CommandResult, T)) {
  move("t", "original")
  var operation = 2
  loop {
    if writer is :load { write_file("t/loading", "") } else { copy_files("original", "t") }
    Log.line("meddling at operation {operation}")
    (ended, meddled) = sim.pause_at_file_operation(
      operation,
      pause,
      () => run_command(writer.arguments),
      _ => meddle(),
    )
    check(ended, meddled else break)
    remove_all("t")
    operation += 1
  }

  expect operation > 10
}

const replaced = "the table was replaced or removed while this command ran"

// A load makes its folder before it opens it, so it may be the new table's that it opens.
const load_came_late = refused("there's already a table in that folder")

test "whenever a table is moved into its folder's place, a writer finishes on the old one"
    with scenarios {
  set_time_limit(120s)
  with_half_copied_table(() => {
    writer = each(Writer.all)
    copy_files("t", "backup")
    _ = output("append backup -", "id\n7\n8\n")
    interrupt(
      writer,
      () => {
        remove_all("old")
        move("t", "old")
        copy_files("backup", "t")
      },
      (ended, _) => {
        expect snapshot("t") == snapshot("backup")
        if ended == load_came_late {
          expect snapshot("old").keys() == ["loading"]
        } else {
          expect ended.exit_code == 0 and verified_ids("old") == writer.ids
        }
      },
    )
  })
}

test "whenever a table is removed and loaded again, a writer leaves the new one alone"
    with scenarios {
  set_time_limit(120s)
  with_half_copied_table(() => {
    interrupt(
      each(Writer.all),
      () => {
        remove_all("t")
        _ = output("load t -", "id\n1\n2\n9\n")
        snapshot("t")
      },
      (ended, loaded) => {
        expect snapshot("t") == loaded
        expect ended.exit_code == 0
          or ended == load_came_late
          or (ended.exit_code == 1 and ended.stderr.contains(replaced))
      },
    )
  })
}

test "an append that's still waiting for its header has begun" with scenarios {
  with_half_copied_table(() => {
    writer = start_command("append t -")
    expect writer.wait_for_exit(1s) is none
    move("t", "old")
    _ = output("load t -", "id\n9\n")
    writer.type_text("id\n5\n")
    writer.close_input()
    expect writer.wait_for_exit(1s) == 0
    expect verified_ids("t") == [9] and verified_ids("old") == [1, 2, 3, 4, 5]
  })
}

// The backup has gone its own way since it was copied.
fn restore_in_place(changes: [Str]) -> Map<Text, List<u8>?> {
  for command in changes { _ = output(command) }
  copy_files("backup", "t")
  snapshot("t")
}

test "a backup that's copied over the files is left alone by a writer that waits for input"
    with scenarios {
  with_half_copied_table(() => {
    copy_files("t", "backup")
    (command, rows) = (each("append t -", "load t -"), each("", "6\n"))
    if command.starts_with("load") { remove_all("t") }
    writer = start_command(command)
    writer.type_text("id\n")
    expect writer.wait_for_exit(1s) is none
    restored =
      restore_in_place([each("append backup more.csv", "delete backup id=1", "rewrite backup")])

    writer.type_text(rows)
    writer.close_input()
    expect writer.wait_for_exit(1s) == 1 and writer.stderr().contains(replaced)
    expect snapshot("t") == restored
  })
}

test "a backup that's copied over the files is left alone by a writer that waits to clean up"
    with scenarios {
  with_half_copied_table(() => {
    copy_files("t", "backup")
    reader = main_host().run_function(() => io.lock("t/", shared: true))
    writer = start_command(each(Writer.delete, Writer.update, Writer.plan, Writer.finish).arguments)
    expect writer.wait_for_exit(5s) is none
    restored = restore_in_place([])
    _ = take reader
    expect writer.wait_for_exit(5s) is not none and writer.stderr().contains(replaced)
    expect snapshot("t") == restored and verified_ids("t") == [1, 2, 3, 4]
  })
}

fn run_without_lock(arguments: Str, input: Str = "") -> CommandResult {
  remove_all("t/lock")
  run_command(arguments, input)
}

// Each of these leaves the same rows whether it runs before a Writer or after it.
table Rival | arguments: Str             | loses: List<Int> | gains: List<Int> {
  append    | "append t other.csv"       | []               | [6]
  update    | "update t id=3 --set id=6" | [3]              | [6]
  plan      | "plan t log --discard"     | []               | []
  finish    | "rewrite t"                | []               | []
}

test "whenever the lock is removed, two writers still take turns" with scenarios {
  set_time_limit(120s)
  with_half_copied_table(() => {
    write_file("other.csv", "id\n6\n")
    (writer, rival) = (each(Writer.all[1..]), each(Rival.all))
    expected = (writer.ids + rival.gains).filter(id => not rival.loses.has(id))
    interrupt(
      writer,
      () => run_without_lock(rival.arguments),
      (first, second) => {
        expect first.exit_code == 0 and second.exit_code == 0 and verified_ids("t") == expected
      },
    )
  })
}

test "whenever the lock is removed, just one of two loads makes the table" with scenarios {
  set_time_limit(120s)
  with_half_copied_table(() => {
    interrupt(
      :load,
      () => run_without_lock("load t -", "id\n6\n7\n"),
      (first, second) => {
        expect (verified_ids("t") == [5] and first.exit_code == 0 and second == load_came_late)
          or (verified_ids("t") == [6, 7] and second.exit_code == 0 and first == load_came_late)
      },
    )
  })
}

test "a folder that's emptied and loaded with the same rows has another table" with scenarios {
  on_machine(() => {
    _ = output("load t -", "id\n1\n")
    writer = start_command("append t -")
    writer.type_text("id\n")
    expect writer.wait_for_exit(1s) is none
    for name in ["lock", "manifest", "layout-0"] { remove_all("t/{name}") }
    _ = output("load t -", "id\n1\n")
    writer.type_text("2\n")
    writer.close_input()
    expect writer.wait_for_exit(1s) == 1 and writer.stderr().contains(replaced)
    expect verified_ids("t") == [1]
  })
}
