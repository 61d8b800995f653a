// A copy that's made by `cp -al` shares its files with the original, and each has to keep its rows.
import file_details
import io
import server/scenarios { main_host }
import ./machine { output }
import ./main

// The table a has the ids 1 to 4, in two blocks.
fn with_table(scene: fn()) {
  scenarios.run(main.main, autostart: false, files: [("log", "id IN (1, 3, 5, 7)")], () => {
    _ = output("load a -", "id\n1\n2\n")
    _ = output("append a -", "id\n3\n4\n")
    scene()
  })
}

fn link_copy(from: Path, to: Path) {
  main_host().run_function(() => {
    io.make_folders(to)
    for entry in io.walk(from, _ => true) {
      source = from.inside(entry.name) else panic("it was listed there")
      target = to.inside(entry.name) else panic("it was listed there")
      if entry.stat.kind is :folder {
        io.make_folders(target)
      } else {
        file_details.make_hard_link(source, target)
      }
    }
  })
}

fn ids_in(table: Str) -> List<Int> {
  _ = output("verify {table}")
  output("query {table} id>0").lines().filter_map(line => line.to_int()).sorted()
}

test "appending to a copy doesn't damage the original" with scenarios {
  with_table(() => {
    link_copy("a", "b")
    _ = output("append a -", "id\n5\n6\n")
    _ = output("append b -", "id\n7\n")
    expect ids_in("a") == [1, 2, 3, 4, 5, 6] and ids_in("b") == [1, 2, 3, 4, 7]
  })
}

test "a rewrite that was partly done can be finished in both" with scenarios {
  with_table(() => {
    for command in ["plan a log --min-size 1", "rewrite a --steps 1 --step-rows 1"] {
      _ = output(command)
    }

    link_copy("a", "b")
    _ = output("append a -", "id\n5\n6\n")
    for command in ["rewrite a", "rewrite b"] { _ = output(command) }
    expect ids_in("a") == [1, 2, 3, 4, 5, 6] and ids_in("b") == [1, 2, 3, 4]
  })
}
