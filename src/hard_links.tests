// A copy that's made by `cp -al` shares its files with the original, and each has to keep its rows.
import file_details
import io
import server/scenarios { check_all_or_nothing, check_concurrent, main_host, write_file }
import ./machine { begin_rewrite, load_two_blocks, on_machine, output, verified_ids }

// The table a has the ids 1 to 4, in two blocks.
fn with_original(scene: fn()) {
  on_machine(() => {
    write_file("log", "id IN (1, 3, 5, 7)")
    load_two_blocks("a")
    scene()
  })
}

fn link_copy(from: Path, to: Path) {
  main_host().run_function(() => {
    io.make_folders(to)
    for entry in io.walk(from, _ => true) {
      source = from.inside(entry.name) else panic("it was listed there")
      target = to.inside(entry.name) else panic("it was listed there")
      if entry.stat.kind is :folder {
        io.make_folders(target)
      } else {
        file_details.make_hard_link(source, target)
      }
    }
  })
}

test "appending to a copy doesn't damage the original" with scenarios {
  with_original(() => {
    link_copy("a", "b")
    _ = output("append a -", "id\n5\n6\n")
    _ = output("append b -", "id\n7\n")
    expect verified_ids("a") == [1, 2, 3, 4, 5, 6] and verified_ids("b") == [1, 2, 3, 4, 7]
  })
}

test "a rewrite that was partly done can be finished in both" with scenarios {
  with_original(() => {
    begin_rewrite("a", "log", row_count: 4)
    link_copy("a", "b")
    _ = output("append a -", "id\n5\n6\n")
    for command in ["rewrite a", "rewrite b"] { _ = output(command) }
    expect verified_ids("a") == [1, 2, 3, 4, 5, 6] and verified_ids("b") == [1, 2, 3, 4]
  })
}

type Action = append | delete | update | plan | step | finish | link

// In each round, every table takes one action.
type Rounds = List<[Action; 3]> where it.size <= 4

test "every copy keeps just its own rows, whatever is done to the others" (rounds: Rounds)
    with scenarios {
  set_time_limit(120s)
  with_original(() => {
    begin_rewrite("a", "log", row_count: 4)
    for name in ["t0", "t1"] { link_copy("a", "./{name}") }
    var tables: List<List<Int>> = [[1, 2, 3, 4], [1, 2, 3, 4]], last_id = 4
    for actions in rounds {
      for at in 0..tables.size {
        match actions[at % 3] {
          :append => {
            last_id += 1
            _ = output("append t{at} -", "id\n{last_id}\n")
            tables[at].push(last_id)
          }
          :delete => {
            _ = output("delete t{at} id<3")
            tables[at].retain(id => id >= 3)
          }
          :update => {
            last_id += 1
            _ = output("update t{at} id={tables[at].last() else 0} --set id={last_id}")
            if tables[at].pop() is not none { tables[at].push(last_id) }
          }
          :plan => _ = output("plan t{at} log --min-size 1 --discard")
          :step => _ = output("rewrite t{at} --steps 1 --step-rows 1")
          :finish => _ = output("rewrite t{at}")
          :link => {
            link_copy("./t{at}", "./t{tables.size}")
            tables.push(tables[at])
          }
        }
      }
    }

    expect verified_ids("a") == [1, 2, 3, 4]
    _ = output("append a -", "id\n99\n")
    _ = output("rewrite a")
    for at, ids in tables { expect verified_ids("t{at}") == ids }
  })
}

const both_tables: List<Text> = ["query a id>0", "query b id>0"]

test "a table and its copy can be added to at once, even if they don't share a lock"
    with scenarios {
  with_original(() => {
    link_copy("a", "b")
    main_host().run_function(() => io.remove("b/lock"))
    if each(false, true) { _ = output("append a -", "id\n5\n") }
    write_file("one.csv", "id\n6\n7\n")
    write_file("other.csv", "id\n8\n")
    (first, second) = each(("a", "b"), ("b", "a"))
    check_concurrent("append {first} one.csv", "append {second} other.csv", reads: both_tables)
    for name in ["a", "b"] { expect verified_ids(name)[..4] == [1, 2, 3, 4] }
  })
}

test "whatever fails in an append to a copy, both tables keep their rows" with scenarios {
  set_time_limit(120s)
  with_original(() => {
    link_copy("a", "b")
    _ = output("append a -", "id\n5\n6\n")
    check_all_or_nothing("append b -", "id\n7\n", reads: both_tables)
    expect verified_ids("a") == [1, 2, 3, 4, 5, 6]
  })
}

// In both, the row moves to the end of a file that they share.
test "a table and its copy can each be updated and deleted from" with scenarios {
  set_time_limit(120s)
  with_original(() => {
    for command in ["plan a log --min-size 1", "rewrite a"] { _ = output(command) }
    link_copy("a", "b")
    _ = output("update a id=2 --set id=5")
    check_all_or_nothing("update b id=4 --set id=7", reads: both_tables)
    _ = output("delete a id=1")
    _ = output("update b id=4 --set id=7")
    expect verified_ids("a") == [3, 4, 5] and verified_ids("b") == [1, 2, 3, 7]
  })
}

test "a copy of an unfinished load can be loaded too" with scenarios {
  with_original(() => {
    for name in ["loading", "layout-0/leaf-0"] { write_file("killed/{name}", "") }
    link_copy("killed", "copy")
    _ = output("load killed -", "id\n1\n2\n")
    _ = output("load copy -", "id\n3\n")
    expect verified_ids("killed") == [1, 2] and verified_ids("copy") == [3]
  })
}
