import server/scenarios { check_all_or_nothing, read_file, run_command, write_file }
import ./machine { catalog, output, refused }

fn with_files(scene: fn()) {
  scenarios.run(main, autostart: false, files: [("catalog.csv", catalog)], scene)
}

test "load works out each column's kind" with scenarios {
  with_files(() => {
    expect output("load t catalog.csv --text id") == "loaded 8 rows\n"
    expect output("show t").lines()[..2] == [
      "columns: id (text), source (text), freq (number), elev (number), limit (number)",
      "8 rows in 1 file",
    ]
  })
}

test "a bad CSV makes no table" with scenarios {
  with_files(() => {
    expect run_command("load t -") == refused("the CSV has no header")
    expect run_command("load t - --text b", "a\n") == refused("there's no column named b")
    for bad in ["a,b\n1,2\n3\n", "a\n1\n\"2\n", "\n\na,a\n"] {
      expect run_command("load t -", bad).stderr.starts_with("leafcut: line 3 of the CSV: ")
    }

    expect run_command("show t") == refused("there's no table in that folder")
    expect output("load t -", "a\n") == "loaded 0 rows\n"
  })
}

test "load overwrites nothing" with scenarios {
  with_files(() => {
    _ = output("load t catalog.csv")
    expect run_command("load t catalog.csv") == refused("there's already a table in that folder")
    write_file("papers/thesis", "draft")
    expect run_command("load papers catalog.csv") == refused("that folder isn't empty")
    expect read_file("papers/lock") is none
  })
}

test "whatever fails, a load makes the whole table or none" with scenarios {
  with_files(() => check_all_or_nothing("load t catalog.csv", reads: ["show t"]))
}
