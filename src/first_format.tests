// first_format/ is a table that the first release saved, halfway through a rewrite. Its one file
// has two blocks, of the ids 1 and 2 and then 3 and 4, and the first has been copied.
import server/scenarios { write_file }
import ./machine { ids, on_machine, output }

const saved = embed "first_format/"

test "a table that the first release saved can be read, added to and rewritten" with scenarios {
  on_machine(() => {
    for (name, contents) in saved { write_file("t/{name}", contents) }
    expect output("verify t") == "verified 4 rows\n"
    expect output("append t -", "id,freq\n5,327\n") == "appended 1 row\n"
    expect ids("freq < 1500") == "1 4 5"
    expect output("rewrite t") == "copied 5 of 5 rows\nfinished: 5 rows in 2 files\n"
    expect output("query t id>0") == "id,freq\n2,1665\n3,\n1,1420\n4,1421\n5,327\n"
    expect output("verify t") == "verified 5 rows\n"
  })
}

test "a first release's rows can be deleted and updated, whether or not they had been copied"
    with scenarios {
  on_machine(() => {
    for (name, contents) in saved { write_file("t/{name}", contents) }
    (deleted, updated) = (each(1..=4), each(1..=4))
    expect output("update t id={updated} --set freq=9") == "updated 1 row\n"
    expect output("delete t id={deleted}") == "deleted 1 row\n"
    expect output("verify t") == "verified 3 rows\n"
    expect output("rewrite t").ends_with("finished: 3 rows in 2 files\n")

    var expected: List<Text> = ["1,1420", "2,1665", "3,", "4,1421"]
    expected[updated - 1] = "{updated},9"
    _ = expected.remove(deleted - 1)
    expect output("query t id>0").lines()[1..].sorted().join(" ") == expected.join(" ")
    expect output("verify t") == "verified 3 rows\n"
  })
}
