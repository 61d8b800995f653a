// Cells such as N/A and inf among numbers, which mustn't make those numbers compare as text.
import server/scenarios { CommandResult, run_command, write_file }
import ./machine { ids, on_machine, output, refused }

test "one stray cell doesn't make 45 less than 5" with scenarios {
  on_machine(() => {
    _ = output("load t -", "id,elevation,horizon\n1,45,5\n2,N/A,10\n3,8,inf\n4,3,20\n")
    expect ids("elevation < horizon") == "3 4"
    expect ids("elevation < 30") == "3 4"
  })
}

test "words for a blank and for infinity count among numbers, and come back as they were loaded"
    with scenarios {
  on_machine(() => {
    header = "id,elevation,horizon,flag\n"
    first = "1,45,5,ok\n2,N/A,10,NA\n3,8,inf,ok\n4,3,20,inf\n5,-nan,+Infinity,rfi\n"
    expect output("load t -", header + first + "6,INF,infinity,ok\n") == "loaded 6 rows\n"
    expect output("append t -", header + "7,-Inf,-1e300,ok\n8, null ,na,ok\n")
      == "appended 2 rows\n"

    expect output("query t 'elevation < horizon'")
      == header + "3,8,inf,ok\n4,3,20,inf\n7,-Inf,-1e300,ok\n"
    expect output("query t 'elevation IS BLANK AND flag IS NOT BLANK'")
      == header + "2,N/A,10,NA\n5,-nan,+Infinity,rfi\n8, null ,na,ok\n"
    expect output("query t 'horizon > 1e999 AND elevation = horizon'")
      == header + "6,INF,infinity,ok\n"
    expect ids("flag IN ('NA', 'inf')") == "2 4"
  })
}

test "a column of both numbers and words needs --text" with scenarios {
  on_machine(() => {
    mixed = "id,source,flux\n1,3C273,0.5\n2,CasA,2\n3,1934,7\n"
    expect run_command("load t -", mixed) == refused(
      "line 2 of the CSV: source has numbers, but 3C273 isn't one: correct it, or pass --text source"
    )

    expect output("load t - --text source", mixed) == "loaded 3 rows\n"
    expect ids("source < '2'") == "3"
  })
}

test "the refusal gives the line of the cell itself" with scenarios {
  on_machine(() => {
    ended = run_command("load t -", "note,flux\n\"a\nb\",NA\n\n\"c\nd\",low\ne,high\nf,1\n")
    expect ended.stderr.starts_with("leafcut: line 6 of the CSV: flux has numbers, but low isn't")
  })
}

test "a column of only the words that count among numbers holds numbers" with scenarios {
  on_machine(() => {
    _ = output("load t -", "id,elevation,horizon\n1,N/A,inf\n")
    _ = output("append t -", "id,elevation,horizon\n2,45,5\n3,5,45\n")
    expect ids("elevation < horizon") == "3"
  })
}

test "numbers that are appended to a column of words aren't compared as text" with scenarios {
  on_machine(() => {
    _ = output("load t -", "id,elevation,horizon\n1,unknown,unknown\n")
    expect run_command("append t -", "id,elevation,horizon\n2,45,5\n") == refused(
      "line 2 of the CSV: elevation can't take a number, since it was loaded as words without --text"
    )

    expect ids("elevation < horizon") == ""
  })
}

test "a column of words takes any word, and with --text it takes numbers too" with scenarios {
  on_machine(() => {
    _ = output("load t - --text source", "id,source,flag\n1,CasA,ok\n")
    _ = output("append t -", "id,source,flag\n2,1934,inf\n3,NA,NA\n4,,3C273\n")
    expect ids("source < '2'") == "2" and ids("flag IS NOT BLANK") == "1 2 3 4"
  })
}

// An earlier release loaded the first test's CSV, and took both of its columns for text.
const guessed_text = embed "guessed_text/"

test "a table that's already loaded keeps its kinds and its answers" with scenarios {
  on_machine(() => {
    for (name, contents) in guessed_text { write_file("t/{name}", contents) }
    _ = output("append t -", "id,elevation,horizon\n5,10,9\n")
    expect output("show t").lines()[0] == "columns: id (number), elevation (text), horizon (text)"
    expect ids("elevation < horizon") == "1 3 5" and ids("elevation = 'N/A'") == "2"
    expect output(`update t id=2 --set "elevation = '7'"`) == "updated 1 row\n"
    expect ids("elevation = '7'") == "2"
  })
}

// The numbers are ones whose text sorts in another order than they do.
table Cell    | text: Str   | rank: Int? | is_digits: Bool | is_word: Bool {
  empty       | ""          | none       | false           | false
  nan         | "-NaN"      | none       | false           | false
  unavailable | " n/a"      | none       | false           | false
  null        | "Null"      | none       | false           | false
  lowest      | "-infinity" | 0          | false           | false
  negative    | "-7e300"    | 1          | true            | false
  five        | "5"         | 2          | true            | false
  forty_five  | "45 "       | 3          | true            | false
  highest     | "+INF"      | 4          | false           | false
  dash        | "-"         | none       | false           | true
  name        | "3C273"     | none       | false           | true
}

type Pairs = List<[Cell; 2]> where it.size <= 4

fn csv_of(rows: [[Cell; 2]], first_id: Int) -> Text {
  lines = List.filled_by(rows.size, at => "{first_id + at},{rows[at][0].text},{rows[at][1].text}\n")
  "id,a,b\n" + lines.join("")
}

test "whatever is loaded and appended, numbers are compared as numbers" (loaded: Pairs, more: Pairs)
    with scenarios {
  on_machine(() => {
    if run_command("load t -", csv_of(loaded, 0)).exit_code == 1 { return }
    is_appended = run_command("append t -", csv_of(more, loaded.size)).exit_code == 0
    rows = if is_appended { loaded + more } else { copy loaded }
    for column, name in ["a", "b"] {
      if not rows.any(row => row[column].is_digits) { continue }
      for (limit, rank) in [("-1e999", 0), ("0", 1), ("10", 2), ("1e999", 3)] {
        var expected = List<Text>()
        for id, row in rows {
          if row[column].rank is some(own) and own <= rank { expected.push("{id}") }
        }

        expect ids("{name} < {limit}") == expected.join(" ")
      }
    }
  })
}

test "a load is refused just if a column without --text has both digits and a word" (
  rows: Pairs,
  is_b_text: Bool,
) with scenarios {
  on_machine(() => {
    var refusals = List<CommandResult>(), kinds = List<Text>()
    for column, name in ["a", "b"] {
      word_at = rows.find_where(row => row[column].is_word)
      is_forced = is_b_text and name == "b"
      kinds.push("{name} ({if is_forced or word_at is not none { "text" } else { "number" }})")
      if word_at is some(at) and not is_forced and rows.any(row => row[column].is_digits) {
        refusals.push(
          refused(
            "line {at + 2} of the CSV: {name} has numbers, but {rows[at][column].text} isn't one:"
              + " correct it, or pass --text {name}"
          )
        )
      }
    }

    ended = run_command(if is_b_text { "load t - --text b" } else { "load t -" }, csv_of(rows, 0))
    if refusals.is_empty() {
      expect output("show t").lines()[0] == "columns: id (number), {kinds.join(", ")}"
    } else {
      expect refusals.has(ended)
      expect run_command("show t") == refused("there's no table in that folder")
    }
  })
}
