// Cells such as N/A and inf among numbers, which mustn't make those numbers compare as text.
import server/scenarios { run_command }
import ./machine { ids, output, refused }
import ./main

fn on_machine(scene: fn()) { scenarios.run(main.main, autostart: false, scene) }

test "one stray cell doesn't make 45 less than 5" with scenarios {
  on_machine(() => {
    _ = output("load t -", "id,elevation,horizon\n1,45,5\n2,N/A,10\n3,8,inf\n4,3,20\n")
    expect ids("elevation < horizon") == "3 4"
    expect ids("elevation < 30") == "3 4"
  })
}

test "words for a blank and for infinity count among numbers, and come back as they were loaded"
    with scenarios {
  on_machine(() => {
    header = "id,elevation,horizon,flag\n"
    first = "1,45,5,ok\n2,N/A,10,NA\n3,8,inf,ok\n4,3,20,inf\n5,-nan,+Infinity,rfi\n"
    expect output("load t -", header + first + "6,INF,infinity,ok\n") == "loaded 6 rows\n"
    expect output("append t -", header + "7,-Inf,-1e300,ok\n8, null ,na,ok\n")
      == "appended 2 rows\n"

    expect output("query t 'elevation < horizon'")
      == header + "3,8,inf,ok\n4,3,20,inf\n7,-Inf,-1e300,ok\n"
    expect output("query t 'elevation IS BLANK AND flag IS NOT BLANK'")
      == header + "2,N/A,10,NA\n5,-nan,+Infinity,rfi\n8, null ,na,ok\n"
    expect output("query t 'horizon > 1e999 AND elevation = horizon'")
      == header + "6,INF,infinity,ok\n"
    expect ids("flag IN ('NA', 'inf')") == "2 4"
  })
}

test "a column of both numbers and words needs --text" with scenarios {
  on_machine(() => {
    mixed = "id,source,flux\n1,3C273,0.5\n2,CasA,2\n3,1934,7\n"
    expect run_command("load t -", mixed) == refused(
      "line 2 of the CSV: source has numbers, but 3C273 isn't one: correct it, or pass --text source"
    )

    expect output("load t - --text source", mixed) == "loaded 3 rows\n"
    expect ids("source < '2'") == "3"
  })
}

test "numbers that are appended to a column of words aren't compared as text" with scenarios {
  on_machine(() => {
    _ = output("load t -", "id,elevation,horizon\n1,unknown,unknown\n")
    expect run_command("append t -", "id,elevation,horizon\n2,45,5\n") == refused(
      "line 2 of the CSV: elevation can't take a number, since it was loaded as words without --text"
    )

    expect ids("elevation < horizon") == ""
  })
}
