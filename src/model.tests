// Runs generated commands beside a plain list of rows. The savings are worked out from the outside:
// a file was read if the query fails without it, and its rows are counted in its bytes.
import shlex
import server/scenarios { read_file_bytes, remove_file, run_command, write_file }
import ./machine { output }
import ./main
import ./printer
import ./small { Digit, Formula, columns }

type Cells = [Digit?; 3]
type Batch = List<Cells> where it.size <= 12
type Action = append(Batch) | plan(Formula, Formula) | step | finish | query(Formula)
type Actions = List<Action> where it.size <= 8

const header = "a,b,c,name\n"

// A layout's number, and how many rows of the sample each of its leaves had.
data Shape { number: Int, sampled: List<Int> }

data Model { rows: List<Cells> = [], current: Shape, planned: Shape? = none }

fn line(at: Int, cells: Cells) -> Text {
  cells.map(cell => if cell is some(digit) { "{digit}," } else { "," }).join("") + "row{at}"
}

fn text_of(formula: Formula) -> Text { printer.describe(formula.condition(), columns) }

fn is_true(formula: Formula, cells: Cells) -> Bool {
  match formula {
    :both(left, right) => is_true(left, cells) and is_true(right, cells)
    :either(left, right) => is_true(left, cells) or is_true(right, cells)
    :compare(column, accepts, against) => {
      left = cells[column] else return accepts.blank
      right = match against {
        :digit(digit) => digit
        :column(other) => cells[other] else return accepts.blank
      }

      if left < right {
        accepts.less
      } else if left == right {
        accepts.equal
      } else {
        accepts.greater
      }
    }
  }
}

fn share(part: Int, whole: Int) -> Text {
  tenths = if whole == 0 { 0 } else { part * 1000 / whole }
  "{tenths / 10}.{tenths % 10}%"
}

fn Model.add(edit self, command: Str, batch: [Cells]) {
  lines = List.filled_by(batch.size, at => line(@rows.size + at, batch[at]) + "\n")
  _ = output(command, header + lines.join(""))
  @rows.extend(batch)
}

fn Model.plan(edit self, log: [Formula]) {
  write_file("log", log.map(formula => text_of(formula)).join("\n"))
  printed = output("plan t log --sample 12 --min-size 2 --discard")
  var sampled = List<Int>()
  while printed.cut_text("leaf {sampled.size}: ").1 is some(rest) {
    sampled.push(rest.cut(' ').0.to_int() else panic("that's a count"))
  }

  expect sampled.sum() == min(@rows.size, 12)
    and (sampled.size == 1 or sampled.all(size => size >= 2))
  @planned = Shape { number: (@planned?.number else @current.number) + 1, sampled }
}

fn Model.rewrite(edit self, options: Str) {
  if output("rewrite t {options}").contains("finished") {
    @current = @planned.take() else panic("nothing was planned")
  }
}

fn Model.check(self, formula: Formula) {
  command = shlex.join(["query", "t", text_of(formula)])
  var expected = List<Text>(), files = 0, rows = 0, sampled = 0
  for at, cells in @rows {
    if is_true(formula, cells) { expected.push(line(at, cells)) }
  }

  for leaf, size in @current.sampled {
    path = "t/layout-{@current.number}/leaf-{leaf}"
    contents = read_file_bytes(path) else panic("{path} is missing")
    remove_file(path)
    if run_command(command).exit_code == 0 {
      files += 1
      rows += contents.utf8_lossy().count("row")
      sampled += size
    }

    write_file(path, contents)
  }

  ended = run_command(command)
  expect ended.stdout.lines()[1..].map(found => "{found}").sorted() == expected.sorted()
  expect ended.stderr
    == "{expected.size.with_noun("row", "rows")} matched;"
      + " skipped {files} of {@current.sampled.size.with_noun("file", "files")}"
      + " and {share(rows, @rows.size)} of the rows"
      + " (predicted {share(sampled, @current.sampled.sum())})\n"
}

test "answers and savings agree with a plain list, whatever the commands" (
  asked: [Formula; 2],
  actions: Actions,
) with scenarios {
  set_time_limit(120s)
  scenarios.run(main.main, autostart: false, () => {
    var model = Model { current: Shape { number: 0, sampled: [0] } }
    digits: List<Digit?> = [0, 1, 2, 3, 4, none]
    model.add("load t -", List.filled_by(18, at => [
      digits[at % 6],
      digits[at / 3],
      digits[at * at % 6],
    ]))
    model.plan(asked)
    for action in actions {
      match action {
        :append(batch) => model.add("append t -", batch)
        :plan(one, other) => model.plan([one, other])
        :step => model.rewrite("--steps 1 --step-rows 1")
        :finish => model.rewrite("")
        :query(formula) => model.check(formula)
      }
    }

    model.rewrite("")
    for formula in asked { model.check(formula) }
    expect output("verify t") == "verified {model.rows.size} rows\n"
  })
}
