// Runs generated commands beside a plain list of rows. The savings are worked out from the outside:
// a file was read if the query fails without it, and its rows are counted in its bytes.
import shlex
import server/scenarios { read_file_bytes, remove_file, run_command, write_file }
import ./condition { Outcomes }
import ./machine { files_in, on_machine, output }
import ./printer
import ./small { Column, Digit, Formula, columns }

type Cells = [Digit?; 3]
type Batch = List<Cells> where it.size <= 12

type Action =
  | append(Batch)
  | delete(Formula)
  | update(Formula, Column, Digit?)
  | plan(Formula, Formula)
  | plan_first(Formula, Formula, Formula?)
  | step
  | finish
  | query(Formula)

type Actions = List<Action> where it.size <= 8

const header = "a,b,c,name\n"

// A layout's number, and how many rows of the sample each of its leaves had.
data Shape { number: Int, sampled: List<Int> }

// `rows` has each row by the number in its name.
data Model { rows: Map<Int, Cells> = Map(), added: Int = 0, current: Shape, planned: Shape? = none }

fn line(at: Int, cells: Cells) -> Text {
  cells.map(cell => if cell is some(digit) { "{digit}," } else { "," }).join("") + "row{at};"
}

fn text_of(formula: Formula) -> Text { printer.describe(formula.condition(), columns) }

fn is_true(formula: Formula, cells: Cells) -> Bool {
  match formula {
    :both(left, right) => is_true(left, cells) and is_true(right, cells)
    :either(left, right) => is_true(left, cells) or is_true(right, cells)
    :compare(column, accepts, against) => {
      left = cells[column] else return accepts.blank
      right = match against {
        :digit(digit) => digit
        :column(other) => cells[other] else return accepts.blank
      }

      if left < right {
        accepts.less
      } else if left == right {
        accepts.equal
      } else {
        accepts.greater
      }
    }
  }
}

fn share(part: Int, whole: Int) -> Text {
  tenths = if whole == 0 { 0 } else { part * 1000 / whole }
  "{tenths / 10}.{tenths % 10}%"
}

fn Model.add(edit self, command: Str, batch: [Cells]) {
  lines = List.filled_by(batch.size, at => line(@added + at, batch[at]) + "\n")
  _ = output(command, header + lines.join(""))
  for at, cells in batch { @rows[@added + at] = cells }
  @added += batch.size
}

fn Model.delete(edit self, formula: Formula) {
  @check_change(["delete", "t", text_of(formula)], formula)
  @rows.retain((_, cells) => not is_true(formula, cells))
  @check_all()
}

fn Model.update(edit self, formula: Formula, column: Column, value: Digit?) {
  spelling = if value is some(digit) { "{digit}" } else { "BLANK" }
  assignment = "{columns.columns[column].name} = {spelling}"
  @check_change(["update", "t", text_of(formula), "--set", assignment], formula)
  for _, edit cells in @rows {
    if is_true(formula, cells) { cells[column] = value }
  }

  @check_all()
}

// Runs a delete or an update, and checks its count, a rewrite's progress and the files it replaces.
fn Model.check_change(self, command: [Text], formula: Formula) {
  matched = @rows.count((_, cells) => is_true(formula, cells))
  (copied, files) = (copied_rows(), files_in("t"))
  expect output(shlex.join(command)) == "{command[0]}d {matched.with_noun("row", "rows")}\n"
  expect (copied_rows() is none) == (@planned is none)
  if copied is some(before) and copied_rows() is some(after) {
    expect before - matched <= after <= before
  }

  // A file with no match in it keeps its bytes, though rows may be added after them.
  for path, contents in files {
    if not path.contains("/leaf-") { continue }
    if not @rows.any((at, cells) => is_true(formula, cells) and has_row(contents, at)) {
      expect read_file_bytes("t/{path}") is some(now) and now.starts_with(contents)
    }
  }
}

fn copied_rows() -> Int? {
  shown = output("show t")
  (try shown.cut_text(", with ").1).cut(' ').0.to_int()
}

fn has_row(contents: [u8], at: Int) -> Bool { contents.contains("row{at};") }

fn Model.plan(edit self, log: [Formula]) {
  write_file("log", log.map(formula => text_of(formula)).join("\n"))
  @note_plan(output("plan t log --sample 12 --min-size 2 --discard"), sample_size: 12)
}

// The sample is the whole table, so the list says which first cuts are too small.
fn Model.plan_first(edit self, asked: Formula, first: [Formula]) {
  write_file("log", text_of(asked))
  options = first.map(formula => shlex.join(["--first", text_of(formula)])).join(" ")
  command = "plan t log --sample 1000 --min-size 2 --discard {options}"
  var left = @rows.values(), sides = List<Int>()
  for formula in first {
    sides.push(left.count(cells => is_true(formula, cells)))
    left.retain(cells => not is_true(formula, cells))
  }

  if left.size < 2 or sides.any(size => size < 2) {
    before = output("show t")
    ended = run_command(command)
    expect ended.exit_code == 1 and ended.stdout == "" and ended.stderr.contains("--min-size is 2")
    expect output("show t") == before
    return
  }

  // The lines that aren't indented are the chain of cuts on leaf 0.
  printed = output(command)
  chain = printed.lines().filter(text => not text.starts_with(" "))
  for at, formula in first {
    expect chain[at].trim_prefix("else ") == "if {text_of(formula)}"
  }

  @note_plan(printed, sample_size: 1000)
}

fn Model.note_plan(edit self, printed: Str, sample_size: Int) {
  var sampled = List<Int>()
  while printed.cut_text("leaf {sampled.size}: ").1 is some(rest) {
    sampled.push(rest.cut(' ').0.to_int() else panic("that's a count"))
  }

  expect sampled.sum() == min(@rows.size, sample_size)
    and (sampled.size == 1 or sampled.all(size => size >= 2))
  @planned = Shape { number: (@planned?.number else @current.number) + 1, sampled }
}

fn Model.rewrite(edit self, options: Str) {
  if output("rewrite t {options}").contains("finished") {
    @current = @planned.take() else panic("nothing was planned")
  }
}

fn Model.check_all(self) {
  found = output("query t 'name is not blank'").lines()[1..].map(row => "{row}")
  expect found.sorted() == @rows.map((at, cells) => line(at, cells)).sorted()
  expect output("verify t") == "verified {@rows.size.with_noun("row", "rows")}\n"
}

fn Model.check(self, formula: Formula) {
  command = shlex.join(["query", "t", text_of(formula)])
  var expected = List<Text>(), files = 0, rows = 0, sampled = 0
  for at, cells in @rows {
    if is_true(formula, cells) { expected.push(line(at, cells)) }
  }

  stored = files_in("t")
  for leaf, size in @current.sampled {
    name = "layout-{@current.number}/leaf-{leaf}"
    versions = stored.keys().filter(path => path.cut('.').0 == name)

    // A leaf with no rows has no file to take away.
    if versions.is_empty() {
      explained = output(shlex.join(["explain", "t", text_of(formula)])).lines()[leaf]
      expect explained.contains(" leaf {leaf} (0 rows)")
      if explained.starts_with("skip") {
        files += 1
        sampled += size
      }

      continue
    }

    [path] = versions else panic("an old version of {name} is still there")
    contents = stored[path]
    remove_file("t/{path}")
    if run_command(command).exit_code == 0 {
      files += 1
      rows += contents.utf8_lossy().count("row")
      sampled += size
    }

    write_file("t/{path}", contents)
  }

  ended = run_command(command)
  expect ended.stdout.lines()[1..].map(found => "{found}").sorted() == expected.sorted()
  expect ended.stderr
    == "{expected.size.with_noun("row", "rows")} matched;"
      + " skipped {files} of {@current.sampled.size.with_noun("file", "files")}"
      + " and {share(rows, @rows.size)} of the rows"
      + " (predicted {share(sampled, @current.sampled.sum())})\n"
}

fn planned_model(log: [Formula]) -> Model {
  var model = Model { current: Shape { number: 0, sampled: [0] } }
  digits: List<Digit?> = [0, 1, 2, 3, 4, none]
  model.add("load t -", List.filled_by(18, at => [
    digits[at % 6],
    digits[at / 3],
    digits[at * at % 6],
  ]))
  model.plan(log)
  model
}

test "answers and savings agree with a plain list, whatever the commands" (
  asked: [Formula; 2],
  actions: Actions,
) with scenarios {
  set_time_limit(120s)
  on_machine(() => {
    var model = planned_model(asked)
    for action in actions {
      match action {
        :append(batch) => model.add("append t -", batch)
        :delete(formula) => model.delete(formula)
        :update(formula, column, value) => model.update(formula, column, value)
        :plan(one, other) => model.plan([one, other])
        :plan_first(logged, one, other) =>
          model.plan_first(logged, if other is some(next) { [one, next] } else { [one] })
        :step => model.rewrite("--steps 1 --step-rows 1")
        :finish => model.rewrite("")
        :query(formula) => model.check(formula)
      }
    }

    model.rewrite("")
    for formula in asked { model.check(formula) }
    model.check_all()
  })
}

// Drawn cuts are often too small, so this test begins with two that aren't, before it tries others.
test "answers and savings agree with a plain list, whatever the first cuts" (
  formulas: [Formula; 3],
  batch: Batch,
  column: Column,
  value: Digit?,
) with scenarios {
  set_time_limit(120s)
  on_machine(() => {
    [logged, one, other] = formulas
    low = Formula.compare(0, Outcomes { less: true }, :digit(2))
    ordered = Formula.compare(1, Outcomes { less: true, equal: true }, :column(2))
    var model = planned_model([logged])
    model.plan_first(logged, [:both(low, ordered), low])
    model.plan_first(logged, [one])
    model.plan_first(logged, [one, other])
    model.rewrite("")
    model.add("append t -", batch)
    model.update(one, column, value)
    for formula in formulas { model.check(formula) }
  })
}

type Steps = Int where 0 <= it <= 6

// Drawn commands seldom stop a rewrite inside a file, so this test always has one under way.
test "deletes and updates agree with a plain list, wherever a rewrite has got to" (
  log: [Formula; 2],
  rounds: [(Steps, Formula, Column, Digit?, Bool); 2],
) with scenarios {
  set_time_limit(120s)
  on_machine(() => {
    var model = planned_model([:compare(0, Outcomes { less: true }, :digit(2))])
    model.rewrite("")
    for digit in 0..3 { model.add("append t -", [[digit, 1, none], [4, digit, 3]]) }
    model.plan(log)
    for (steps, formula, column, value, is_delete) in rounds {
      for _ in 0..steps { model.rewrite("--steps 1 --step-rows 1") }
      if is_delete { model.delete(formula) } else { model.update(formula, column, value) }
    }

    model.rewrite("")
    model.check_all()
  })
}
