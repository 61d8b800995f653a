// What the commands print.
import unicode
import ./condition { Condition }
import ./layout { Layout }
import ./planner { Plan }
import ./printer
import ./rewrite { Progress }
import ./schema { Schema }
import ./search { Saving, Summary }
import ./store { Manifest }
import ./tree { Tree }

pub fn rows(count: Int) -> Text { count.with_noun("row", "rows") }

pub fn files(count: Int) -> Text { count.with_noun("file", "files") }

pub fn overview(manifest: Manifest) -> List<Text> {
  Manifest { schema, current, rewrite, .. } = manifest
  columns = schema.columns.map(column => "{column.name} ({column.kind.name})")
  var lines: List<Text> = ["columns: {columns.join(", ")}"]
  lines.push("{rows(current.row_count())} in {files(current.extents.size)}")
  lines.append(outline(current.plan.tree, schema, leaf => rows(current.extents[leaf].rows)))
  if rewrite is some(pending) {
    target = pending.target
    lines.push(
      "planned: {files(target.extents.size)}, with {rows(target.row_count())} copied so far"
    )
    lines.append(outline(target.plan.tree, schema, leaf => rows(target.extents[leaf].rows)))
  }

  lines
}

pub fn proposal(plan: Plan, schema: Schema, predicted: Saving) -> List<Text> {
  var lines = outline(plan.tree, schema, leaf => "{plan.sampled[leaf]} sampled")
  lines.push("planned {files(plan.sampled.size)} from a sample of {rows(plan.sampled.sum())}")
  lines.push("the log's queries are predicted to skip {percent(predicted)} of the rows")
  lines
}

// Where an outline has got to in one leaf's chain of cuts.
data Branch { leaf: Size, depth: Size, cuts_done: Size = 0 }

// Writes the tree as nested ifs, with a note on each leaf.
fn outline(tree: Tree, schema: Schema, note: fn(Size) -> Text) -> List<Text> {
  var chains = List.filled(tree.leaf_count(), List<Size>()), lines = List<Text>()
  for at, split in tree.splits { chains[split.leaf].push(at) }

  var pending: List<Branch> = [Branch { leaf: 0, depth: 0 }]
  while pending.pop() is some(branch) {
    start = "  ".repeat(branch.depth) + if branch.cuts_done > 0 { "else " } else { "" }
    if chains[branch.leaf].get(branch.cuts_done) is some(at) {
      lines.push("{start}if {printer.describe(tree.splits[at].cut, schema)}")
      pending.push(Branch { ..branch, cuts_done: branch.cuts_done + 1 })
      pending.push(Branch { leaf: at + 1, depth: branch.depth + 1 })
    } else {
      lines.push("{start}leaf {branch.leaf}: {note(branch.leaf)}")
    }
  }

  lines
}

pub fn progress(made: Progress, current: Layout) -> Text {
  match made {
    :copied(count) => "copied {count.with_commas()} of {rows(current.row_count())}"
    :finished => "finished: {rows(current.row_count())} in {files(current.extents.size)}"
    :nothing_planned => "no rewrite is planned"
  }
}

pub fn savings(summary: Summary) -> Text {
  "{rows(summary.matched)} matched; skipped {summary.files.skipped} of {files(summary.files.total)}"
    + " and {percent(summary.rows)} of the rows (predicted {percent(summary.predicted)})"
}

// A line for each query and one for them all. "ideal" is the share of rows that don't match.
pub fn report(runs: [(Condition, Summary)], schema: Schema) -> Text {
  var lines: List<List<Text>> = [
    ["matched", "files skipped", "predicted", "actual", "ideal", "query"],
  ]
  var total = Summary {}
  for (query, summary) in runs {
    lines.push(report_line(summary, printer.describe(query, schema)))
    total = total.plus(summary)
  }

  lines.push(report_line(total, "(total)"))
  unicode.format_table(lines, [:right, :right, :right, :right, :right]).trim_end()
}

fn report_line(summary: Summary, label: Str) -> List<Text> {
  ideal = Saving { skipped: summary.rows.total - summary.matched, total: summary.rows.total }
  [
    "{summary.matched}",
    "{summary.files.skipped}/{summary.files.total}",
    percent(summary.predicted),
    percent(summary.rows),
    percent(ideal),
    label,
  ]
}

pub fn explanation(query: Condition, manifest: Manifest) -> List<Text> {
  tree = manifest.current.plan.tree
  var lines = List<Text>()
  for leaf, verdict in tree.route(query) {
    file = "leaf {leaf} ({rows(manifest.current.extents[leaf].rows)})"
    lines.push(match verdict {
      :visit(_) => "read {file}"
      :skip(turn) => "skip {file}, where {printer.describe(tree.fact(turn), manifest.schema)}"
    })
  }

  lines
}

fn percent(saving: Saving) -> Text {
  tenths = thousandths(saving)
  "{tenths / 10}.{tenths % 10}%"
}

// This rounds down, so that 100% means everything.
fn thousandths(saving: Saving) -> Int {
  claim if saving.total == 0 { result == 0 }
  claim if saving.total > 0 and saving.skipped >= 0 {
    result * saving.total <= saving.skipped * 1000 < (result + 1) * saving.total
  }

  if saving.total == 0 { 0 } else { saving.skipped * 1000 / saving.total }
}
