import ./printer
import ./reference { matches_slowly }
import ./small { Formula, all_rows, columns, query }
import ./tree { Cut }

// The sample has 216 rows, and each value of a column is in 36 of them.
fn cuts_for(log: [Str], min_size: Int, first: [Str] = []) -> Text {
  made = plan(all_rows(), log.map(text => query(text)), min_size, first.map(text => query(text)))
  splits = made.tree.splits
  splits.map(split => "{split.leaf}: {printer.describe(split.cut, columns)}").join(", ")
}

test "the cut that skips the most rows comes first" {
  expect cuts_for(["a < 4 and b = 0"], 1) == "0: b = 0, 1: a < 4"
}

test "a query counts each time that it was asked" {
  expect cuts_for(["a < 3", "b < 3"], 100) == "0: a < 3"
  expect cuts_for(["a < 3", "b < 3", "b < 3"], 100) == "0: b < 3"
}

test "two columns, a blank and a list can each be a cut" {
  expect cuts_for(["a < b"], 1) == "0: a < b"
  expect cuts_for(["c is blank"], 1) == "0: c IS BLANK"
  expect cuts_for(["a in (1, 3)"], 1) == "0: a = 1 OR a = 3"
}

test "an OR with a list inside it can be a cut" {
  expect cuts_for(["a in (1, 3) and b < 2 or c = 0"], 1) == "0: (a = 1 OR a = 3) AND b < 2 OR c = 0"
}

test "either side may have exactly the minimum size, and no less" {
  cut = each("a = 1", "a IS NOT BLANK")
  expect cuts_for([cut], 36) == "0: {cut}"
  expect cuts_for([cut], 37) == ""
}

test "a lesser cut is taken when the best one is too small" {
  expect cuts_for(["b = 0 and a < 3"], 40) == "0: a < 3"
}

test "with no queries or no rows there's nothing to cut" {
  expect cuts_for([], 1) == ""
  expect plan([], [query("a < 1")], 1).sampled == [0]
}

test "a first cut is made whole, even if it saves the log nothing" {
  expect cuts_for(["c = 0"], 40, first: ["a between 1 and 3"]) == "0: a >= 1 AND a <= 3"
  expect plan(all_rows(), [query("c = 0")], 40, [query("a != 1")]).sampled == [72, 144]
}

test "each first cut divides the else side of the one before, and the log cuts every side" {
  expect cuts_for(["c < 3"], 1, first: ["a = 0", "b = 0"])
    == "0: a = 0, 0: b = 0, 1: c < 3, 2: c < 3, 0: c < 3"
  expect cuts_for(["c < 3"], 1, first: ["a > 0", "b = 0"])
    == "0: a > 0, 0: b = 0, 2: c < 3, 0: c < 3, 1: c < 3"
}

test "a query that skips a side of a first cut doesn't cut that side" {
  expect cuts_for(["a = 0 and b = 0"], 1, first: ["a < 2"]) == "0: a < 2, 1: b = 0, 2: a = 0"
}

test "either side of a first cut may have exactly the minimum size, and no less" {
  (cut, matching) = each(("a = 1", 36), ("a IS NOT BLANK", 180))
  expect cuts_for([], 36, first: [cut]) == "0: {cut}"
  expect cuts_for([], 37, first: [cut]) fails TooSmall { at: 0, matching, others: 216 - matching }
}

test "a first cut is measured on the rows that the earlier ones left" {
  expect cuts_for([], 1, first: ["a < 3", each("a < 3", "a = 1")]) fails TooSmall {
    at: 1,
    matching: 0,
    others: 108,
  }

  expect cuts_for([], 1, first: ["a < 3", "a >= 3 or a is blank"]) fails TooSmall {
    at: 1,
    matching: 108,
    others: 0,
  }

  expect plan([], [], 1, [query("a < 1")]) fails TooSmall { at: 0, matching: 0, others: 0 }
}

// A slow model, which tries each cut on a copy of the tree and routes the whole log through that.
fn rows_skipped(tree: Tree, sizes: [Int], log: [Condition]) -> Int {
  var total = 0
  for asked in log {
    for leaf, verdict in tree.route(asked) {
      if verdict is :skip(_) { total += sizes[leaf] }
    }
  }

  total
}

fn grow_slowly(edit tree: Tree, leaf: Size, rows: [Row], log: [Condition], min_size: Int) {
  var best = copy tree
  var most = rows_skipped(tree, tree.partition(rows).map(members => members.size), log)
  for choice in choices_in(log) {
    var trial = copy tree
    trial.add(leaf, choice.cut)
    sizes: List<Int> = trial.partition(rows).map(members => members.size)
    if sizes.any(size => size < min_size) { continue }
    skipped = rows_skipped(trial, sizes, log)
    if skipped > most { (best, most) = (trial, skipped) }
  }

  if best.splits.size == tree.splits.size { return }
  tree = best
  for side in [tree.splits.size, leaf] { grow_slowly(edit tree, side, rows, log, min_size) }
}

type MinSize = Int where 4 <= it <= 60

test "the planner makes the slow model's leaves" (formulas: [Formula; 3], min_size: MinSize) {
  rows = all_rows()
  log = [0, 1, 2, 1].map(at => formulas[at].condition())
  var expected = Tree.new()
  grow_slowly(edit expected, 0, rows, log, min_size)
  expect plan(rows, log, min_size).tree.partition(rows).sorted()
    == expected.partition(rows).sorted()
}

test "below first cuts too, the planner makes the slow model's leaves" (
  formulas: [Formula; 3],
  chosen: [Formula; 2],
  min_size: MinSize,
) {
  rows = all_rows()
  log = [0, 1, 2, 1].map(at => formulas[at].condition())
  var first = List<Condition>(), expected = Tree.new()
  for formula in chosen {
    var trial = copy expected
    trial.add(0, Cut.new(formula.condition()))
    if trial.partition(rows).all(members => members.size >= min_size) {
      first.push(formula.condition())
      expected = trial
    } else {
      expect plan(rows, log, min_size, first + [formula.condition()]) fails TooSmall { .. }
    }
  }

  beginning = copy expected.splits
  for leaf in 0..=first.size { grow_slowly(edit expected, leaf, rows, log, min_size) }
  made = plan(rows, log, min_size, first).tree
  expect made.splits[..first.size] == beginning
  expect made.partition(rows).sorted() == expected.partition(rows).sorted()
}

test "asking for the cut that the planner would have begun with changes nothing" (
  formulas: [Formula; 3],
  min_size: MinSize,
) {
  log = formulas.map(formula => formula.condition())
  unasked = plan(all_rows(), log, min_size)
  if unasked.tree.splits.first() is some(split) {
    expect plan(all_rows(), log, min_size, [split.cut]) == unasked
  }
}

// This counts the rows themselves, so it doesn't rely on what the tree finds contradictory.
test "a tree that's made for one query lets it skip every row that it doesn't match" (
  formulas: [Formula; 4],
) {
  [a, b, c, d] = formulas
  asked =
    each(a, :either(a, :both(b, :either(c, d))), :both(:either(a, b), :either(c, d))).condition()
  rows = all_rows()
  matching = rows.count(row => matches_slowly(asked, row))
  if matching == 0 { return }  // No cut may leave a side empty.

  made = plan(rows, [asked], 1)
  expect rows_skipped(made.tree, made.sampled.map(size => Int(size)), [asked])
    == rows.size - matching
}

test "a query that was a first cut skips every row that it doesn't match" (formulas: [Formula; 4]) {
  [a, b, c, d] = formulas
  asked = each(a, :both(a, b), :both(:either(a, b), :either(c, :both(d, a)))).condition()
  rows = all_rows()
  matching = rows.count(row => matches_slowly(asked, row))
  if matching == 0 or matching == rows.size { return }  // No cut may leave a side empty.

  made = plan(rows, [d.condition()], 1, [asked])
  expect rows_skipped(made.tree, made.sampled.map(size => Int(size)), [asked])
    == rows.size - matching
}
