import ./reference { matches_slowly }
import ./small { Formula, all_rows, number, query }

// Leaf 2 has a < 2 and b < c, leaf 1 the rest of a < 2, leaf 3 a blank a, and leaf 0 the others.
fn example() -> Tree {
  var tree = Tree.new()
  tree.add(0, Cut.new(query("a < 2")))
  tree.add(1, Cut.new(query("b < c")))
  tree.add(0, Cut.new(query("a is blank")))
  tree
}

fn visited(text: Str) -> List<Int> {
  verdicts = example().route(query(text))
  [0, 1, 2, 3].filter(leaf => verdicts[leaf] is :visit(_))
}

test "rows go to their leaves, blanks included" {
  rows: List<Row> = [
    [number(1), number(1), number(2)],
    [number(1), none, number(2)],
    [none, none, none],
    [number(2), number(1), number(2)],
    [number(0), number(0), number(0)],
  ]

  expect "{example().partition(rows)}" == "[[3], [1, 4], [0], [2]]"
}

test "a query visits only the leaves whose paths allow it" {
  expect visited("a = 1") == [1, 2]
  expect visited("a = 1 and c > b") == [2]
  expect visited("a > 3") == [0]
  expect visited("a is blank") == [3]
  expect visited("b is blank") == [0, 1, 3]
  expect visited("a = 4 or b = c") == [0, 1, 3]
  expect visited("c = 0") == [0, 1, 2, 3]
}

test "routing finds the rows that a full scan does" (cuts: List<(u8, Formula)>, asked: Formula) {
  var tree = Tree.new(), found = 0
  for (leaf, cut) in cuts {
    tree.add(Int(leaf) % tree.leaf_count(), Cut.new(cut.condition()))
  }

  (rows, condition) = (all_rows(), asked.condition())
  verdicts = tree.route(condition)
  for leaf, members in tree.partition(rows) {
    if verdicts[leaf] is :visit(_) {
      found += members.count(at => matches_slowly(condition, rows[at]))
    }
  }

  expect found == rows.count(row => matches_slowly(condition, row))
}
