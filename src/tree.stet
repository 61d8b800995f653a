// The tree of cuts, which sends each row to a leaf and each query to the leaves that it needs.
part proofs/tree

import bytes { Bytes }
import ./condition { Condition, Row }
import ./contradiction { contradicts, narrowed }
import ./matcher { Matcher }

// The rows of `leaf` that match the cut move to a new leaf. The rest stay, blanks and all.
pub data Split { leaf: Size, cut: Condition }

// A cut's matcher takes a while to make for a long list. So it's made once, when the planner finds
// the cut or a saved tree is read, and is handed on in this.
pub type Cut { pub readonly condition: Condition, pub readonly matcher: Matcher }
  claim @matcher.stands_for(@condition)

pub fn Cut.new(take condition: Condition) -> Cut {
  claim result.condition == condition

  Cut { matcher: Matcher.new(condition), condition }
}

// A tree is the splits that grew it from leaf 0, in order. The nth split makes leaf n, so there are
// no links to go wrong, and even a very deep tree is walked by one loop.
pub type Tree { pub readonly splits: List<Split>, matchers: List<Matcher> }
  claim every at, split in @splits { split.leaf <= at }
  claim @matchers.size == @splits.size
    and every at, split in @splits { @matchers[at].stands_for(split.cut) }

pub data SavedTree { splits: List<Split> }

pub Tree is StandIn {
  fn stand_in(self) -> SavedTree { SavedTree { splits: @splits } }

  fn from_stand_in(take saved: SavedTree) -> Tree? {
    var tree = Tree.new()
    for split in take saved.splits {
      if split.leaf >= tree.leaf_count() { return none }
      tree.add(split.leaf, Cut.new(take split.cut))
    }

    tree
  }
}

pub Tree is Bytes

pub fn Tree.new() -> Tree { Tree { splits: [], matchers: [] } }

pub fn Tree.leaf_count(self) -> Size { @splits.size + 1 }

pub fn Tree.reads(self, column: Int) -> Bool {
  claim result == any split in @splits { split.cut.mentions(column) }

  @matchers.any(cut => cut.reads(column))
}

pub fn Tree.add(edit self, leaf: Size, take cut: Cut) {
  require leaf < @leaf_count()

  Cut { condition, matcher } = take cut
  @splits.push(Split { leaf, cut: condition })
  @matchers.push(matcher)
}

// The one leaf in which a row belongs.
pub spec fn leaf_of(splits: [Split], row: Row) -> Int {
  claim 0 <= result <= splits.size

  last = splits.last() else return 0
  before = leaf_of(splits[..splits.size - 1], row)
  if before == last.leaf and last.cut.holds(row) { splits.size } else { before }
}

// Whether each leaf's list has the position of every row that belongs there, once, and no others.
pub spec fn is_partition(members: [List<Size>], splits: [Split], rows: [Row]) -> Bool {
  members.size == splits.size + 1 and every leaf in 0..members.size {
    every at: Int {
      members[leaf].count(member => member == at)
        == if 0 <= at < rows.size and leaf_of(splits, rows[at]) == leaf { 1 } else { 0 }
    }
  }
}

// The positions of those of the first `count` rows that belong in the leaf, in order.
pub spec fn positions_in(leaf: Int, splits: [Split], rows: [Row], count: Size) -> [Size] {
  opaque

  require count <= rows.size
  claim every at in result { at < count }

  if count == 0 { return [] }
  earlier = positions_in(leaf, splits, rows, count - 1)
  if leaf_of(splits, rows[count - 1]) == leaf { earlier + [count - 1] } else { earlier }
}

// Returns the positions of each leaf's rows.
pub fn Tree.partition(self, rows: [Row]) -> List<List<Size>> {
  claim is_partition(result, @splits, rows)
  claim every leaf, positions in result {
    positions == positions_in(leaf, @splits, rows, rows.size)
  }

  var members: List<List<Size>> = [List.filled_by(rows.size, at => at)]
  proof unsplit(rows, rows.size)
  for done, split in @splits {
    invariant members.size == done + 1
    invariant every leaf, positions in members {
      positions == positions_in(leaf, @splits[..done], rows, rows.size)
    }

    proof splitting(@splits[..done], split, rows, rows.size)
    cut = @matchers[done]
    members.push(members[split.leaf].filter(at => cut.matches(rows[at])))
    members[split.leaf].retain(at => not cut.matches(rows[at]))
  }

  prove every leaf in 0..members.size {
    every at: Int {
      members[leaf].count(member => member == at)
        == if 0 <= at < rows.size and leaf_of(@splits, rows[at]) == leaf { 1 } else { 0 }
    }
  } by {
    listed_once(leaf, @splits, rows, rows.size)
  }

  members
}

// One step of a path through the tree: a split, and which side of it.
pub data Turn { split: Size, is_match: Bool }

// What's true of every row that takes this turn.
pub fn Tree.fact(self, turn: Turn) -> Condition {
  cut = @splits[turn.split].cut
  if turn.is_match { cut } else { cut.complement() }
}

// A leaf is read for what's left of the query, or skipped at the turn that left nothing of it.
pub type Verdict = visit(Matcher) | skip(Turn)

// Returns a verdict for each leaf.
pub fn Tree.route(self, query: Condition) -> List<Verdict> {
  claim result.size == @leaf_count()

  // A query never skips the leaf of a row that it asks for.
  claim every row: Row {
    if query.holds(row) { result[leaf_of(@splits, row)] is :visit(_) }
  }

  var verdicts: List<Verdict> = [:visit(Matcher.new(query))]
  for at, split in @splits {
    invariant every row: Row {
      if query.holds(row) { verdicts[leaf_of(@splits[..at], row)].finds(row) }
    }

    verdicts.push(@after(verdicts[split.leaf], Turn { split: at, is_match: true }))
    verdicts[split.leaf] = @after(verdicts[split.leaf], Turn { split: at, is_match: false })
  }

  verdicts
}

spec fn Verdict.finds(self, row: Row) -> Bool { self is :visit(rest) and rest.holds(row) }

fn Tree.after(self, verdict: Verdict, turn: Turn) -> Verdict {
  require turn.split < @splits.size
  claim every row: Row {
    if verdict.finds(row) and @splits[turn.split].cut.holds(row) == turn.is_match {
      result.finds(row)
    }
  }

  :visit(rest) = verdict else return verdict
  cut = @matchers[turn.split]
  fact = if turn.is_match { cut } else { cut.complement() }
  if contradicts(fact, rest) { :skip(turn) } else { :visit(narrowed(rest, fact)) }
}
