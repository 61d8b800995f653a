// Grows a tree greedily, below any first cuts that it's given. Each leaf is split by whichever of
// the log's conditions lets the log's queries skip the most rows of the sample, until no condition
// that's allowed saves anything.
import ./condition { Condition, Row }
import ./draft { Draft }
import ./open_leaves { Choice, OpenLeaves, choices_in }
import ./tree { Split, Tree, leaf_of }

// A tree, and how many rows of the sample fell in each leaf. Savings are predicted from those.
pub data Plan { tree: Tree, sampled: List<Size> }

// The first cut at this position would divide the sampled rows that reach it into these two sides.
pub data TooSmall { at: Size, matching: Int, others: Int }

pub fn plan(sample: [Row], log: [Condition], min_size: Int, first: [Condition] = []) -> Plan {
  claim if succeeds { result.sampled.size == result.tree.splits.size + 1 }
  claim if succeeds {
    every leaf, size in result.sampled {
      size == sample.count(row => leaf_of(result.tree.splits, row) == leaf)
    }
  }

  // No cut leaves a side below the minimum size in the sample.
  claim if succeeds {
    result.tree.splits.is_empty() or every size in result.sampled { size >= min_size }
  }

  // The tree begins with the first cuts, in order. Each is on the else side of the one before.
  claim if succeeds { result.tree.splits.size >= first.size }
  claim if succeeds {
    every at, cut in first { result.tree.splits[at] == Split { leaf: 0, cut } }
  }

  // A plan is refused just when one of them would leave a side too small.
  claim succeeds == every at, cut in first { divides(left_by(first[..at], sample), cut, min_size) }

  choices = choices_in(log)
  var draft = Draft.new(sample, min_size), open = OpenLeaves.new(choices, log, sample)
  make_first_cuts(edit draft, edit open, first)
  make_best_cuts(edit draft, edit open)
  Plan { tree: draft.tree, sampled: draft.leaves.map(rows => rows.size) }
}

fn make_first_cuts(edit draft: Draft, edit open: OpenLeaves, first: [Condition]) {
  require draft.tree.splits.is_empty()
  spec sample = old draft.sample
  spec min_size = old draft.min_size
  claim draft.sample == sample and draft.min_size == min_size
  claim if succeeds {
    draft.tree.splits.size == first.size
      and every at, cut in first { draft.tree.splits[at] == Split { leaf: 0, cut } }
  }

  claim succeeds == every at, cut in first { divides(left_by(first[..at], sample), cut, min_size) }

  for at, condition in first {
    invariant draft.tree.splits.size == at
    invariant draft.leaves[0] == left_by(first[..at], sample)
    invariant every done in 0..at {
      divides(left_by(first[..done], sample), first[done], min_size)
    }

    chosen = Choice.new(condition)
    if not draft.accept(0, chosen.cut) {
      matching = draft.leaves[0].count(row => chosen.cut.matcher.matches(row))
      fail TooSmall { at, matching, others: draft.leaves[0].size - matching }
    }

    open.divide(0, chosen, draft)
  }
}

fn make_best_cuts(edit draft: Draft, edit open: OpenLeaves) {
  spec earlier = old draft.tree.splits
  claim draft.sample == old draft.sample and draft.min_size == old draft.min_size
  claim draft.tree.splits.size >= earlier.size
    and every at, split in earlier { draft.tree.splits[at] == split }

  while open.propose(draft) is some((leaf, chosen)) {
    if not draft.accept(leaf, chosen.cut) { panic("the planner miscounted a cut") }
    open.divide(leaf, chosen, draft)
  }
}

// The rows that match none of the cuts.
spec fn left_by(cuts: [Condition], rows: [Row]) -> [Row] {
  last = cuts.last() else return rows
  left_by(cuts[..cuts.size - 1], rows).filter(row => not last.holds(row))
}

spec fn divides(rows: [Row], cut: Condition, min_size: Int) -> Bool {
  rows.count(row => cut.holds(row)) >= min_size
    and rows.count(row => not cut.holds(row)) >= min_size
}
