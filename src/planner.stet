// Grows a tree greedily, below any first cuts that it's given. Each leaf is split by whichever of
// the log's conditions lets the log's queries skip the most rows of the sample, until no condition
// that's allowed saves anything.
import parallel
import ./condition { Condition, Row }
import ./contradiction { contradicts, narrowed }
import ./draft { Draft }
import ./matcher { Matcher }
import ./tree { Cut, Split, Tree, leaf_of }
import ./value_counts { Equality, ValueCounts }

// A tree, and how many rows of the sample fell in each leaf. Savings are predicted from those.
pub data Plan { tree: Tree, sampled: List<Size> }

// A query, or what's left of it at some leaf, and how many times the log has it.
data Demand { query: Matcher, times: Int }

// A cut that may be chosen, with what's true of the rows that don't match it.
data Choice { cut: Cut, else_side: Matcher }

// A position in the list of choices, and how many of a leaf's rows that one's cut matches.
data Candidate { choice: Size, matching: Int }

// A leaf that may yet be split, with the queries that reach it.
data OpenLeaf { leaf: Size, demands: List<Demand>, candidates: List<Candidate> }

// The first cut at this position would divide the sampled rows that reach it into these two sides.
pub data TooSmall { at: Size, matching: Int, others: Int }

pub fn plan(sample: [Row], log: [Condition], min_size: Int, first: [Condition] = []) -> Plan {
  claim if succeeds { result.sampled.size == result.tree.splits.size + 1 }
  claim if succeeds {
    every leaf, size in result.sampled {
      size == sample.count(row => leaf_of(result.tree.splits, row) == leaf)
    }
  }

  // No cut leaves a side below the minimum size in the sample.
  claim if succeeds {
    result.tree.splits.is_empty() or every size in result.sampled { size >= min_size }
  }

  // The tree begins with the first cuts, in order. Each is on the else side of the one before.
  claim if succeeds { result.tree.splits.size >= first.size }
  claim if succeeds {
    every at, cut in first { result.tree.splits[at] == Split { leaf: 0, cut } }
  }

  // A plan is refused just when one of them would leave a side too small.
  claim succeeds == every at, cut in first { divides(left_by(first[..at], sample), cut, min_size) }

  choices = choices_in(log)
  var draft = Draft.new(sample, min_size)
  candidates = tally(List.filled_by(choices.size, at => at), choices, sample)
  var open: List<OpenLeaf> = [OpenLeaf { leaf: 0, demands: demands_in(log), candidates }]
  for at, condition in first {
    invariant draft.tree.splits.size == at
    invariant every done in 0..at {
      draft.tree.splits[done] == Split { leaf: 0, cut: first[done] }
    }

    invariant draft.leaves[0] == left_by(first[..at], sample)
    invariant every done in 0..at {
      divides(left_by(first[..done], sample), first[done], min_size)
    }

    chosen = Choice.new(condition)
    if not draft.accept(0, chosen.cut) {
      matching = draft.leaves[0].count(row => chosen.cut.matcher.matches(row))
      fail TooSmall { at, matching, others: draft.leaves[0].size - matching }
    }

    // The two sides take their parent's place in the queue, as they do below.
    place = open.find_where(parent => parent.leaf == 0) else panic("leaf 0 is still open")
    sides = open.remove(place).children(chosen, choices, draft)
    for offset, side in take sides { open.insert(place + offset, side) }
  }

  loop {
    invariant draft.tree.splits.size >= first.size
    invariant every at, cut in first { draft.tree.splits[at] == Split { leaf: 0, cut } }

    var parent = open.pop() else break
    leaf = parent.leaf

    // Sides only shrink further down, so a cut that's too small here is dropped for good.
    parent.candidates.retain(candidate => draft.allows(leaf, candidate.matching))
    best = parent.best_choice(choices, draft.leaves[leaf].size) else continue
    if not draft.accept(leaf, choices[best].cut) { panic("the planner miscounted a cut") }

    open.append(parent.children(choices[best], choices, draft))
  }

  Plan { tree: draft.tree, sampled: draft.leaves.map(rows => rows.size) }
}

// The rows that match none of the cuts.
spec fn left_by(cuts: [Condition], rows: [Row]) -> [Row] {
  last = cuts.last() else return rows
  left_by(cuts[..cuts.size - 1], rows).filter(row => not last.holds(row))
}

spec fn divides(rows: [Row], cut: Condition, min_size: Int) -> Bool {
  rows.count(row => cut.holds(row)) >= min_size
    and rows.count(row => not cut.holds(row)) >= min_size
}

fn Choice.new(condition: Condition) -> Choice {
  cut = Cut.new(condition)
  Choice { else_side: cut.matcher.complement(), cut }
}

fn demands_in(log: [Condition]) -> List<Demand> {
  var times_asked = Map<Condition, Int>()
  for query in log { times_asked.increment(query) }
  times_asked.map((query, times) => Demand { query: Matcher.new(query), times })
}

fn choices_in(log: [Condition]) -> List<Choice> {
  var found = Set<Condition>()
  for query in log { extract(query, edit found) }
  found.map(condition => Choice.new(condition))
}

// Every comparison is a possible cut. So is every OR as a whole, since no single part of it lets
// the query skip anything.
fn extract(query: Condition, edit found: Set<Condition>) {
  if query is not :all_of(_) { found.add(query) }
  if query is :all_of(parts) | :any_of(parts) {
    for part in parts { extract(part, edit found) }
  }
}

// Counts the rows that each of these choices matches. Most take a pass over the rows each. But
// every value of a list is a choice too, and there may be thousands, so all the equalities share
// one.
fn tally(positions: [Size], choices: [Choice], rows: [Row]) -> List<Candidate> {
  counts = ValueCounts.new(positions.filter_map(at => Equality.of(choices[at].cut.condition)), rows)
  parallel.map(positions, at => {
    cut = choices[at].cut
    matching = match Equality.of(cut.condition) {
      some(equality) => counts.passing(equality)
      none => rows.count(row => cut.matcher.matches(row))
    }

    Candidate { choice: at, matching }
  })
}

// A tie goes to the cut that comes first in the log.
fn OpenLeaf.best_choice(self, choices: [Choice], size: Size) -> Size? {
  gains = parallel.map(@candidates, candidate => {
    choice = choices[candidate.choice]
    candidate.matching * @times_skipped(choice.cut.matcher)
      + (size - candidate.matching) * @times_skipped(choice.else_side)
  })

  best = try gains.find_max_by(gain => gain)
  if gains[best] > 0 { @candidates[best].choice } else { none }
}

// How many of the queries that reach this leaf could skip a side of which `fact` is true.
fn OpenLeaf.times_skipped(self, fact: Matcher) -> Int {
  @demands.sum(demand => if contradicts(fact, demand.query) { demand.times } else { 0 })
}

// The two sides of the draft's latest split. Only the smaller one's rows are counted, and the other
// gets the remainder, so a long chain of small cuts doesn't count the sample again at every link.
fn OpenLeaf.children(self, chosen: Choice, choices: [Choice], draft: Draft) -> List<OpenLeaf> {
  var small = @child(draft.tree.splits.size, chosen.cut.matcher)
  var large = @child(@leaf, chosen.else_side)
  if draft.leaves[small.leaf].size > draft.leaves[large.leaf].size { swap(edit small, edit large) }
  small.candidates =
    tally(@candidates.map(candidate => candidate.choice), choices, draft.leaves[small.leaf])
  for at, whole in @candidates {
    large.candidates.push(Candidate {
      ..whole,
      matching: whole.matching - small.candidates[at].matching,
    })
  }

  [large, small]
}

fn OpenLeaf.child(self, leaf: Size, fact: Matcher) -> OpenLeaf {
  demands = @demands
    .filter(demand => not contradicts(fact, demand.query))
    .map(demand => Demand { query: narrowed(demand.query, fact), times: demand.times })
  OpenLeaf { leaf, demands, candidates: [] }
}
