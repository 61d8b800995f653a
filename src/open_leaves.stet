// The leaves of a growing tree that may yet be split, and the search for each one's best cut. This
// only proposes cuts, and it's the draft that accepts them.
import parallel
import ./condition { Condition, Row }
import ./contradiction { contradicts, narrowed }
import ./draft { Draft }
import ./matcher { Matcher }
import ./tree { Cut }
import ./value_counts { Equality, ValueCounts }

// A query, or what's left of it at some leaf, and how many times the log has it.
data Demand { query: Matcher, times: Int }

// A cut that may be chosen, with what's true of the rows that don't match it.
pub data Choice { cut: Cut, else_side: Matcher }

// A position in the list of choices, and how many of a leaf's rows that one's cut matches.
data Candidate { choice: Size, matching: Int }

// A leaf that may yet be split, with the queries that reach it.
data OpenLeaf { leaf: Size, demands: List<Demand>, candidates: List<Candidate> }

// The last leaf is the next to be split, so their order decides how new leaves are numbered.
pub type OpenLeaves { choices: [Choice], leaves: List<OpenLeaf> }

// At first there's only leaf 0, which has the whole sample.
pub fn OpenLeaves.new(choices: [Choice], log: [Condition], sample: [Row]) -> OpenLeaves {
  from choices

  candidates = tally(List.filled_by(choices.size, at => at), choices, sample)
  OpenLeaves { choices, leaves: [OpenLeaf { leaf: 0, demands: demands_in(log), candidates }] }
}

// Returns the next leaf to split, with its best cut. Leaves that no cut would help are closed.
pub fn OpenLeaves.propose(edit self, draft: Draft) -> (Size, read Choice)? {
  from self

  while edit @leaves.last() is some(open) {
    leaf = open.leaf

    // Sides only shrink further down, so a cut that's too small here is dropped for good.
    open.candidates.retain(candidate => draft.allows(leaf, candidate.matching))
    if open.best_choice(@choices, draft.leaves[leaf].size) is some(best) {
      return (leaf, @choices[best])
    }

    _ = @leaves.pop()
  }

  none
}

// Puts the two sides of the leaf in its place, once the draft has accepted the cut.
pub fn OpenLeaves.divide(edit self, leaf: Size, chosen: Choice, draft: Draft) {
  place = @leaves.find_last_where(open => open.leaf == leaf) else panic("only an open leaf is cut")
  (large, small) = @leaves[place].children(chosen, @choices, draft)
  @leaves[place] = large
  @leaves.insert(place + 1, small)
}

pub fn Choice.new(condition: Condition) -> Choice {
  cut = Cut.new(condition)
  Choice { else_side: cut.matcher.complement(), cut }
}

fn demands_in(log: [Condition]) -> List<Demand> {
  var times_asked = Map<Condition, Int>()
  for query in log { times_asked.increment(query) }
  times_asked.map((query, times) => Demand { query: Matcher.new(query), times })
}

pub fn choices_in(log: [Condition]) -> List<Choice> {
  var found = Set<Condition>()
  for query in log { extract(query, edit found) }
  found.map(condition => Choice.new(condition))
}

// Every comparison is a possible cut. So is every OR as a whole, since no single part of it lets
// the query skip anything.
fn extract(query: Condition, edit found: Set<Condition>) {
  if query is not :all_of(_) { found.add(query) }
  if query is :all_of(parts) | :any_of(parts) {
    for part in parts { extract(part, edit found) }
  }
}

// Counts the rows that each of these choices matches. Most need their own pass over the rows. But
// every value of a list is a choice too, and there may be thousands, so equalities share one pass.
fn tally(positions: [Size], choices: [Choice], rows: [Row]) -> List<Candidate> {
  counts = ValueCounts.new(positions.filter_map(at => Equality.of(choices[at].cut.condition)), rows)
  parallel.map(positions, at => {
    cut = choices[at].cut
    matching = match Equality.of(cut.condition) {
      some(equality) => counts.passing(equality)
      none => rows.count(row => cut.matcher.matches(row))
    }

    Candidate { choice: at, matching }
  })
}

// A tie goes to the cut that comes first in the log.
fn OpenLeaf.best_choice(self, choices: [Choice], size: Size) -> Size? {
  gains = parallel.map(@candidates, candidate => {
    choice = choices[candidate.choice]
    candidate.matching * @times_skipped(choice.cut.matcher)
      + (size - candidate.matching) * @times_skipped(choice.else_side)
  })

  best = try gains.find_max_by(gain => gain)
  if gains[best] > 0 { @candidates[best].choice } else { none }
}

// How many of the queries that reach this leaf could skip a side of which `fact` is true.
fn OpenLeaf.times_skipped(self, fact: Matcher) -> Int {
  @demands.sum(demand => if contradicts(fact, demand.query) { demand.times } else { 0 })
}

// The two sides of the draft's latest split, larger first. Only the smaller one's rows are counted,
// and the other gets the remainder, so a long chain of small cuts doesn't count the sample again at
// every link.
fn OpenLeaf.children(
  self,
  chosen: Choice,
  choices: [Choice],
  draft: Draft,
) -> (OpenLeaf, OpenLeaf) {
  var small = @child(draft.tree.splits.size, chosen.cut.matcher)
  var large = @child(@leaf, chosen.else_side)
  if draft.leaves[small.leaf].size > draft.leaves[large.leaf].size { swap(edit small, edit large) }
  small.candidates =
    tally(@candidates.map(candidate => candidate.choice), choices, draft.leaves[small.leaf])
  for at, whole in @candidates {
    large.candidates.push(Candidate {
      ..whole,
      matching: whole.matching - small.candidates[at].matching,
    })
  }

  (large, small)
}

fn OpenLeaf.child(self, leaf: Size, fact: Matcher) -> OpenLeaf {
  demands = @demands
    .filter(demand => not contradicts(fact, demand.query))
    .map(demand => Demand { query: narrowed(demand.query, fact), times: demand.times })
  OpenLeaf { leaf, demands, candidates: [] }
}
