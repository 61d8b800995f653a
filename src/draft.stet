// A tree as it grows over a sample. The planner proposes cuts, and this is what accepts them.
import ./condition { Row }
import ./tree { Cut, Split, Tree, leaf_of }

pub type Draft {
  pub readonly sample: [Row],
  pub readonly min_size: Int,
  pub readonly tree: Tree,
  pub readonly leaves: List<List<Row>>,
}
  claim @leaves.size == @tree.splits.size + 1
  claim every leaf, rows in @leaves { rows == rows_in(@sample, @tree.splits, leaf) }
  claim @tree.splits.is_empty() or every rows in @leaves { rows.size >= @min_size }

pub fn Draft.new(sample: [Row], min_size: Int) -> Draft {
  Draft { sample, min_size, tree: Tree.new(), leaves: [copy sample] }
}

// Whether a cut that matches this many of the leaf's rows leaves enough on both sides.
pub fn Draft.allows(self, leaf: Size, matching: Int) -> Bool {
  matching >= @min_size and @leaves[leaf].size - matching >= @min_size
}

pub fn Draft.accept(edit self, leaf: Size, cut: Cut) -> Bool {
  require leaf < @leaves.size
  spec split = Split { leaf, cut: cut.condition }
  claim @sample == old @sample and @min_size == old @min_size
  claim result
    == ((old @leaves)[leaf].count(row => split.cut.holds(row)) >= @min_size
      and (old @leaves)[leaf].count(row => not split.cut.holds(row)) >= @min_size)

  claim @tree.splits == if result { old @tree.splits + [split] } else { old @tree.splits }
  claim if result {
    @leaves[leaf] == (old @leaves)[leaf].filter(row => not split.cut.holds(row))
  }

  matching = @leaves[leaf].filter(row => cut.matcher.matches(row))
  if not @allows(leaf, matching.size) { return false }
  proof splitting(@sample, @tree.splits, split)
  @leaves[leaf].retain(row => not cut.matcher.matches(row))
  @leaves.push(matching)
  @tree.add(leaf, cut)
  true
}

spec fn rows_in(sample: [Row], splits: [Split], leaf: Int) -> [Row] {
  sample.filter(row => leaf_of(splits, row) == leaf)
}

// One more split divides one leaf's rows, and leaves the others alone.
proof fn splitting(sample: [Row], splits: [Split], split: Split) {
  require split.leaf <= splits.size
  claim rows_in(sample, splits + [split], splits.size + 1)
    == rows_in(sample, splits, split.leaf).filter(row => split.cut.holds(row))
  claim rows_in(sample, splits + [split], split.leaf)
    == rows_in(sample, splits, split.leaf).filter(row => not split.cut.holds(row))
  claim every leaf in 0..=splits.size {
    if leaf != split.leaf {
      rows_in(sample, splits + [split], leaf) == rows_in(sample, splits, leaf)
    }
  }

  if sample.size > 0 { splitting(sample[..sample.size - 1], splits, split) }
}
