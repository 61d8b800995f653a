// How the positions of each leaf's rows change as the tree grows.
part of tree

proof fn unsplit(rows: [Row], count: Size) {
  require count <= rows.size
  claim positions_in(0, [], rows, count) == range_list(0, count)

  if count > 0 { unsplit(rows, count - 1) }
}

proof fn splitting(splits: [Split], split: Split, rows: [Row], count: Size) {
  require split.leaf <= splits.size, count <= rows.size

  spec parent = positions_in(split.leaf, splits, rows, count)
  claim positions_in(splits.size + 1, splits + [split], rows, count)
    == parent.filter(at => split.cut.holds(rows[at]))
  claim positions_in(split.leaf, splits + [split], rows, count)
    == parent.filter(at => not split.cut.holds(rows[at]))
  claim every leaf in 0..=splits.size {
    leaf == split.leaf
      or positions_in(leaf, splits + [split], rows, count)
        == positions_in(leaf, splits, rows, count)
  }

  if count > 0 { splitting(splits, split, rows, count - 1) }
}

proof fn listed_once(leaf: Int, splits: [Split], rows: [Row], count: Size) {
  require count <= rows.size
  claim every at: Int {
    positions_in(leaf, splits, rows, count).count(member => member == at)
      == if 0 <= at < count and leaf_of(splits, rows[at]) == leaf { 1 } else { 0 }
  }

  if count > 0 { listed_once(leaf, splits, rows, count - 1) }
}
