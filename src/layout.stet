// One arrangement of a table's rows: a tree, and a folder with a file for each of its leaves.
part proofs/layout

import file_trees
import io
import ./condition { Row }
import ./leaf_file { Extent, LeafFile }
import ./planner { Plan }
import ./schema { Cells, Schema }
import ./tree { Split, leaf_of, positions_in }
import ./write_guard { WriteGuard }

// A file can't lose rows, so a leaf that does gets a new version of it, under another name.
// `versions` is empty until that first happens.
pub data Layout { number: Size, plan: Plan, extents: List<Extent>, versions: List<Size> = [] }
  where extents.size == plan.tree.leaf_count() and extents.size == plan.sampled.size

const folder_prefix = "layout-"
const file_prefix = "leaf-"
const version_mark = ".v"

pub fn Layout.new(number: Size, take plan: Plan) -> Layout {
  Layout { number, extents: List.filled(plan.tree.leaf_count(), Extent {}), plan }
}

pub fn Layout.row_count(self) -> Int { @extents.sum(extent => extent.rows) }

pub fn Layout.folder_name(self) -> Text { "{folder_prefix}{@number}" }

pub fn number_in(folder_name: Str) -> Size? {
  Size.of(try (try folder_name.strip_prefix(folder_prefix)).to_u64())
}

// The clean-up knows a layout's folder by its name, so it never takes one for another.
pub proof fn folder_gives_number(layout: Layout) {
  claim number_in(layout.folder_name()) == layout.number
}

fn Layout.version(self, leaf: Size) -> Size { @versions.get(leaf) else 0 }

fn Layout.file_name(self, leaf: Size) -> Text {
  version = @version(leaf)
  if version == 0 { "{file_prefix}{leaf}" } else { "{file_prefix}{leaf}{version_mark}{version}" }
}

fn is_file_name(name: Str) -> Bool {
  (leaf, version) = (name.strip_prefix(file_prefix) else return false).cut_text(version_mark)
  leaf.to_u64() is not none and (version else "0").to_u64() is not none
}

pub fn Layout.file(self, dir: io.Folder, leaf: Size) -> LeafFile {
  from dir

  LeafFile { dir, label: "{@folder_name()}/{@file_name(leaf)}", extent: @extents[leaf] }
}

pub fn Layout.files(self, dir: io.Folder) -> List<LeafFile> {
  List.filled_by(@extents.size, leaf => @file(dir, leaf))
}

// Empties the leaf, by moving it on to its file's next version. The old file is left for readers.
pub fn Layout.renew(edit self, guard: WriteGuard, leaf: Size) {
  claim @number == old @number and @plan == old @plan
  claim if succeeds {
    @extents == (old @extents).with_item_at(leaf, Extent {}) and every other in 0..@extents.size {
      @version(other) == (old self).version(other) + if other == leaf { 1 } else { 0 }
    }
  }

  // It removes nothing but that next version, and only after the check of the seals.
  claim never uses files except [files.read, io.Folder.remove]
  claim before io.Folder.remove(from, removed) {
    last Layout.check_seals(renewed, _) returned _
      and renewed.version(leaf) > (old self).version(leaf)
      and identical(from, guard.dir)
      and removed == renewed.file(guard.dir, leaf).label
  }

  @versions.grow_to(@extents.size, 0)
  @versions[leaf] += 1
  @extents[leaf] = Extent {}

  // A writer that was killed may have left this name, on a file that only its user may write.
  path = @file(guard.dir, leaf).label
  if guard.dir.exists(path) {
    @check_seals(guard.dir)  // It may be an old manifest, which doesn't know of that version.
    guard.check_unchanged()
    guard.dir.remove(path)
  }
}

// Whether none of the names is that of a leaf's file.
pub spec fn Layout.can_spare(self, names: [Text]) -> Bool {
  every leaf in 0..@extents.size { not names.has(@file_name(leaf)) }
}

// The names in this layout's folder of versions that it has outgrown, or that were never committed.
pub fn Layout.leftovers(self, dir: io.Folder) -> List<Text> {
  claim if succeeds { @can_spare(result) }

  in_use = Set.of(List.filled_by(@extents.size, leaf => @file_name(leaf)))
  names = dir.list_names(@folder_name()) catch io.Error { reason: :missing, .. } { [] }
  names.filter(
    name => not in_use.has(name) and (is_file_name(name) or file_trees.is_unfinished(name))
  )
}

// Fails if a file is missing or isn't this layout's. That visits every block, so a command does it
// once, and not for each batch.
pub fn Layout.check_seals(self, dir: io.Folder) {
  for leaf in 0..@extents.size { _ = @file(dir, leaf).check_seal() }
}

fn Layout.columns_cut(self, schema: Schema) -> List<Size> {
  claim every split in @plan.tree.splits { schema.covers(result, split.cut) }

  schema.columns_where(column => @plan.tree.reads(column))
}

// Those of the rows that belong in the leaf, in order.
pub spec fn rows_for(leaf: Int, splits: [Split], schema: Schema, rows: [Cells]) -> [Cells] {
  rows.filter(cells => leaf_of(splits, schema.row_of(cells)) == leaf)
}

// Returns the positions of each leaf's rows.
pub fn Layout.place(self, schema: Schema, rows: [Cells]) -> List<List<Size>> {
  claim result.size == @extents.size
  claim every leaf, members in result {
    (every at in members { at < rows.size })
      and members.map(at => rows[at]) == rows_for(leaf, @plan.tree.splits, schema, rows)
  }

  wanted = @columns_cut(schema)
  values = rows.map(cells => schema.values_of(cells, wanted))
  prove every at in 0..rows.size {
    leaf_of(@plan.tree.splits, values[at]) == leaf_of(@plan.tree.splits, schema.row_of(rows[at]))
  } by {
    cuts_decide_leaf(@plan.tree.splits, values[at], schema.row_of(rows[at]))
  }

  prove every leaf in 0..@extents.size {
    positions_in(leaf, @plan.tree.splits, values, rows.size).map(at => rows[at])
      == rows_for(leaf, @plan.tree.splits, schema, rows)
  } by {
    positions_give_rows(leaf, @plan.tree.splits, schema, rows, values, rows.size)
  }

  @plan.tree.partition(values)
}

// The leaves in which any of the rows belongs.
pub fn Layout.leaves_of(self, schema: Schema, rows: [Cells]) -> Set<Size> {
  var leaves = Set<Size>()
  for leaf, members in @place(schema, rows) {
    if not members.is_empty() { leaves.add(leaf) }
  }

  leaves
}

// Adds each row to its leaf's file. The rows don't count until this layout is committed.
pub fn Layout.add(edit self, guard: WriteGuard, schema: Schema, rows: [Cells]) {
  spec splits = old @plan.tree.splits
  claim @number == old @number and @plan == old @plan
  claim never uses files except [
    files.read,
    io.Folder.make_folders,
    io.Folder.sync,
    Layout.add_to_leaf,
  ]

  // A leaf's file gets just the rows that belong there, and gets them once.
  claim before Layout.add_to_leaf(_, to, leaf, added) {
    identical(to, guard)
      and added == rows_for(leaf, splits, schema, rows)
      and not Layout.add_to_leaf(leaf: leaf) called
  }

  // No row is left out.
  claim if succeeds {
    every cells in rows {
      Layout.add_to_leaf(leaf: leaf_of(splits, schema.row_of(cells))) returned _
    }
  }

  claim if succeeds { @row_count() == old @row_count() + rows.size }

  leaves = @place(schema, rows)
  prove every cells in rows { not leaves[leaf_of(splits, schema.row_of(cells))].is_empty() } by {
    prove rows_for(leaf_of(splits, schema.row_of(cells)), splits, schema, rows).has(cells)
  }

  guard.check_unchanged()
  guard.dir.make_folders(@folder_name())

  // The last writer may have replaced a file, and died before that was durable.
  guard.dir.sync(@folder_name())
  for leaf, members in leaves {
    invariant @number == old @number and @plan == old @plan
    invariant every Layout.add_to_leaf(_, _, earlier, _) returned _ { earlier < leaf }
    invariant Layout.add_to_leaf never failed
    invariant every earlier in 0..leaf {
      leaves[earlier].is_empty() or Layout.add_to_leaf(leaf: earlier) returned _
    }

    invariant @extents.sum(extent => extent.rows)
      == (old @extents).sum(extent => extent.rows)
        + rows.count(cells => leaf_of(splits, schema.row_of(cells)) < leaf)

    proof one_more_leaf(leaf, splits, schema, rows)
    if not members.is_empty() { @add_to_leaf(guard, leaf, members.map(at => rows[at])) }
  }
}

fn Layout.add_to_leaf(edit self, guard: WriteGuard, leaf: Size, rows: [Cells]) {
  claim never uses files except [LeafFile.add]
  claim before LeafFile.add(file, _, added) {
    identical(file, (old self).file(guard.dir, leaf)) and added == rows and not LeafFile.add called
  }

  // What's recorded for the leaf is what its file now holds.
  claim if succeeds {
    last LeafFile.add returned grown and @extents == (old @extents).with_item_at(leaf, grown)
  }

  @extents[leaf] = @file(guard.dir, leaf).add(guard, rows)
}
