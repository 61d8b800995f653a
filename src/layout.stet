// One arrangement of a table's rows: a tree, and a folder with a file for each of its leaves.
import io
import ./leaf_file { Extent, LeafFile }
import ./planner { Plan }
import ./schema { Cells, Schema }

pub data Layout { number: Size, plan: Plan, extents: List<Extent> }
  where extents.size == plan.tree.leaf_count() and extents.size == plan.sampled.size

const folder_prefix = "layout-"

pub fn Layout.new(number: Size, take plan: Plan) -> Layout {
  Layout { number, extents: List.filled(plan.tree.leaf_count(), Extent {}), plan }
}

pub fn Layout.row_count(self) -> Int { @extents.sum(extent => extent.rows) }

pub fn Layout.folder_name(self) -> Text { "{folder_prefix}{@number}" }

pub fn number_in(folder_name: Str) -> Size? {
  Size.of(try (try folder_name.strip_prefix(folder_prefix)).to_u64())
}

pub fn Layout.file(self, dir: Path, leaf: Size) -> LeafFile {
  (folder, name) = (@folder_name(), "leaf-{leaf}")
  LeafFile { path: "{dir}/{folder}/{name}", label: "{folder}/{name}", extent: @extents[leaf] }
}

pub fn Layout.columns_cut(self, schema: Schema) -> List<Size> {
  schema.columns_where(column => @plan.tree.reads(column))
}

// Adds each row to its leaf's file. The rows don't count until this layout is committed.
pub fn Layout.add(edit self, dir: Path, schema: Schema, rows: [Cells]) {
  wanted = @columns_cut(schema)
  leaves = @plan.tree.partition(rows.map(cells => schema.values_of(cells, wanted)))
  io.make_folders("{dir}/{@folder_name()}")
  for leaf, members in leaves {
    if not members.is_empty() {
      @extents[leaf] = @file(dir, leaf).add(members.map(at => rows[at]))
    }
  }
}
