// What a delete or an update does to each row. An update takes a row out, and adds its new form.
import ./prepared_query { PreparedQuery }
import ./schema { Assignment, Cells }

pub type Action = delete | update(List<Assignment>)

// What takes the place of rows that match.
pub fn Action.replacements(self, rows: [Cells]) -> List<Cells> {
  claim @replaces(rows, result)

  :update(assignments) = self else return []
  rows.map(cells => updated(cells, assignments))
}

pub spec fn Action.replaces(self, before: [Cells], after: [Cells]) -> Bool {
  match self {
    :delete => after.size == 0
    :update(set) => after.size == before.size
      and every at in 0..after.size { is_update_of(after[at], before[at], set) }
  }
}

fn updated(cells: Cells, assignments: [Assignment]) -> Cells {
  claim is_update_of(result, cells, assignments)

  var row = copy cells
  for assignment in assignments { row[assignment.column] = assignment.cell }

  row
}

// The columns that are set have their new cells, and the rest are exactly as they were.
spec fn is_update_of(row: Cells, cells: Cells, set: [Assignment]) -> Bool {
  row.size == cells.size and every at in 0..row.size {
    if any assignment in set { assignment.column == at } {
      any assignment in set { assignment.column == at and assignment.cell == row[at] }
    } else {
      row[at] == cells[at]
    }
  }
}

// A row that already has the new values is left alone, so its file needn't be written.
fn Action.alters(self, cells: Cells) -> Bool {
  :update(assignments) = self else return true
  assignments.any(assignment => cells[assignment.column] != assignment.cell)
}

pub data Change { query: PreparedQuery, action: Action }

// Whether the row has to leave its file.
pub spec fn Change.affects(self, cells: Cells) -> Bool {
  @query.finds(cells) and match @action {
    :delete => true
    :update(set) => any assignment in set { cells.get(assignment.column) != assignment.cell }
  }
}

fn Change.takes_out(self, cells: Cells) -> Bool {
  claim result == @affects(cells)

  @query.matches(cells) and @action.alters(cells)
}

pub fn Change.matching(self, rows: [Cells]) -> List<Cells> {
  claim result == rows.filter(cells => @query.finds(cells))

  rows.filter(cells => @query.matches(cells))
}

pub fn Change.leaving(self, rows: [Cells]) -> List<Cells> {
  claim result == rows.filter(cells => @affects(cells))

  rows.filter(cells => @takes_out(cells))
}

pub fn Change.staying(self, rows: [Cells]) -> List<Cells> {
  claim result == rows.filter(cells => not @affects(cells))

  // A row that doesn't match is never lost, and a deleted one is never kept.
  claim every cells in rows { @query.finds(cells) or result.has(cells) }
  claim if @action is :delete {
    every cells in result { not @query.finds(cells) }
  }

  rows.filter(cells => not @takes_out(cells))
}
