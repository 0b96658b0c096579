// Finds which of many cells are in a rectangle, however large the rectangle is.
import ./grid { Area, Axis, Cell, Span }

// The same cells twice, in order of their rows and of their columns.
pub type CellSet { by_row: List<Cell>, by_column: List<Cell> }

pub fn CellSet.of(cells: [Cell]) -> CellSet {
  CellSet { by_row: sorted_along(cells, :rows), by_column: sorted_along(cells, :columns) }
}

// Lists the cells that are in `area`. It looks through those in the area's rows or those in its
// columns, whichever are fewer. So n areas that don't overlap take at most √n looks for each cell.
pub fn CellSet.inside(self, area: Area) -> List<Cell> {
  in_rows = between(@by_row, :rows, area.rows)
  in_columns = between(@by_column, :columns, area.columns)
  fewer = if in_rows.size <= in_columns.size { in_rows } else { in_columns }
  fewer.filter(cell => area.has(cell))
}

fn sorted_along(cells: [Cell], axis: Axis) -> List<Cell> {
  var sorted = copy cells
  sorted.sort_by_int(cell => cell.line(axis))
  sorted
}

// Returns the cells that are on `lines`, of some that are in order along `axis`.
fn between(cells: [Cell], axis: Axis, lines: Span) -> [Cell] {
  rest = cells[cells.partition_point(cell => cell.line(axis) < lines.start)..]
  rest[..rest.partition_point(cell => cell.line(axis) < lines.end)]
}
