// Finds which of many cells are in a rectangle, however large the rectangle is.
import ./grid { Area, Axis, Cell, Span }

// The lists have the same cells, in order of their rows and of their columns.
pub type CellSet { members: Set<Cell>, by_row: List<Cell>, by_column: List<Cell> }
  claim is_listing(@by_row, @members, :rows) and is_listing(@by_column, @members, :columns)

pub fn CellSet.of(take members: Set<Cell>) -> CellSet {
  claim every cell: Cell { result.has(cell) == (old members).has(cell) }

  by_row = sorted_along(members, :rows)
  by_column = sorted_along(members, :columns)
  CellSet { members, by_row, by_column }
}

// Lists the members that are in `area`. It looks through the area's own cells, the members in its
// rows or the members in its columns, whichever are fewest. So n areas that don't overlap take no
// more than √n looks for each member.
pub fn CellSet.inside(self, area: Area) -> List<Cell> {
  claim every cell: Cell { result.has(cell) == (@has(cell) and area.has(cell)) }

  in_rows = between(@by_row, :rows, area.rows)
  in_columns = between(@by_column, :columns, area.columns)
  fewer = if in_rows.size <= in_columns.size { in_rows } else { in_columns }
  if area.rows.size().checked_mul(area.columns.size()) is some(count) and count < fewer.size {
    area.cells().filter(cell => @members.has(cell))
  } else {
    fewer.filter(cell => area.has(cell))
  }
}

fn sorted_along(cells: Set<Cell>, axis: Axis) -> List<Cell> {
  claim is_listing(result, cells, axis)

  var sorted = cells.keys()
  sorted.sort_by_int(cell => cell.line(axis))
  sorted
}

// Returns the cells that are on `lines`, of some that are in order along `axis`.
fn between(cells: [Cell], axis: Axis, lines: Span) -> [Cell] {
  proved require is_in_order(cells, axis)

  claim every cell: Cell {
    result.has(cell) == (cells.has(cell) and lines.has(cell.line(axis)))
  }

  rest = cells[cells.partition_point(cell => cell.line(axis) < lines.start)..]
  rest[..rest.partition_point(cell => cell.line(axis) < lines.end)]
}

pub spec fn CellSet.has(self, cell: Cell) -> Bool { @members.has(cell) }

spec fn is_listing(cells: [Cell], members: Set<Cell>, axis: Axis) -> Bool {
  is_in_order(cells, axis) and every cell: Cell { cells.has(cell) == members.has(cell) }
}

spec fn is_in_order(cells: [Cell], axis: Axis) -> Bool {
  every i, later in cells {
    every j in 0..i { cells[j].line(axis) <= later.line(axis) }
  }
}
