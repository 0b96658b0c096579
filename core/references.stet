// How a test names another cell.
import ./grid { Area, Axis, Cell, Extent, Index, Span, max_lines }

pub type Offset = Int where -max_lines <= it <= max_lines

// A line that a reference can point to, from anywhere in any grid.
pub type Reach = Int where -max_lines <= it <= 2 * max_lines

// A fixed coordinate names the same line for every cell. A relative one counts from the cell that's
// being tested.
pub type Coordinate = fixed(Index) | relative(Offset)

// The line that's meant by a cell on line `from`. It may be outside the grid.
pub fn Coordinate.line(self, from: Index) -> Int {
  match self {
    :fixed(line) => line
    :relative(offset) => from + offset
  }
}

// A coordinate that's left out is the tested cell's own, so `Reference {}` is that cell.
pub data Reference { row: Coordinate = :relative(0), column: Coordinate = :relative(0) }

pub spec fn Reference.coordinate(self, axis: Axis) -> Coordinate {
  if axis is :rows { @row } else { @column }
}

// Returns the cell that's meant when `from` is tested, or none if that's outside the grid.
pub fn Reference.target(self, from: Cell, extent: Extent) -> Cell? {
  claim every target: Cell {
    (result == target) == (@leads(from, target) and extent.has(target))
  }

  row = @row.line(from.row)
  column = @column.line(from.column)
  if 0 <= row < extent.rows and 0 <= column < extent.columns { Cell { row, column } } else { none }
}

// Returns the cells of `area` whose targets are inside the grid, or none if there are none.
pub fn Reference.sources(self, area: Area, extent: Extent) -> Area? {
  claim every cell: Cell {
    (result is some(part) and part.has(cell))
      == (area.has(cell) and @target(cell, extent) is not none)
  }

  Area {
    rows: try @row.sources(area.rows, extent.rows),
    columns: try @column.sources(area.columns, extent.columns),
  }
}

fn Coordinate.sources(self, lines: Span, size: Index) -> Span? {
  match self {
    :fixed(line) => if line < size { lines } else { none }
    :relative(offset) => {
      start = max(lines.start, -offset)
      end = min(lines.end, size - offset)
      if start < end { Span(start, end) } else { none }
    }
  }
}

// Whether the reference means `target` when `from` is tested, in a grid that's large enough.
pub spec fn Reference.leads(self, from: Cell, target: Cell) -> Bool {
  is_line(@row, from.row, target.row) and is_line(@column, from.column, target.column)
}

spec fn is_line(coordinate: Coordinate, from: Int, line: Int) -> Bool {
  match coordinate {
    :fixed(fixed) => line == fixed
    :relative(offset) => line - from == offset
  }
}

// A reference as the edits have left it. A coordinate is none once it's lost, and the reference
// then reads as lost. The other one is still kept up to date, since a new line may inherit it.
pub data Link { row: Coordinate?, column: Coordinate? }

pub const lost_link = Link { row: none, column: none }

pub fn Link.of(reference: Reference) -> Link {
  Link { row: reference.row, column: reference.column }
}

// Returns how the link reads, which is none if it's lost.
pub fn Link.reference(self) -> Reference? { Reference { row: try @row, column: try @column } }

pub fn Link.is_lost(self) -> Bool { @reference() is none }

pub fn Link.coordinate(self, axis: Axis) -> Coordinate? {
  if axis is :rows { @row } else { @column }
}

pub fn Link.with_coordinate(self, axis: Axis, coordinate: Coordinate?) -> Link {
  if axis is :rows { Link { ..self, row: coordinate } } else { Link { ..self, column: coordinate } }
}

// If the coordinate along `axis` was written as relative, puts that offset back.
pub fn Link.repaired(self, written: Link, axis: Axis) -> Link {
  coordinate = written.coordinate(axis)
  if coordinate is some(:relative(_)) { @with_coordinate(axis, coordinate) } else { self }
}

// Whether edits could have made this link of the `written` one.
pub fn Link.could_stem_from(self, written: Link) -> Bool {
  claim result == @stems_from(written)

  reference = written.reference() else return self == lost_link and written == lost_link
  reference.row.could_become(@row) and reference.column.could_become(@column)
}

fn Coordinate.could_become(self, edited: Coordinate?) -> Bool {
  match (self, edited) {
    (:fixed(_) | :relative(0), _) => edited == self
    (:relative(written), some(:relative(offset))) => offset.sign() == written.sign()
    (:relative(_), _) => edited is none
  }
}

// Whether each link is whole or has nothing left, as those of a rule that's written are.
pub spec fn are_written(links: [Link]) -> Bool {
  every link in links { link == lost_link or not link.is_lost() }
}

// What stays true of a cell's links, whatever the edits: they have the fixed lines of the rule's
// written ones, look the same way unless they're lost, and any two that are written alike are
// alike.
pub spec fn stem_from(links: [Link], written: [Link]) -> Bool {
  opaque
  links.size == written.size and every i, link in links {
    link.stems_from(written[i]) and every j, other in links {
      if written[j] == written[i] { other == link }
    }
  }
}

pub spec fn Link.stems_from(self, written: Link) -> Bool {
  if written.is_lost() { return self == lost_link and written == lost_link }
  is_same_kind(@row, written.row) and is_same_kind(@column, written.column)
}

spec fn is_same_kind(coordinate: Coordinate?, written: Coordinate?) -> Bool {
  some(:relative(offset)) = written else return coordinate == written
  if coordinate is none { return offset != 0 }
  coordinate is some(:relative(now)) and (now < 0) == (offset < 0) and (now > 0) == (offset > 0)
}
