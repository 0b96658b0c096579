// Copying the rules of one rectangle onto another.
import ./grid { Area, Cell, Extent, Span }
import ./pieces { Piece, agree, gives, has_links_of, lie_in }
import ./references { Link }

// The two areas are the same size, and may overlap.
pub type Paste { source: Area, destination: Area }
  where source.rows.size() == destination.rows.size(),
    source.columns.size() == destination.columns.size()

// `corner` is where the source's first cell goes. Returns none unless both areas are in the grid.
pub fn Paste.of(source: Area, corner: Cell, extent: Extent) -> Paste? {
  claim if result is some(paste) {
    paste.source == source
      and paste.destination.rows.start == corner.row
      and paste.destination.columns.start == corner.column
  }

  bottom = corner.row + source.rows.size()
  right = corner.column + source.columns.size()
  if not extent.encloses(source) or bottom > extent.rows or right > extent.columns { return none }
  Paste {
    source,
    destination: Area { rows: Span(corner.row, bottom), columns: Span(corner.column, right) },
  }
}

// Returns the pieces after the copy. References are copied as they are, so a relative one keeps its
// offset and a fixed one keeps its cell.
pub fn Paste.apply(self, pieces: [Piece]) -> List<Piece> {
  claim is_pasted(pieces, result, @source, Cell {
    row: @destination.rows.start,
    column: @destination.columns.start,
  })

  claim if agree(pieces) { agree(result) }
  claim has_links_of(result, pieces)
  claim every extent: Extent {
    if lie_in(pieces, extent) and extent.encloses(@destination) { lie_in(result, extent) }
  }

  pieces.flat_map(piece => @areas_after(piece.area).map(area => Piece { ..piece, area }))
}

// Returns what the copy leaves of `area`, along with the copy of its part of the source.
fn Paste.areas_after(self, area: Area) -> List<Area> {
  claim every cell: Cell, origin: Cell {
    if is_origin(origin, cell, @source, Cell {
      row: @destination.rows.start,
      column: @destination.columns.start,
    }) {
      (any part in result { part.has(cell) }) == area.has(origin)
    }
  }

  claim every part in result { area.encloses(part) or @destination.encloses(part) }

  var areas = area.without(@destination)
  if area.overlap(@source) is some(copied) { areas.push(@moved(copied)) }
  areas
}

// Returns where a part of the source goes.
fn Paste.moved(self, part: Area) -> Area {
  require @source.takes_in(part)

  down = @destination.rows.start - @source.rows.start
  right = @destination.columns.start - @source.columns.start
  Area {
    rows: Span(part.rows.start + down, part.rows.end + down),
    columns: Span(part.columns.start + right, part.columns.end + right),
  }
}

// Whether each cell has in `after` what its origin had in `before`.
pub spec fn is_pasted(before: [Piece], after: [Piece], source: Area, corner: Cell) -> Bool {
  every cell: Cell, origin: Cell, links: List<Link> {
    if is_origin(origin, cell, source, corner) {
      gives(after, cell, links) == gives(before, origin, links)
    }
  }
}

// A cell that's pasted over comes from the source, and any other is its own origin.
spec fn is_origin(origin: Cell, cell: Cell, source: Area, corner: Cell) -> Bool {
  row = source.rows.start + cell.row - corner.row
  column = source.columns.start + cell.column - corner.column
  if source.rows.start <= row < source.rows.end
      and source.columns.start <= column < source.columns.end {
    origin.row == row and origin.column == column
  } else {
    origin == cell
  }
}
