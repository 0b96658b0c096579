// Copying the rules of one rectangle onto another.
import ./grid { Area, Cell, Extent, Span }
import ./pieces { Piece }

// The two areas are the same size, and may overlap.
pub type Paste { source: Area, destination: Area }
  where source.rows.size() == destination.rows.size(),
    source.columns.size() == destination.columns.size()

// `corner` is where the source's first cell goes. Returns none unless both areas are in the grid.
pub fn Paste.of(source: Area, corner: Cell, extent: Extent) -> Paste? {
  bottom = corner.row + source.rows.size()
  right = corner.column + source.columns.size()
  if not extent.encloses(source) or bottom > extent.rows or right > extent.columns { return none }
  Paste {
    source,
    destination: Area { rows: Span(corner.row, bottom), columns: Span(corner.column, right) },
  }
}

// Returns the pieces after the copy. References are copied as they are, so a relative one keeps its
// offset and a fixed one keeps its cell.
pub fn Paste.apply(self, pieces: [Piece]) -> List<Piece> {
  var after = List<Piece>()
  for piece in pieces {
    for area in piece.area.without(@destination) {
      after.push(Piece { area, references: piece.references })
    }

    if piece.area.overlap(@source) is some(copied) {
      after.push(Piece { area: @moved(copied), references: piece.references })
    }
  }

  after
}

// Returns where a part of the source goes.
fn Paste.moved(self, part: Area) -> Area {
  down = @destination.rows.start - @source.rows.start
  right = @destination.columns.start - @source.columns.start
  Area {
    rows: Span(part.rows.start + down, part.rows.end + down),
    columns: Span(part.columns.start + right, part.columns.end + right),
  }
}
