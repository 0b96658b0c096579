// Inserting and removing lines, so that each cell's test keeps the cells that it refers to.
import ./grid { Axis, Index, Span, max_lines }
import ./pieces { Piece }
import ./references { Coordinate, Offset, Reference }

// Where an edit sends each line of one axis. Lines before `start` stay, those from `end` on move by
// `shift`, and those between are removed. That includes the lines outside the grid, since a
// reference may point there.
pub type Splice { axis: Axis, start: Offset, end: Offset, shift: Offset }

// New lines at an edge take the place of the nothing that was beyond it. So in a list that grows at
// its end, a test of "the row below" finds the new row, and isn't pushed further away each time.
pub fn Splice.insertion(axis: Axis, lines: Span, old_size: Index) -> Splice {
  if lines.start == old_size { return Splice { axis, start: 0, end: 0, shift: 0 } }
  start = if lines.start == 0 { -max_lines } else { lines.start }
  Splice { axis, start, end: start, shift: lines.size() }
}

pub fn Splice.removal(axis: Axis, lines: Span) -> Splice {
  Splice { axis, start: lines.start, end: lines.end, shift: -lines.size() }
}

// Returns where a line goes, or none if it's removed.
fn Splice.moved(self, line: Int) -> Int? {
  if line < @start { line } else if line >= @end { line + @shift } else { none }
}

// Returns the pieces that the surviving cells have after the edit.
pub fn Splice.apply(self, pieces: [Piece]) -> List<Piece> {
  var after = List<Piece>()
  for piece in pieces {
    for lines in piece.area.span(@axis).split(@cuts(piece.references)) {
      if @moved_part(piece, lines) is some(part) { after.push(part) }
    }
  }

  after
}

// The lines at which a piece has to be cut, so that within each part the cells all move alike, and
// so do the targets of each reference.
fn Splice.cuts(self, references: [Reference?]) -> List<Int> {
  var cuts: List<Int> = [@start, @end]
  for slot in references {
    if slot is some(reference) and reference.coordinate(@axis) is :relative(offset) {
      cuts.extend([@start - offset, @end - offset])
    }
  }

  cuts.sort()
  cuts
}

// `lines` has no cut inside it, so its first line speaks for the rest.
fn Splice.moved_part(self, piece: Piece, lines: Span) -> Piece? {
  start = try @moved(lines.start)
  Piece {
    area: piece.area.with_span(@axis, Span(start, start + lines.size())),
    references: piece.references.map(slot => @rewritten(try slot, lines.start, start)),
  }
}

// Rewrites a reference for a cell that moves from line `from` to line `to`. It's lost if its target
// is removed, or was outside the grid and is now further out than any grid could reach.
fn Splice.rewritten(self, reference: Reference, from: Index, to: Index) -> Reference? {
  before = reference.coordinate(@axis)
  target = try @moved(before.line(from))
  after: Coordinate = match before {
    :fixed(_) => :fixed(try Index.of(target))
    :relative(_) => :relative(try Offset.of(target - to))
  }

  reference.with_coordinate(@axis, after)
}

// Returns the pieces that the inserted `lines` get from the line that was at `model` before the
// insertion. As in a copy, relative references keep their offsets and fixed ones keep their cells.
pub fn Splice.inherited(self, pieces: [Piece], model: Index, lines: Span) -> List<Piece> {
  pieces.filter(piece => piece.area.span(@axis).has(model)).map(piece => Piece {
    area: piece.area.with_span(@axis, lines),
    references: piece.references.map(slot => {
      reference = try slot
      if reference.coordinate(@axis) is :relative(_) { return reference }
      @rewritten(reference, model, lines.start)
    }),
  })
}
