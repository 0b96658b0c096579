// The parts of a rule's region that are inside some rectangles, or outside them.
import ./grid { Area }
import ./pieces { Piece }

// Returns the parts of the pieces that are in `area`.
pub fn inside(pieces: [Piece], area: Area) -> List<Piece> {
  pieces.filter_map(piece => Piece {
    area: try piece.area.overlap(area),
    references: piece.references,
  })
}

// Returns the parts of the pieces that aren't in `hole`.
pub fn outside(pieces: [Piece], hole: Area) -> List<Piece> {
  pieces.flat_map(piece => piece.area.without(hole).map(area => Piece { ..piece, area }))
}
