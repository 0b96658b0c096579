// Taking cells out of a rule's region.
import ./grid { Area }
import ./pieces { Piece }

// Returns the parts of the pieces that aren't in `hole`.
pub fn outside(pieces: [Piece], hole: Area) -> List<Piece> {
  pieces.flat_map(piece => piece.area.without(hole).map(area => Piece { ..piece, area }))
}
