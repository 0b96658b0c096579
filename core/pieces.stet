// Where a rule applies. Its region is a list of pieces, which say what its references are in each
// part.
import ./grid { Area, Axis, Span }
import ./references { Reference }

// A rectangle in which the rule's test has the same references. There's one for each of the test's
// slots, and none stands for a lost one.
pub data Piece { area: Area, references: List<Reference?> }

// Returns the same region in its one standard form: each row is divided into the widest runs that
// have the same references, and equal runs in neighboring rows are joined. Only joining the pieces
// as they come would get stuck on shapes such as a pinwheel, so they're first cut into bands.
// Pieces may overlap if they have the same references.
pub fn rejoined(take pieces: List<Piece>) -> List<Piece> {
  pieces.retain(piece => not piece.area.is_empty())
  if pieces.size <= 1 { return pieces }
  joined_along(joined_along(banded(pieces), :columns), :rows)
}

// Cuts pieces so that any two have either the same rows or none in common.
fn banded(pieces: [Piece]) -> List<Piece> {
  var cuts = List<Int>()
  for piece in pieces { cuts.extend([piece.area.rows.start, piece.area.rows.end]) }
  cuts.sort()
  cuts.dedup()

  var bands = List<Piece>()
  for piece in pieces {
    for rows in piece.area.rows.split(cuts) {
      bands.push(Piece { area: Area { ..piece.area, rows }, references: piece.references })
    }
  }

  bands
}

// Joins pieces that continue each other along `axis`.
fn joined_along(take pieces: List<Piece>, axis: Axis) -> List<Piece> {
  pieces.sort_by(piece => {
    across = piece.area.span(axis.other())
    (across.start, across.end, piece.area.span(axis).start)
  })

  var joined = List<Piece>()
  for piece in take pieces {
    if joined.last() is some(last) and last.joined_area(piece, axis) is some(area) {
      joined[joined.size - 1].area = area
    } else {
      joined.push(piece)
    }
  }

  joined
}

// Returns the one rectangle that two pieces make, if `next` starts in this one or just after it.
fn Piece.joined_area(self, next: Piece, axis: Axis) -> Area? {
  first = @area.span(axis)
  second = next.area.span(axis)
  lines_up = @area.span(axis.other()) == next.area.span(axis.other())
  touches = first.start <= second.start <= first.end
  if not (lines_up and touches and @references == next.references) { return none }
  @area.with_span(axis, Span(first.start, max(first.end, second.end)))
}
