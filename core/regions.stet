// The parts of a rule's region that are inside some rectangles, or outside them.
import ./grid { Area, Index, Span, max_lines }
import ./pieces { Halvings, Piece, max_halvings, outline, rejoined }
import ./references { Link }
import ./shadows { Shadow }

// Returns the parts of the pieces that are in `area`.
pub fn inside(pieces: [Piece], area: Area) -> List<Piece> {
  pieces.filter_map(piece => Piece {
    area: try piece.area.overlap(area),
    references: piece.references,
  })
}

// Returns the parts of the pieces that aren't in `hole`.
pub fn outside(pieces: [Piece], hole: Area) -> List<Piece> {
  pieces.flat_map(piece => piece.area.without(hole).map(area => Piece { ..piece, area }))
}

// Returns the region that has the cells of `areas`. Those that are in `pieces` keep their
// references, and the others get `gained`.
pub fn reshaped(take pieces: List<Piece>, areas: [Area], gained: [Link]) -> List<Piece> {
  wanted = rejoined(areas.map(area => Piece { area, references: gained }))
  wanted_areas = wanted.map(piece => piece.area)

  // The work below grows with the places where a piece crosses a wanted area. So it's skipped if
  // the cells are the same, and for the pieces that a gained cell couldn't be told from.
  if wanted_areas == outline(pieces) { return rejoined(pieces) }
  distinct = rejoined(pieces.filter(piece => piece.references != gained))

  dropped = outside_all(distinct, wanted_areas)
  kept = outside_all(distinct, dropped.map(piece => piece.area))
  rejoined(kept + outside_all(wanted, distinct.map(piece => piece.area)))
}

const every_line = Span(0, max_lines)

// This many holes are quicker to take out one at a time. Only the speed depends on it.
const few_holes = 4

// Returns the parts of the pieces that are in none of `holes`. The pieces have to be in `rows`.
//
// Taking the holes out one at a time would try each on every piece. So those that reach through all
// the rows are taken out together, and the rest are dealt with half of the rows at a time. A piece
// is only halved if it has a column of one of those, or is next to one.
fn outside_all(
  pieces: [Piece],
  holes: [Area],
  rows: Span = every_line,
  halvings: Halvings = max_halvings,
) -> List<Piece> {
  decreases halvings

  if pieces.is_empty() { return [] }
  tall = holes.filter(hole => hole.rows.start <= rows.start and rows.end <= hole.rows.end)
  short = holes.filter(hole => is_inner(hole.rows.start, rows) or is_inner(hole.rows.end, rows))
  parts = outside_columns(pieces, tall.map(hole => hole.columns))
  if halvings == 0 or short.size <= few_holes { return outside_each(parts, short) }

  shadow = Shadow.of(short.map(hole => hole.columns))
  finished = parts.filter(part => not shadow.touches(part.area.columns))
  rest = parts.filter(part => shadow.touches(part.area.columns))
  (upper, lower) = halves(rows, short)
  above = outside_all(in_rows(rest, upper), short, upper, halvings - 1)
  below = outside_all(in_rows(rest, lower), short, lower, halvings - 1)
  finished + above + below
}

fn outside_each(take pieces: List<Piece>, holes: [Area]) -> List<Piece> {
  for hole in holes { pieces = outside(pieces, hole) }
  pieces
}

fn outside_columns(pieces: [Piece], spans: [Span]) -> List<Piece> {
  shadow = Shadow.of(spans)
  pieces.flat_map(piece => shadow.gaps(piece.area.columns)
    .map(columns => Piece { ..piece, area: Area { ..piece.area, columns } }))
}

fn in_rows(pieces: [Piece], rows: Span) -> List<Piece> {
  inside(pieces, Area { rows, columns: every_line })
}

// Cuts `rows` in two, so that each part has half of the holes' edges.
fn halves(rows: Span, holes: [Area]) -> (Span, Span) {
  proved require any hole in holes {
    is_inner(hole.rows.start, rows) or is_inner(hole.rows.end, rows)
  }

  var edges = List<Index>()
  for hole in holes {
    if is_inner(hole.rows.start, rows) { edges.push(hole.rows.start) }
    if is_inner(hole.rows.end, rows) { edges.push(hole.rows.end) }
  }

  edges.sort()
  middle = edges[edges.size / 2]
  (Span(rows.start, middle), Span(middle, rows.end))
}

// Whether `rows` has lines on both sides of `edge`.
fn is_inner(edge: Index, rows: Span) -> Bool { rows.start < edge < rows.end }
