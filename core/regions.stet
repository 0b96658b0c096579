// The parts of a rule's region that are inside some rectangles, or outside them.
import ./grid { Area, Cell, Extent, Index, Span, is_in_any, max_lines }
import ./pieces { Piece, agree, are_apart, covers, gives, gives_if_covers, have_cells, lie_in }
import ./references { Link }
import ./rejoining { Halvings, max_halvings, outline, rejoined }
import ./shadows { Shadow }

// Returns the parts of the pieces that are in `area`.
pub fn inside(pieces: [Piece], area: Area) -> List<Piece> {
  claim every cell: Cell, links: List<Link> {
    gives(result, cell, links) == (gives(pieces, cell, links) and area.has(cell))
  }

  claim every cell: Cell {
    covers(result, cell) == (covers(pieces, cell) and area.has(cell))
  }

  claim are_parts_of(result, pieces)
  claim every part in result { area.encloses(part.area) }

  pieces.filter_map(piece => Piece { area: try piece.area.overlap(area), links: piece.links })
}

// Returns the parts of the pieces that aren't in `hole`.
pub fn outside(pieces: [Piece], hole: Area) -> List<Piece> {
  claim every cell: Cell, links: List<Link> {
    gives(result, cell, links) == (gives(pieces, cell, links) and not hole.has(cell))
  }

  claim every cell: Cell {
    covers(result, cell) == (covers(pieces, cell) and not hole.has(cell))
  }

  claim are_parts_of(result, pieces)

  pieces.flat_map(piece => piece.area.without(hole).map(area => Piece { ..piece, area }))
}

pub spec fn are_parts_of(parts: [Piece], pieces: [Piece]) -> Bool {
  every part in parts {
    any piece in pieces { piece.area.encloses(part.area) and piece.links == part.links }
  }
}

// Returns the region that has the cells of `areas`. Those that are in `pieces` keep their
// links, and the others get `gained`.
pub fn reshaped(take pieces: List<Piece>, areas: [Area], gained: [Link]) -> List<Piece> {
  proved require agree(pieces)

  claim is_reshaped(result, old pieces, areas, gained)
  claim are_apart(result)
  claim every piece in result {
    piece.links == gained or any source in old pieces { source.links == piece.links }
  }

  claim every extent: Extent {
    if every area in areas { extent.encloses(area) } { lie_in(result, extent) }
  }

  wanted = rejoined(areas.map(area => Piece { area, links: gained }))
  wanted_areas = wanted.map(piece => piece.area)

  // The work below grows with the places where a piece crosses a wanted area. So it's skipped if
  // the cells are the same, and for the pieces that a gained cell couldn't be told from.
  if wanted_areas == outline(pieces) {
    same = rejoined(pieces)
    proof stays_within(same, old pieces, areas, gained)
    return same
  }

  distinct = rejoined(pieces.filter(piece => piece.links != gained))

  dropped = outside_all(distinct, wanted_areas)
  kept = outside_all(distinct, dropped.map(piece => piece.area))
  rest = outside_all(wanted, distinct.map(piece => piece.area))
  prove every cell: Cell, links: List<Link> {
    gives(wanted, cell, links) == (is_in_any(areas, cell) and links == gained)
  }

  prove every cell: Cell, links: List<Link> {
    gives(distinct, cell, links) == (gives(pieces, cell, links) and links != gained)
  }

  prove every cell: Cell {
    covers(dropped, cell) == (covers(distinct, cell) and not is_in_any(areas, cell))
  } by {
    gives_if_covers(dropped, cell)
  }

  prove every cell: Cell, links: List<Link> {
    gives(kept, cell, links) == (gives(distinct, cell, links) and is_in_any(areas, cell))
  }

  prove every cell: Cell, links: List<Link> {
    gives(rest, cell, links) == (gives(wanted, cell, links) and not covers(distinct, cell))
  }

  proof still_agree(kept + rest, pieces, areas, gained)
  joined = rejoined(kept + rest)
  proof stays_within(joined, pieces, areas, gained)
  joined
}

proof fn still_agree(after: [Piece], before: [Piece], areas: [Area], gained: [Link]) {
  require agree(before), is_reshaped(after, before, areas, gained)

  claim agree(after)
}

// What's true of a piece's last cell is true of the piece.
proof fn stays_within(after: [Piece], before: [Piece], areas: [Area], gained: [Link]) {
  require have_cells(after), is_reshaped(after, before, areas, gained)

  claim every piece in after {
    piece.links == gained or any source in before { source.links == piece.links }
  }

  claim every extent: Extent {
    if every area in areas { extent.encloses(area) } { lie_in(after, extent) }
  }

  prove every piece in after {
    last = Cell { row: piece.area.rows.end - 1, column: piece.area.columns.end - 1 }
    gives(after, last, piece.links) and is_in_any(areas, last)
  }
}

pub spec fn is_reshaped(after: [Piece], before: [Piece], areas: [Area], gained: [Link]) -> Bool {
  every cell: Cell, links: List<Link> {
    gives(after, cell, links)
      == (is_in_any(areas, cell)
        and if covers(before, cell) { gives(before, cell, links) } else { links == gained })
  }
}

// Whether `left` is what the holes leave of the pieces.
spec fn is_left(left: [Piece], pieces: [Piece], holes: [Area]) -> Bool {
  every cell: Cell, links: List<Link> {
    gives(left, cell, links) == (gives(pieces, cell, links) and not is_in_any(holes, cell))
  }
}

const every_line = Span(0, max_lines)

// This many holes are quicker to take out one at a time. Only the speed depends on it.
const few_holes = 4

// Returns the parts of the pieces that are in none of `holes`.
//
// Taking the holes out one at a time would try each on every piece. So those that reach through all
// the rows are taken out together, and the rest are dealt with half of the rows at a time. A piece
// is only halved if it has a column of one of those, or is next to one.
fn outside_all(
  pieces: [Piece],
  holes: [Area],
  rows: Span = every_line,
  halvings: Halvings = max_halvings,
) -> List<Piece> {
  proved require every cell: Cell {
    if covers(pieces, cell) { rows.has(cell.row) }
  }

  decreases halvings

  claim is_left(result, pieces, holes)

  if pieces.is_empty() { return [] }
  tall = holes.filter(hole => hole.rows.takes_in(rows))
  short = holes.filter(hole => is_inner(hole.rows.start, rows) or is_inner(hole.rows.end, rows))
  parts = outside_columns(pieces, tall.map(hole => hole.columns))
  if halvings == 0 or short.size <= few_holes { return outside_each(parts, short) }

  shadow = Shadow.of(short.map(hole => hole.columns))
  finished = parts.filter(part => not shadow.touches(part.area.columns))
  rest = parts.filter(part => shadow.touches(part.area.columns))
  (upper, lower) = halved_rows(rows, short)
  above = outside_all(in_rows(rest, upper), short, upper, halvings - 1)
  below = outside_all(in_rows(rest, lower), short, lower, halvings - 1)
  finished + above + below
}

fn outside_each(take pieces: List<Piece>, holes: [Area]) -> List<Piece> {
  claim is_left(result, old pieces, holes)

  for hole in holes { pieces = outside(pieces, hole) }
  pieces
}

fn outside_columns(pieces: [Piece], spans: [Span]) -> List<Piece> {
  claim every cell: Cell, links: List<Link> {
    gives(result, cell, links)
      == (gives(pieces, cell, links) and not any span in spans { span.has(cell.column) })
  }

  shadow = Shadow.of(spans)
  pieces.flat_map(piece => shadow.uncovered(piece.area.columns)
    .map(columns => Piece { ..piece, area: Area { ..piece.area, columns } }))
}

fn in_rows(pieces: [Piece], rows: Span) -> List<Piece> {
  claim every cell: Cell, links: List<Link> {
    gives(result, cell, links) == (gives(pieces, cell, links) and rows.has(cell.row))
  }

  inside(pieces, Area { rows, columns: every_line })
}

// Cuts `rows` in two, so that each part has half of the holes' edges.
fn halved_rows(rows: Span, holes: [Area]) -> (Span, Span) {
  proved require any hole in holes {
    is_inner(hole.rows.start, rows) or is_inner(hole.rows.end, rows)
  }

  claim result.0.start == rows.start and result.0.end == result.1.start and result.1.end == rows.end

  var edges = List<Index>()
  for hole in holes {
    if is_inner(hole.rows.start, rows) { edges.push(hole.rows.start) }
    if is_inner(hole.rows.end, rows) { edges.push(hole.rows.end) }
  }

  edges.sort()
  middle = edges[edges.size / 2]
  (Span(rows.start, middle), Span(middle, rows.end))
}

// Whether `rows` has lines on both sides of `edge`.
fn is_inner(edge: Index, rows: Span) -> Bool { rows.start < edge < rows.end }
