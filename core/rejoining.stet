// Rejoins the pieces of a region, so that its form depends only on its cells and their links.
import ./grid { Area, Axis, Cell, Extent, Index, Span, is_in_any }
import ./pieces {
  Piece, agree, are_apart, covers, gives, has_links_of, have_cells, is_within, lie_in,
  mean_the_same, meet_only_themselves,
}
import ./references { Link }
import ./shadows { Shadow }
import ./targets { has_lost, refers }

// Returns the same region in its one standard form: each row is divided into the widest runs that
// have the same links, and equal runs in neighboring rows are joined. Only joining the pieces as
// they come would get stuck on shapes such as a pinwheel, so they're cut up first. Pieces may
// overlap if they have the same links.
pub fn rejoined(take pieces: List<Piece>) -> List<Piece> {
  claim mean_the_same(result, old pieces)
  claim has_links_of(result, old pieces)
  claim have_cells(result)
  claim if agree(old pieces) { are_apart(result) }
  claim every extent: Extent {
    if lie_in(old pieces, extent) { lie_in(result, extent) }
  }

  claim every cell: Cell { covers(result, cell) == covers(old pieces, cell) }
  claim every cell: Cell, slot: Size, target: Cell {
    refers(result, cell, slot, target) == refers(old pieces, cell, slot, target)
  }

  claim every cell: Cell, slot: Size {
    has_lost(result, cell, slot) == has_lost(old pieces, cell, slot)
  }

  pieces.retain(piece => not piece.area.is_empty())
  if pieces.size <= 1 { return pieces }
  cuts = row_edges(pieces)
  joined = joined_along(widest_runs(pieces, cuts), :rows)
  proof is_within(joined, old pieces)
  joined
}

// Returns the rectangles that the region would have if its links were the same everywhere.
pub fn outline(pieces: [Piece]) -> List<Area> {
  claim every cell: Cell { is_in_any(result, cell) == covers(pieces, cell) }
  claim every extent: Extent {
    if lie_in(pieces, extent) {
      every area in result { extent.encloses(area) }
    }
  }

  rejoined(pieces.map(piece => Piece { area: piece.area, links: [] })).map(piece => piece.area)
}

// No list is long enough to be halved more often. The count shows that the stack can't run out.
pub const max_halvings = 56

pub type Halvings = Int where 0 <= it <= max_halvings

// Returns pieces that are each as wide as they can be in all of their rows.
//
// Cutting them all into bands does that, but cuts a tall piece at the edges of every other, however
// far to the side. Where that's too many cuts, the pieces that need none are set aside, and the
// rest are dealt with half of the rows at a time. So a piece is cut about twice for each halving.
fn widest_runs(pieces: [Piece], cuts: [Index], halvings: Halvings = max_halvings) -> List<Piece> {
  proved require have_cells(pieces), are_edges(cuts, pieces)
  decreases halvings

  claim mean_the_same(result, pieces)
  claim have_cells(result)
  claim if agree(pieces) { meet_only_themselves(result) }

  if halvings == 0 or cuts.size <= 2 or has_few_bands(pieces, cuts) {
    return joined_along(banded(pieces, cuts), :columns)
  }

  (finished, rest) = set_aside(pieces, cuts)
  middle = cuts.size / 2
  above = widest_runs(clipped(rest, cuts, 0, middle), cuts[..middle + 1], halvings - 1)
  below = widest_runs(clipped(rest, cuts, middle, cuts.size - 1), cuts[middle..], halvings - 1)

  spec upper = Span(cuts[0], cuts[middle])
  spec lower = Span(cuts[middle], cuts[cuts.size - 1])
  prove every cell: Cell, links: List<Link> {
    gives(rest, cell, links) == (gives(above, cell, links) or gives(below, cell, links))
  }

  prove if agree(pieces) { meet_only_themselves(finished + above + below) } by {
    halves_stay_apart(finished, rest, above, below, upper, lower)
  }

  finished + above + below
}

// Joins the pieces that reach from the first cut to the last. Returns those of them that touch no
// shorter piece, and then all the other pieces.
fn set_aside(pieces: [Piece], cuts: [Index]) -> (List<Piece>, List<Piece>) {
  require cuts.size > 0
  proved require have_cells(pieces), are_edges(cuts, pieces)

  claim mean_the_same(result.0 + result.1, pieces)
  claim have_cells(result.0) and have_cells(result.1) and are_edges(cuts, result.1)
  claim if agree(pieces) {
    meet_only_themselves(result.0) and never_meet(result.0, result.1) and agree(result.1)
  }

  top = cuts[0]
  bottom = cuts[cuts.size - 1]
  tall = joined_along(pieces.filter(piece => reaches(piece, top, bottom)), :columns)
  short = pieces.filter(piece => not reaches(piece, top, bottom))
  shadow = Shadow.of(short.map(piece => piece.area.columns))
  finished = tall.filter(piece => not shadow.touches(piece.area.columns))

  prove if agree(pieces) { meet_only_themselves(tall) }
  prove every piece in short { shadow.hides(piece.area.columns) }
  prove never_meet(finished, short)

  rest = short + tall.filter(piece => shadow.touches(piece.area.columns))
  prove mean_the_same(finished + rest, pieces)
  proof is_within(rest, pieces)
  (finished, rest)
}

fn reaches(piece: Piece, top: Index, bottom: Index) -> Bool {
  piece.area.rows.start == top and piece.area.rows.end == bottom
}

// Lists the rows at which a piece starts or ends, in order.
fn row_edges(pieces: [Piece]) -> List<Index> {
  claim are_edges(result, pieces)

  var edges = List<Index>()
  for piece in pieces { edges.extend([piece.area.rows.start, piece.area.rows.end]) }

  edges.sort()
  edges.dedup()
  edges
}

// Whether `banded` would make no more than four bands for each piece. Only the speed depends on it.
fn has_few_bands(pieces: [Piece], cuts: [Int]) -> Bool {
  var spare = 4 * pieces.size
  for piece in pieces {
    rows = piece.area.rows
    bands =
      cuts[cuts.partition_point(cut => cut < rows.start)..].partition_point(cut => cut < rows.end)
    if bands > spare { return false }
    spare -= bands
  }

  true
}

// Returns the parts of the pieces that are between two of the cuts.
fn clipped(pieces: [Piece], cuts: [Index], first: Size, last: Size) -> List<Piece> {
  require first <= last < cuts.size
  proved require have_cells(pieces), are_edges(cuts, pieces)

  claim is_clipped(result, pieces, Span(cuts[first], cuts[last]))
  claim if agree(pieces) { agree(result) }
  claim have_cells(result) and are_edges(cuts[first..last + 1], result)

  pieces.filter_map(piece => {
    top = max(piece.area.rows.start, cuts[first])
    bottom = min(piece.area.rows.end, cuts[last])
    if top >= bottom { return none }
    Piece { ..piece, area: piece.area.with_span(:rows, Span(top, bottom)) }
  })
}

// Cuts pieces so that any two have either the same rows or none in common.
fn banded(pieces: [Piece], cuts: [Int]) -> List<Piece> {
  proved require have_cells(pieces), are_edges(cuts, pieces)

  claim mean_the_same(result, pieces)
  claim have_cells(result)
  claim if agree(pieces) { can_join(result, :columns) }

  bands = pieces.flat_map(piece => piece.split(:rows, cuts))
  prove every band in bands {
    any piece in pieces { band.is_part_of(piece, :rows) }
  }

  prove every band in bands {
    band.area.rows.is_uncut(cuts)
      and cuts.has(band.area.rows.start)
      and cuts.has(band.area.rows.end)
  }

  bands
}

// Joins pieces that continue each other along `axis`.
fn joined_along(take pieces: List<Piece>, axis: Axis) -> List<Piece> {
  claim mean_the_same(result, old pieces)
  claim if have_cells(old pieces) { have_cells(result) }
  claim line_up_with(result, old pieces, axis)
  claim if can_join(old pieces, axis) { are_apart(result) }

  pieces.sort_by(piece => piece.area.sort_key(axis))
  var joined = List<Piece>()
  spec sorted = pieces
  prove is_in_order(sorted, axis)
  for at, piece in take pieces {
    invariant mean_the_same(joined, sorted[..at])
    invariant if have_cells(sorted) { have_cells(joined) }
    invariant line_up_with(joined, sorted, axis)

    invariant if can_join(sorted, axis) { is_joined_up_to(joined, sorted, at, axis) }

    if joined.last() is some(last) and joined_area(last, piece, axis) is some(area) {
      joined[joined.size - 1].area = area
    } else {
      joined.push(piece)
    }
  }

  joined
}

// Returns the one rectangle that two pieces make, if `next` starts in `piece` or just after it.
fn joined_area(piece: Piece, next: Piece, axis: Axis) -> Area? {
  claim if result is some(both) {
    piece.links == next.links and every cell: Cell {
      both.has(cell) == (piece.area.has(cell) or next.area.has(cell))
    }
  }

  first = piece.area.span(axis)
  second = next.area.span(axis)
  lines_up = piece.area.span(axis.other()) == next.area.span(axis.other())
  touches = first.start <= second.start <= first.end
  if not (lines_up and touches and piece.links == next.links) { return none }
  piece.area.with_span(axis, Span(first.start, max(first.end, second.end)))
}

// The rest of this file defines the words that the claims use, and proves them.

spec fn never_meet(some_pieces: [Piece], others: [Piece]) -> Bool {
  every a in some_pieces {
    every b in others { not a.area.meets(b.area) }
  }
}

// Whether `part` is what `whole` has in `rows`.
spec fn is_clipped(part: [Piece], whole: [Piece], rows: Span) -> Bool {
  every cell: Cell, links: List<Link> {
    gives(part, cell, links) == (rows.has(cell.row) and gives(whole, cell, links))
  }
}

spec fn are_edges(cuts: [Int], pieces: [Piece]) -> Bool {
  cuts.is_sorted() and every piece in pieces {
    cuts.has(piece.area.rows.start) and cuts.has(piece.area.rows.end)
  }
}

// Whether joining along `axis` leaves no overlap: no piece is empty, and any two that meet line up.
spec fn can_join(pieces: [Piece], axis: Axis) -> Bool {
  every a in pieces {
    not a.area.is_empty() and every b in pieces { fits_with(a, b, axis) }
  }
}

spec fn fits_with(piece: Piece, other: Piece, axis: Axis) -> Bool {
  if piece.area.meets(other.area) {
    piece.links == other.links and piece.area.span(axis.other()) == other.area.span(axis.other())
  } else {
    true
  }
}

// The order in which `joined_along` sorts pieces.
spec fn is_no_later(piece: Piece, other: Piece, axis: Axis) -> Bool {
  a = piece.area.span(axis.other())
  b = other.area.span(axis.other())
  if a.start != b.start { return a.start < b.start }
  if a.end != b.end { return a.end < b.end }
  piece.area.span(axis).start <= other.area.span(axis).start
}

// Whether each of `pieces` has the same lines across `axis` as one of `sources`.
spec fn line_up_with(pieces: [Piece], sources: [Piece], axis: Axis) -> Bool {
  every piece in pieces {
    any source in sources {
      source.area.span(axis.other()) == piece.area.span(axis.other())
    }
  }
}

spec fn is_in_order(pieces: [Piece], axis: Axis) -> Bool {
  every i, later in pieces {
    every j in 0..i { is_no_later(pieces[j], later, axis) }
  }
}

// Only the last joined piece can meet one that's still to come, and then the two line up.
spec fn is_joined_up_to(joined: [Piece], sorted: [Piece], at: Int, axis: Axis) -> Bool {
  are_apart(joined) and every i, done in joined {
    not done.area.is_empty() and every k, next in sorted {
      if k >= at {
        if i == joined.size - 1 {
          is_no_later(done, next, axis) and fits_with(done, next, axis)
        } else {
          not done.area.meets(next.area)
        }
      }
    }
  }
}

// The halves share no row, and only have cells of `rest`, which no finished piece meets.
proof fn halves_stay_apart(
  finished: [Piece],
  rest: [Piece],
  above: [Piece],
  below: [Piece],
  upper: Span,
  lower: Span,
) {
  require meet_only_themselves(finished), meet_only_themselves(above), meet_only_themselves(below)
  require never_meet(finished, rest), upper.end <= lower.start
  require is_clipped(above, rest, upper), is_clipped(below, rest, lower)

  claim meet_only_themselves(finished + above + below)
}
