// Where a rule applies. Its region is a list of pieces, which say what its references are in each
// part.
import bytes { Bytes }
import ./grid { Area, Axis, Cell, Extent, Index, Span, is_in_any }
import ./references { Link, stem_from }
import ./shadows { Shadow }

// A rectangle in which the rule's test has the same links, one for each of its slots.
pub data Piece { area: Area, links: List<Link> }

// Users' saved sheets have this name for `links`.
pub Piece is Bytes { links as "references" }

// Whether the region covers `cell`, with those links. That's all that a list of pieces means.
pub spec fn gives(pieces: [Piece], cell: Cell, links: [Link]) -> Bool {
  any piece in pieces { piece.area.has(cell) and piece.links == links }
}

pub spec fn mean_the_same(a: [Piece], b: [Piece]) -> Bool {
  every cell: Cell, links: List<Link> { gives(a, cell, links) == gives(b, cell, links) }
}

// Whether each of `pieces` has the links of one of `sources`.
pub spec fn has_links_of(pieces: [Piece], sources: [Piece]) -> Bool {
  every piece in pieces {
    any source in sources { source.links == piece.links }
  }
}

// Whether no cell is in two of the pieces.
pub spec fn are_apart(pieces: [Piece]) -> Bool {
  every i, later in pieces {
    every j in 0..i { not pieces[j].area.meets(later.area) }
  }
}

// The same, except that a piece may be listed twice.
pub spec fn meet_only_themselves(pieces: [Piece]) -> Bool {
  every a in pieces {
    every b in pieces {
      if a.area.meets(b.area) { a == b }
    }
  }
}

// Whether pieces only overlap where they have the same links.
pub spec fn agree(pieces: [Piece]) -> Bool {
  every a in pieces {
    every b in pieces {
      if a.area.meets(b.area) { a.links == b.links }
    }
  }
}

pub spec fn have_cells(pieces: [Piece]) -> Bool {
  every piece in pieces { not piece.area.is_empty() }
}

pub spec fn lie_in(pieces: [Piece], extent: Extent) -> Bool {
  every piece in pieces { extent.encloses(piece.area) }
}

pub spec fn all_stem_from(pieces: [Piece], written: [Link]) -> Bool {
  every piece in pieces { stem_from(piece.links, written) }
}

pub spec fn covers(pieces: [Piece], cell: Cell) -> Bool {
  any piece in pieces { piece.area.has(cell) }
}

pub proof fn gives_if_covers(pieces: [Piece], cell: Cell) {
  claim covers(pieces, cell) == any links: List<Link> { gives(pieces, cell, links) }

  if pieces.first_where(piece => piece.area.has(cell)) is some(piece) {
    prove gives(pieces, cell, piece.links)
  }
}

// Whether the region covers `cell`, and the reference in `slot` leads from there to `target`.
pub spec fn refers(pieces: [Piece], cell: Cell, slot: Size, target: Cell) -> Bool {
  any piece in pieces {
    piece.area.has(cell) and leads(piece.links, cell, slot, target)
  }
}

pub spec fn leads(links: [Link], cell: Cell, slot: Size, target: Cell) -> Bool {
  slot < links.size and links[slot].reference() is some(reference) and reference.leads(cell, target)
}

// Whether the region covers `cell`, and the reference in `slot` is lost there.
pub spec fn has_lost(pieces: [Piece], cell: Cell, slot: Size) -> Bool {
  any piece in pieces {
    piece.area.has(cell) and slot < piece.links.size and piece.links[slot].is_lost()
  }
}

// Whether the region covers `cell`, and a reference points from there to `line` of `axis`, which
// may be outside the grid.
pub spec fn points_to(pieces: [Piece], cell: Cell, axis: Axis, line: Int) -> Bool {
  any piece in pieces {
    piece.area.has(cell) and has_line(piece.links, cell, axis, line)
  }
}

pub spec fn has_line(links: [Link], cell: Cell, axis: Axis, line: Int) -> Bool {
  any link in links {
    link.reference() is some(reference) and reference.coordinate(axis).line(cell.line(axis)) == line
  }
}

// Whether `at` is an edge of the grid, and a reference from `cell` points past that edge.
pub spec fn looks_past(pieces: [Piece], cell: Cell, extent: Extent, axis: Axis, at: Int) -> Bool {
  any line: Int {
    points_to(pieces, cell, axis, line)
      and ((at == 0 and line < 0) or (at == extent.lines(axis) and line >= at))
  }
}

// Returns the same region in its one standard form: each row is divided into the widest runs that
// have the same links, and equal runs in neighboring rows are joined. Only joining the pieces
// as they come would get stuck on shapes such as a pinwheel, so they're cut up first.
// Pieces may overlap if they have the same links.
pub fn rejoined(take pieces: List<Piece>) -> List<Piece> {
  claim mean_the_same(result, old pieces)
  claim has_links_of(result, old pieces)
  claim have_cells(result)
  claim if agree(old pieces) { are_apart(result) }
  claim every extent: Extent {
    if lie_in(old pieces, extent) { lie_in(result, extent) }
  }

  claim every cell: Cell { covers(result, cell) == covers(old pieces, cell) }
  claim every cell: Cell, slot: Size, target: Cell {
    refers(result, cell, slot, target) == refers(old pieces, cell, slot, target)
  }

  claim every cell: Cell, slot: Size {
    has_lost(result, cell, slot) == has_lost(old pieces, cell, slot)
  }

  pieces.retain(piece => not piece.area.is_empty())
  if pieces.size <= 1 { return pieces }
  cuts = row_edges(pieces)
  joined = joined_along(widest_runs(pieces, cuts), :rows)
  proof is_within(joined, old pieces)
  joined
}

// Returns the rectangles that the region would have if its links were the same everywhere.
pub fn outline(pieces: [Piece]) -> List<Area> {
  claim every cell: Cell { is_in_any(result, cell) == covers(pieces, cell) }
  claim every extent: Extent {
    if lie_in(pieces, extent) {
      every area in result { extent.encloses(area) }
    }
  }

  rejoined(pieces.map(piece => Piece { area: piece.area, links: [] })).map(piece => piece.area)
}

// What's true of the pieces' cells is true of the pieces, so long as each has a cell.
pub proof fn is_within(part: [Piece], whole: [Piece]) {
  require have_cells(part)
  require every cell: Cell, links: List<Link> {
    if gives(part, cell, links) { gives(whole, cell, links) }
  }

  claim has_links_of(part, whole)
  claim if agree(whole) { agree(part) }
  claim every extent: Extent {
    if lie_in(whole, extent) { lie_in(part, extent) }
  }

  prove every piece in part {
    gives(
      whole,
      Cell { row: piece.area.rows.end - 1, column: piece.area.columns.end - 1 },
      piece.links,
    )
  }
}

// No list is long enough to be halved more often. The count shows that the stack can't run out.
pub const max_halvings = 56

pub type Halvings = Int where 0 <= it <= max_halvings

// Returns pieces that are each as wide as they can be in all of their rows.
//
// Cutting them all into bands does that, but cuts a tall piece at the edges of every other, however
// far to the side. Where that's too many cuts, the pieces that need none are set aside, and the
// rest are dealt with half of the rows at a time. So a piece is cut about twice for each halving.
fn widest_runs(pieces: [Piece], cuts: [Index], halvings: Halvings = max_halvings) -> List<Piece> {
  proved require have_cells(pieces), are_edges(cuts, pieces)
  decreases halvings

  claim mean_the_same(result, pieces)
  claim have_cells(result)
  claim if agree(pieces) { meet_only_themselves(result) }

  if halvings == 0 or cuts.size <= 2 or has_few_bands(pieces, cuts) {
    return joined_along(banded(pieces, cuts), :columns)
  }

  (finished, rest) = set_aside(pieces, cuts)
  middle = cuts.size / 2
  above = widest_runs(clipped(rest, cuts, 0, middle), cuts[..middle + 1], halvings - 1)
  below = widest_runs(clipped(rest, cuts, middle, cuts.size - 1), cuts[middle..], halvings - 1)

  spec upper = Span(cuts[0], cuts[middle])
  spec lower = Span(cuts[middle], cuts[cuts.size - 1])
  prove every cell: Cell, links: List<Link> {
    gives(rest, cell, links) == (gives(above, cell, links) or gives(below, cell, links))
  }

  prove if agree(pieces) { meet_only_themselves(finished + above + below) } by {
    halves_stay_apart(finished, rest, above, below, upper, lower)
  }

  finished + above + below
}

// The halves share no row, and only have cells of `rest`, which no finished piece meets.
proof fn halves_stay_apart(
  finished: [Piece],
  rest: [Piece],
  above: [Piece],
  below: [Piece],
  upper: Span,
  lower: Span,
) {
  require meet_only_themselves(finished), meet_only_themselves(above), meet_only_themselves(below)
  require never_meet(finished, rest), upper.end <= lower.start
  require is_clipped(above, rest, upper), is_clipped(below, rest, lower)

  claim meet_only_themselves(finished + above + below)
}

spec fn never_meet(some_pieces: [Piece], others: [Piece]) -> Bool {
  every a in some_pieces {
    every b in others { not a.area.meets(b.area) }
  }
}

// Whether `part` is what `whole` has in `rows`.
spec fn is_clipped(part: [Piece], whole: [Piece], rows: Span) -> Bool {
  every cell: Cell, links: List<Link> {
    gives(part, cell, links) == (rows.has(cell.row) and gives(whole, cell, links))
  }
}

// Joins the pieces that reach from the first cut to the last. Returns those of them that touch no
// shorter piece, and then all the other pieces.
fn set_aside(pieces: [Piece], cuts: [Index]) -> (List<Piece>, List<Piece>) {
  require cuts.size > 0
  proved require have_cells(pieces), are_edges(cuts, pieces)

  claim mean_the_same(result.0 + result.1, pieces)
  claim have_cells(result.0) and have_cells(result.1) and are_edges(cuts, result.1)
  claim if agree(pieces) {
    meet_only_themselves(result.0) and never_meet(result.0, result.1) and agree(result.1)
  }

  top = cuts[0]
  bottom = cuts[cuts.size - 1]
  tall = joined_along(pieces.filter(piece => piece.reaches(top, bottom)), :columns)
  short = pieces.filter(piece => not piece.reaches(top, bottom))
  shadow = Shadow.of(short.map(piece => piece.area.columns))
  finished = tall.filter(piece => not shadow.touches(piece.area.columns))

  prove if agree(pieces) { meet_only_themselves(tall) }
  prove every piece in short { shadow.hides(piece.area.columns) }
  prove never_meet(finished, short)

  rest = short + tall.filter(piece => shadow.touches(piece.area.columns))
  prove mean_the_same(finished + rest, pieces)
  proof is_within(rest, pieces)
  (finished, rest)
}

fn Piece.reaches(self, top: Index, bottom: Index) -> Bool {
  @area.rows.start == top and @area.rows.end == bottom
}

// Lists the rows at which a piece starts or ends, in order.
fn row_edges(pieces: [Piece]) -> List<Index> {
  claim are_edges(result, pieces)

  var edges = List<Index>()
  for piece in pieces { edges.extend([piece.area.rows.start, piece.area.rows.end]) }

  edges.sort()
  edges.dedup()
  edges
}

spec fn are_edges(cuts: [Int], pieces: [Piece]) -> Bool {
  cuts.is_sorted() and every piece in pieces {
    cuts.has(piece.area.rows.start) and cuts.has(piece.area.rows.end)
  }
}

// Whether `banded` would make no more than four bands for each piece. Only the speed depends on it.
fn has_few_bands(pieces: [Piece], cuts: [Int]) -> Bool {
  var spare = 4 * pieces.size
  for piece in pieces {
    rows = piece.area.rows
    bands =
      cuts[cuts.partition_point(cut => cut < rows.start)..].partition_point(cut => cut < rows.end)
    if bands > spare { return false }
    spare -= bands
  }

  true
}

// Returns the parts of the pieces that are between two of the cuts.
fn clipped(pieces: [Piece], cuts: [Index], first: Size, last: Size) -> List<Piece> {
  require first <= last < cuts.size
  proved require have_cells(pieces), are_edges(cuts, pieces)

  claim is_clipped(result, pieces, Span(cuts[first], cuts[last]))
  claim if agree(pieces) { agree(result) }
  claim have_cells(result) and are_edges(cuts[first..last + 1], result)

  pieces.filter_map(piece => {
    top = max(piece.area.rows.start, cuts[first])
    bottom = min(piece.area.rows.end, cuts[last])
    if top >= bottom { return none }
    Piece { ..piece, area: piece.area.with_span(:rows, Span(top, bottom)) }
  })
}

// Cuts pieces so that any two have either the same rows or none in common.
fn banded(pieces: [Piece], cuts: [Int]) -> List<Piece> {
  proved require have_cells(pieces), are_edges(cuts, pieces)

  claim mean_the_same(result, pieces)
  claim have_cells(result)
  claim if agree(pieces) { can_join(result, :columns) }

  bands = pieces.flat_map(piece => piece.split(:rows, cuts))
  prove every band in bands {
    any piece in pieces { band.is_part_of(piece, :rows) }
  }

  prove every band in bands {
    band.area.rows.is_uncut(cuts)
      and cuts.has(band.area.rows.start)
      and cuts.has(band.area.rows.end)
  }

  bands
}

// Cuts the piece just before each line in `cuts`, which are in order.
pub fn Piece.split(self, axis: Axis, cuts: [Int]) -> List<Piece> {
  claim every cell: Cell {
    @area.has(cell) == any part in result { part.area.has(cell) }
  }

  claim every part in result { part.is_part_of(self, axis) }
  claim every part in result { part.area.span(axis).ends_at(@area.span(axis), cuts) }
  claim meet_only_themselves(result) and are_apart(result)
  claim if cuts.is_sorted() {
    every part in result { part.area.span(axis).is_uncut(cuts) }
  }

  @area.span(axis).split(cuts).map(lines => Piece { ..self, area: @area.with_span(axis, lines) })
}

// Whether this is some of `whole`'s lines along `axis`, and not none of them.
pub spec fn Piece.is_part_of(self, whole: Piece, axis: Axis) -> Bool {
  lines = @area.span(axis)
  @links == whole.links
    and @area.span(axis.other()) == whole.area.span(axis.other())
    and whole.area.span(axis).start <= lines.start < lines.end <= whole.area.span(axis).end
}

// Whether joining along `axis` leaves no overlap: no piece is empty, and any two that meet line up.
spec fn can_join(pieces: [Piece], axis: Axis) -> Bool {
  every a in pieces {
    not a.area.is_empty() and every b in pieces { a.fits_with(b, axis) }
  }
}

spec fn Piece.fits_with(self, other: Piece, axis: Axis) -> Bool {
  if @area.meets(other.area) {
    @links == other.links and @area.span(axis.other()) == other.area.span(axis.other())
  } else {
    true
  }
}

// The order in which `joined_along` sorts pieces.
spec fn Piece.is_no_later(self, other: Piece, axis: Axis) -> Bool {
  a = @area.span(axis.other())
  b = other.area.span(axis.other())
  if a.start != b.start { return a.start < b.start }
  if a.end != b.end { return a.end < b.end }
  @area.span(axis).start <= other.area.span(axis).start
}

// Joins pieces that continue each other along `axis`.
fn joined_along(take pieces: List<Piece>, axis: Axis) -> List<Piece> {
  claim mean_the_same(result, old pieces)
  claim if have_cells(old pieces) { have_cells(result) }
  claim line_up_with(result, old pieces, axis)
  claim if can_join(old pieces, axis) { are_apart(result) }

  pieces.sort_by(piece => piece.area.sort_key(axis))
  var joined = List<Piece>()
  spec sorted = pieces
  prove is_in_order(sorted, axis)
  for at, piece in take pieces {
    invariant mean_the_same(joined, sorted[..at])
    invariant if have_cells(sorted) { have_cells(joined) }
    invariant line_up_with(joined, sorted, axis)

    invariant if can_join(sorted, axis) { is_joined_up_to(joined, sorted, at, axis) }

    if joined.last() is some(last) and last.joined_area(piece, axis) is some(area) {
      joined[joined.size - 1].area = area
    } else {
      joined.push(piece)
    }
  }

  joined
}

// Returns the one rectangle that two pieces make, if `next` starts in this one or just after it.
fn Piece.joined_area(self, next: Piece, axis: Axis) -> Area? {
  claim if result is some(both) {
    @links == next.links
      and every cell: Cell { both.has(cell) == (@area.has(cell) or next.area.has(cell)) }
  }

  first = @area.span(axis)
  second = next.area.span(axis)
  lines_up = @area.span(axis.other()) == next.area.span(axis.other())
  touches = first.start <= second.start <= first.end
  if not (lines_up and touches and @links == next.links) { return none }
  @area.with_span(axis, Span(first.start, max(first.end, second.end)))
}

// Whether each of `pieces` has the same lines across `axis` as one of `sources`.
spec fn line_up_with(pieces: [Piece], sources: [Piece], axis: Axis) -> Bool {
  every piece in pieces {
    any source in sources {
      source.area.span(axis.other()) == piece.area.span(axis.other())
    }
  }
}

spec fn is_in_order(pieces: [Piece], axis: Axis) -> Bool {
  every i, later in pieces {
    every j in 0..i { pieces[j].is_no_later(later, axis) }
  }
}

// Only the last joined piece can meet one that's still to come, and then the two line up.
spec fn is_joined_up_to(joined: [Piece], sorted: [Piece], at: Int, axis: Axis) -> Bool {
  are_apart(joined) and every i, done in joined {
    not done.area.is_empty() and every k, next in sorted {
      if k >= at {
        if i == joined.size - 1 {
          done.is_no_later(next, axis) and done.fits_with(next, axis)
        } else {
          not done.area.meets(next.area)
        }
      }
    }
  }
}
