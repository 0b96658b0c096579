// Where a rule applies. Its region is a list of pieces, which say what its references are in each
// part.
import ./grid { Area, Axis, Cell, Span }
import ./references { Reference }

// A rectangle in which the rule's test has the same references. There's one for each of the test's
// slots, and none stands for a lost one.
pub data Piece { area: Area, references: List<Reference?> }

// Whether the region covers `cell`, with those references. That's all that a list of pieces means.
pub spec fn gives(pieces: [Piece], cell: Cell, references: [Reference?]) -> Bool {
  any piece in pieces { piece.area.has(cell) and piece.references == references }
}

pub spec fn mean_the_same(a: [Piece], b: [Piece]) -> Bool {
  every cell: Cell, references: List<Reference?> {
    gives(a, cell, references) == gives(b, cell, references)
  }
}

// Whether each of `pieces` has the references of one of `sources`.
pub spec fn has_references_of(pieces: [Piece], sources: [Piece]) -> Bool {
  every piece in pieces {
    any source in sources { source.references == piece.references }
  }
}

pub spec fn covers(pieces: [Piece], cell: Cell) -> Bool {
  any piece in pieces { piece.area.has(cell) }
}

// Whether the region covers `cell`, and the reference in `slot` leads from there to `target`.
pub spec fn refers(pieces: [Piece], cell: Cell, slot: Size, target: Cell) -> Bool {
  any piece in pieces {
    piece.area.has(cell) and leads(piece.references, cell, slot, target)
  }
}

pub spec fn leads(references: [Reference?], cell: Cell, slot: Size, target: Cell) -> Bool {
  slot < references.size and references[slot] is some(reference) and reference.leads(cell, target)
}

// Returns the same region in its one standard form: each row is divided into the widest runs that
// have the same references, and equal runs in neighboring rows are joined. Only joining the pieces
// as they come would get stuck on shapes such as a pinwheel, so they're first cut into bands.
// Pieces may overlap if they have the same references.
pub fn rejoined(take pieces: List<Piece>) -> List<Piece> {
  claim mean_the_same(result, old pieces)
  claim has_references_of(result, old pieces)
  claim every cell: Cell { covers(result, cell) == covers(old pieces, cell) }
  claim every cell: Cell, slot: Size, target: Cell {
    refers(result, cell, slot, target) == refers(old pieces, cell, slot, target)
  }

  pieces.retain(piece => not piece.area.is_empty())
  if pieces.size <= 1 { return pieces }
  joined_along(joined_along(banded(pieces), :columns), :rows)
}

// Cuts pieces so that any two have either the same rows or none in common.
fn banded(pieces: [Piece]) -> List<Piece> {
  claim mean_the_same(result, pieces)
  claim has_references_of(result, pieces)

  var cuts = List<Int>()
  for piece in pieces { cuts.extend([piece.area.rows.start, piece.area.rows.end]) }
  cuts.sort()
  cuts.dedup()

  pieces.flat_map(piece => piece.split(:rows, cuts))
}

// Cuts the piece just before each line in `cuts`, which are in order.
pub fn Piece.split(self, axis: Axis, cuts: [Int]) -> List<Piece> {
  claim every cell: Cell {
    @area.has(cell) == any part in result { part.area.has(cell) }
  }

  claim every part in result { part.references == @references }
  claim if cuts.is_sorted() {
    every part in result { part.area.span(axis).is_uncut(cuts) }
  }

  @area.span(axis).split(cuts).map(lines => Piece { ..self, area: @area.with_span(axis, lines) })
}

// Joins pieces that continue each other along `axis`.
fn joined_along(take pieces: List<Piece>, axis: Axis) -> List<Piece> {
  claim mean_the_same(result, old pieces)
  claim has_references_of(result, old pieces)

  pieces.sort_by(piece => {
    across = piece.area.span(axis.other())
    (across.start, across.end, piece.area.span(axis).start)
  })

  var joined = List<Piece>()
  spec sorted = pieces
  for at, piece in take pieces {
    invariant mean_the_same(joined, sorted[..at])
    invariant has_references_of(joined, sorted)

    if joined.last() is some(last) and last.joined_area(piece, axis) is some(area) {
      joined[joined.size - 1].area = area
    } else {
      joined.push(piece)
    }
  }

  joined
}

// Returns the one rectangle that two pieces make, if `next` starts in this one or just after it.
fn Piece.joined_area(self, next: Piece, axis: Axis) -> Area? {
  claim if result is some(both) {
    @references == next.references
      and every cell: Cell { both.has(cell) == (@area.has(cell) or next.area.has(cell)) }
  }

  first = @area.span(axis)
  second = next.area.span(axis)
  lines_up = @area.span(axis.other()) == next.area.span(axis.other())
  touches = first.start <= second.start <= first.end
  if not (lines_up and touches and @references == next.references) { return none }
  @area.with_span(axis, Span(first.start, max(first.end, second.end)))
}
