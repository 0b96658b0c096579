// Where a rule applies. Its region is a list of pieces, which say what its links are in each part.
import bytes { Bytes }
import ./grid { Area, Axis, Cell, Extent }
import ./references { Link, stem_from }

// A rectangle in which the rule's test has the same links, one for each of its slots.
pub data Piece { area: Area, links: List<Link> }

// Users' saved sheets have this name for `links`.
pub Piece is Bytes { links as "references" }

// Cuts the piece just before each line in `cuts`, which are in order.
pub fn Piece.split(self, axis: Axis, cuts: [Int]) -> List<Piece> {
  claim every cell: Cell {
    @area.has(cell) == any part in result { part.area.has(cell) }
  }

  claim every part in result { part.is_part_of(self, axis) }
  claim every part in result { part.area.span(axis).ends_at(@area.span(axis), cuts) }
  claim meet_only_themselves(result) and are_apart(result)
  claim if cuts.is_sorted() {
    every part in result { part.area.span(axis).is_uncut(cuts) }
  }

  @area.span(axis).split(cuts).map(lines => Piece { ..self, area: @area.with_span(axis, lines) })
}

// The rest of this file defines what a list of pieces means, for claims.

// Whether the region covers `cell`, with those links. That's all that a list of pieces means.
pub spec fn gives(pieces: [Piece], cell: Cell, links: [Link]) -> Bool {
  any piece in pieces { piece.area.has(cell) and piece.links == links }
}

pub spec fn mean_the_same(a: [Piece], b: [Piece]) -> Bool {
  every cell: Cell, links: List<Link> { gives(a, cell, links) == gives(b, cell, links) }
}

// Whether each of `pieces` has the links of one of `sources`.
pub spec fn has_links_of(pieces: [Piece], sources: [Piece]) -> Bool {
  every piece in pieces {
    any source in sources { source.links == piece.links }
  }
}

// Whether no cell is in two of the pieces.
pub spec fn are_apart(pieces: [Piece]) -> Bool {
  every i, later in pieces {
    every j in 0..i { not pieces[j].area.meets(later.area) }
  }
}

// The same, except that a piece may be listed twice.
pub spec fn meet_only_themselves(pieces: [Piece]) -> Bool {
  every a in pieces {
    every b in pieces {
      if a.area.meets(b.area) { a == b }
    }
  }
}

// Whether pieces only overlap where they have the same links.
pub spec fn agree(pieces: [Piece]) -> Bool {
  every a in pieces {
    every b in pieces {
      if a.area.meets(b.area) { a.links == b.links }
    }
  }
}

pub spec fn have_cells(pieces: [Piece]) -> Bool {
  every piece in pieces { not piece.area.is_empty() }
}

pub spec fn lie_in(pieces: [Piece], extent: Extent) -> Bool {
  every piece in pieces { extent.encloses(piece.area) }
}

pub spec fn all_stem_from(pieces: [Piece], written: [Link]) -> Bool {
  every piece in pieces { stem_from(piece.links, written) }
}

pub spec fn covers(pieces: [Piece], cell: Cell) -> Bool {
  any piece in pieces { piece.area.has(cell) }
}

pub proof fn gives_if_covers(pieces: [Piece], cell: Cell) {
  claim covers(pieces, cell) == any links: List<Link> { gives(pieces, cell, links) }

  if pieces.first_where(piece => piece.area.has(cell)) is some(piece) {
    prove gives(pieces, cell, piece.links)
  }
}

// What's true of the pieces' cells is true of the pieces, so long as each has a cell.
pub proof fn is_within(part: [Piece], whole: [Piece]) {
  require have_cells(part)
  require every cell: Cell, links: List<Link> {
    if gives(part, cell, links) { gives(whole, cell, links) }
  }

  claim has_links_of(part, whole)
  claim if agree(whole) { agree(part) }
  claim every extent: Extent {
    if lie_in(whole, extent) { lie_in(part, extent) }
  }

  prove every piece in part {
    gives(
      whole,
      Cell { row: piece.area.rows.end - 1, column: piece.area.columns.end - 1 },
      piece.links,
    )
  }
}

// Whether this is some of `whole`'s lines along `axis`, and not none of them.
pub spec fn Piece.is_part_of(self, whole: Piece, axis: Axis) -> Bool {
  lines = @area.span(axis)
  @links == whole.links
    and @area.span(axis.other()) == whole.area.span(axis.other())
    and whole.area.span(axis).start <= lines.start < lines.end <= whole.area.span(axis).end
}
