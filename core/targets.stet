// Words for claims about which cells a region's tests refer to. None of this is compiled.
import ./grid { Axis, Cell, Extent }
import ./pieces { Piece }
import ./references { Link }

// Whether the region covers `cell`, and the reference in `slot` leads from there to `target`.
pub spec fn refers(pieces: [Piece], cell: Cell, slot: Size, target: Cell) -> Bool {
  any piece in pieces {
    piece.area.has(cell) and leads(piece.links, cell, slot, target)
  }
}

pub spec fn leads(links: [Link], cell: Cell, slot: Size, target: Cell) -> Bool {
  slot < links.size and links[slot].reference() is some(reference) and reference.leads(cell, target)
}

// Whether the region covers `cell`, and the reference in `slot` is lost there.
pub spec fn has_lost(pieces: [Piece], cell: Cell, slot: Size) -> Bool {
  any piece in pieces {
    piece.area.has(cell) and slot < piece.links.size and piece.links[slot].is_lost()
  }
}

// Whether the region covers `cell`, and a reference points from there to `line` of `axis`, which
// may be outside the grid.
pub spec fn points_to(pieces: [Piece], cell: Cell, axis: Axis, line: Int) -> Bool {
  any piece in pieces {
    piece.area.has(cell) and has_line(piece.links, cell, axis, line)
  }
}

pub spec fn has_line(links: [Link], cell: Cell, axis: Axis, line: Int) -> Bool {
  any link in links {
    link.reference() is some(reference) and reference.coordinate(axis).line(cell.line(axis)) == line
  }
}

// Whether `at` is an edge of the grid, and a reference from `cell` points past that edge.
pub spec fn looks_past(pieces: [Piece], cell: Cell, extent: Extent, axis: Axis, at: Int) -> Bool {
  any line: Int {
    points_to(pieces, cell, axis, line)
      and ((at == 0 and line < 0) or (at == extent.lines(axis) and line >= at))
  }
}
