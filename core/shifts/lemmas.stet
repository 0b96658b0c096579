// What follows for a region once a Shift carries it.
part of shifts

proof fn Shift.brings_none_together(self, a: Cell, b: Cell, moved: Cell) {
  about @sends(a, moved), @sends(b, moved)

  claim if @added >= 0 and @sends(a, moved) and @sends(b, moved) { a == b }
}

// Lines that are all pushed, or none, fill the places from their first one's up to their end's.
pub proof fn Shift.moves_whole(self, piece: Piece, lines: Span, part: Piece) {
  spec pushed_by = if lines.start >= @first_pushed { @added } else { 0 }

  require not (lines.start < @first_pushed < lines.end), piece.area.span(@axis).encloses(lines)
  require not part.area.is_empty(), part.area.span(@axis.other()) == piece.area.span(@axis.other())
  require part.area.span(@axis).start == place_of(@removed, lines.start) + pushed_by
  require part.area.span(@axis).end == place_of(@removed, lines.end) + pushed_by
  require every line: Index {
    if lines.has(line) and not @removes(line) { @moves_links(piece.links, part.links, line) }
  }

  claim @brings_all(piece, part) and @drops_none(piece, lines, [part])

  prove every moved: Cell {
    if part.area.has(moved) { @brings(piece, moved, part.links) }
  } by {
    line = Index.of(line_at(@removed, lines.start, lines.end, moved.line(@axis) - pushed_by)) else 0
    cell = if @axis is :rows { Cell { ..moved, row: line } } else { Cell { ..moved, column: line } }
    prove lines.has(line) and piece.area.has(cell) and @sends(cell, moved)
  }
}

// Whether the links of each surviving cell are its old ones, moved.
spec fn Shift.moves_each_cell(self, before: [Piece], after: [Piece]) -> Bool {
  every cell: Cell, moved: Cell {
    if @sends(cell, moved) {
      covers(after, moved) == covers(before, cell) and every source in before {
        every piece in after {
          if source.area.has(cell) and piece.area.has(moved) {
            @moves_links(source.links, piece.links, cell.line(@axis))
          }
        }
      }
    }
  }
}

proof fn Shift.cells_have_one_source(self, before: [Piece], after: [Piece]) {
  require @added >= 0, @carries(before, after), are_apart(before)

  claim @moves_each_cell(before, after)

  prove every moved: Cell {
    every piece in after {
      if piece.area.has(moved) { gives(after, moved, piece.links) }
    }
  }
}

pub proof fn Shift.keeps_tests(self, before: [Piece], after: [Piece]) {
  require @added >= 0, @carries(before, after), are_apart(before)

  claim @keeps(before, after)
  claim agree(after)

  @cells_have_one_source(before, after)
  prove every cell: Cell, moved: Cell, slot: Size, target: Cell, moved_target: Cell {
    every source in before {
      every piece in after {
        if @sends(cell, moved)
            and @sends(target, moved_target)
            and source.area.has(cell)
            and piece.area.has(moved) {
          leads(piece.links, moved, slot, moved_target) == leads(source.links, cell, slot, target)
        }
      }
    }
  } by {
    if slot < source.links.size {
      @keeps_target(source.links[slot], piece.links[slot], cell, moved, target, moved_target)
    }
  }
}

proof fn Shift.keeps_target(
  self,
  before: Link,
  after: Link,
  cell: Cell,
  moved: Cell,
  target: Cell,
  moved_target: Cell,
) {
  require @added >= 0, @sends(cell, moved), @sends(target, moved_target)
  require @moves_link(before, after, cell.line(@axis))

  claim (after.reference() is some(now) and now.leads(moved, moved_target))
    == (before.reference() is some(was) and was.leads(cell, target))
}

// What's true of a piece's last cell is true of the piece.
pub proof fn Shift.keeps_bounds(self, before: [Piece], after: [Piece], extent: Extent) {
  require @added >= 0, @carries(before, after), have_cells(after), lie_in(before, extent)

  claim every resized: Extent {
    if @resizes(extent, resized) { lie_in(after, resized) }
  }

  prove every piece in after {
    piece.area.span(@axis).end <= place_of(@removed, extent.lines(@axis)) + @added
      and piece.area.span(@axis.other()).end <= extent.lines(@axis.other())
  } by {
    last = Cell { row: piece.area.rows.end - 1, column: piece.area.columns.end - 1 }
    prove gives(after, last, piece.links)
  }
}

// The pieces keep up with the written links that they stem from.
pub proof fn Shift.keeps_stems(
  self,
  before: [Piece],
  after: [Piece],
  written: [Link],
  moved_written: [Link],
) {
  require @added >= 0, @carries(before, after), have_cells(after)
  require all_stem_from(before, written), @moves_fixed_lines(written, moved_written)

  claim every piece in after {
    stem_from(piece.links, moved_written) and piece.links.size == written.size
  } by {
    first = Cell { row: piece.area.rows.start, column: piece.area.columns.start }
    prove gives(after, first, piece.links)
    prove every links: List<Link>, from: Index {
      if stem_from(links, written)
          and not @removes(from)
          and @moves_links(links, piece.links, from) {
        stem_from(piece.links, moved_written) and piece.links.size == written.size
      }
    } by {
      @links_keep_stems(links, piece.links, from, written, moved_written)
    }
  }
}

proof fn Shift.links_keep_stems(
  self,
  before: [Link],
  after: [Link],
  from: Index,
  written: [Link],
  moved_written: [Link],
) {
  require @added >= 0, not @removes(from), @moves_links(before, after, from)
  require stem_from(before, written), @moves_fixed_lines(written, moved_written)

  claim stem_from(after, moved_written) and after.size == written.size
}

// Whether this is what inserting `lines` does, in a grid of size `extent`.
pub spec fn Shift.inserts(self, lines: Span, extent: Extent) -> Bool {
  size = extent.lines(@axis)
  @removed.size == 0
    and lines.start <= size
    and @added == (if lines.start == size { 0 } else { lines.size() })
    and (@added == 0 or @first_pushed == if lines.start == 0 { -max_lines } else { lines.start })
}

pub spec fn avoid(pieces: [Piece], axis: Axis, lines: Span) -> Bool {
  every cell: Cell {
    if lines.has(cell.line(axis)) { not covers(pieces, cell) }
  }
}

// An insertion leaves the new lines free, and the pieces inside the larger grid.
pub proof fn Shift.makes_room(self, before: [Piece], after: [Piece], lines: Span, extent: Extent) {
  require @inserts(lines, extent), extent.lines(@axis) + lines.size() <= max_lines
  require @carries(before, after), have_cells(after), are_apart(before), lie_in(before, extent)

  claim agree(after) and avoid(after, @axis, lines)
  claim lie_in(after, extent.with_lines(@axis, extent.lines(@axis) + lines.size()))

  @keeps_tests(before, after)
  @keeps_bounds(before, after, extent)
}

// Whether `filled` has what `region` does, except in `lines`.
pub spec fn differ_only_in(region: [Piece], filled: [Piece], axis: Axis, lines: Span) -> Bool {
  every cell: Cell, links: List<Link> {
    if not lines.has(cell.line(axis)) { gives(filled, cell, links) == gives(region, cell, links) }
  }
}

pub proof fn filling_changes_no_other_cell(
  moved: [Piece],
  added: [Piece],
  filled: [Piece],
  axis: Axis,
  lines: Span,
) {
  require agree(moved), agree(added), avoid(moved, axis, lines)
  require every piece in added { piece.area.span(axis) == lines }
  require mean_the_same(filled, moved + added)

  claim agree(moved + added)
  claim differ_only_in(moved, filled, axis, lines)
  claim every cell: Cell {
    if lines.has(cell.line(axis)) {
      covers(filled, cell) == covers(added, cell)
        and every links: List<Link> { gives(filled, cell, links) == gives(added, cell, links) }
    }
  } by {
    gives_if_covers(filled, cell)
  }
}

// Whatever the new lines are filled with, the existing cells keep their tests.
pub proof fn Shift.insertion_keeps_tests(
  self,
  before: [Piece],
  moved: [Piece],
  filled: [Piece],
  lines: Span,
  extent: Extent,
) {
  require @inserts(lines, extent), are_apart(before), lie_in(before, extent)
  require @carries(before, moved), differ_only_in(moved, filled, @axis, lines)

  claim have_same_tests(before, filled, extent, @axis, lines.start, lines.size())
  claim sees_only_past_edge(before, filled, extent, @axis, lines.start, lines.size())
  claim revives_nothing(before, filled, @axis, lines.start, lines.size())

  @keeps_tests(before, moved)
  prove every cell: Cell, pushed: Cell {
    if extent.has(cell) and is_pushed(cell, pushed, @axis, lines.start, lines.size()) {
      @sends(cell, pushed) and not lines.has(pushed.line(@axis))
    }
  }

  prove every cell: Cell, pushed: Cell, slot: Size, target: Cell {
    if @sends(cell, pushed)
        and refers(moved, pushed, slot, target)
        and lines.has(target.line(@axis)) {
      looks_past(before, cell, extent, @axis, lines.start)
    }
  } by {
    if before.first_where(source => source.area.has(cell)) is some(source) {
      origin = target.line(@axis) - if lines.start == 0 { @added } else { 0 }
      prove slot < source.links.size
        and source.links[slot].reference() is some(reference)
        and @place(reference.coordinate(@axis).line(cell.line(@axis))) == target.line(@axis)
      prove has_line(source.links, cell, @axis, origin)
    }
  }

  prove every cell: Cell {
    if not lines.has(cell.line(@axis)) {
      covers(filled, cell) == covers(moved, cell)
        and (every slot: Size, target: Cell {
          refers(filled, cell, slot, target) == refers(moved, cell, slot, target)
        })
        and every slot: Size { has_lost(filled, cell, slot) == has_lost(moved, cell, slot) }
    }
  }
}

// Removing one range is inserting those lines, seen backward.
pub proof fn one_range_is_a_block(axis: Axis, lines: Span) {
  spec shift = Shift { axis, removed: [lines] }

  claim every line: Index {
    if line >= lines.end { place_of([lines], line) == line - lines.size() }
  } by {
    place_around(lines, line)
  }

  claim every cell: Cell, pushed: Cell {
    if is_pushed(cell, pushed, axis, lines.start, lines.size()) { shift.sends(pushed, cell) }
  }
}

proof fn place_around(lines: Span, line: Int) {
  claim place_of([lines], line) == line - (min(max(line, lines.start), lines.end) - lines.start)
}
