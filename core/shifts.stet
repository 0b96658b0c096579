// Words for claims about inserting and removing lines. None of this is compiled.
part shifts/lemmas

import ./grid { Axis, Cell, Extent, Index, Span, max_lines }
import ./pieces {
  Piece, agree, all_stem_from, are_apart, covers, gives, gives_if_covers, have_cells, lie_in,
  mean_the_same,
}
import ./references { Link, lost_link, stem_from }
import ./removed_lines { is_removed, line_at, move_as_one, place_of }
import ./targets { has_line, has_lost, leads, looks_past, points_to, refers }

// What an edit does to the lines of one axis, even those outside the grid. The `removed` ranges go,
// and the lines from `first_pushed` on make way for `added` others.
pub spec data Shift {
  axis: Axis,
  removed: List<Span> = [],
  first_pushed: Int = -max_lines,
  added: Int = 0,
}

pub spec fn Shift.removes(self, line: Int) -> Bool { is_removed(@removed, line) }

// Where a line goes, if it survives.
pub spec fn Shift.place(self, line: Int) -> Int {
  place_of(@removed, line) + if line >= @first_pushed { @added } else { 0 }
}

// Whether `before` survives, and is then at `after`.
pub spec fn Shift.sends(self, before: Cell, after: Cell) -> Bool {
  not @removes(before.line(@axis))
    and after.line(@axis) == @place(before.line(@axis))
    and after.line(@axis.other()) == before.line(@axis.other())
}

// Whether a grid of size `before` is then of size `after`.
pub spec fn Shift.resizes(self, before: Extent, after: Extent) -> Bool {
  after.lines(@axis) == place_of(@removed, before.lines(@axis)) + @added
    and after.lines(@axis.other()) == before.lines(@axis.other())
}

// Whether the lines from `start` up to `end` are all removed, or all move by the same distance.
pub spec fn Shift.moves_as_one(self, start: Int, end: Int) -> Bool {
  move_as_one(@removed, start, end) and not (start < @first_pushed < end)
}

// Whether a fixed line of the axis has followed its line, or is lost with it, and any other link is
// as it was.
pub spec fn Shift.moves_fixed_line(self, before: Link, after: Link) -> Bool {
  some(:fixed(line)) = before.coordinate(@axis) else return after == before
  if @removes(line) or @place(line) > max_lines { return after == lost_link }
  after.coordinate(@axis) is some(:fixed(now))
    and now == @place(line)
    and after.coordinate(@axis.other()) == before.coordinate(@axis.other())
}

// Whether that's true of each of a rule's written links.
pub spec fn Shift.moves_fixed_lines(self, before: [Link], after: [Link]) -> Bool {
  after.size == before.size and every slot, link in before { @moves_fixed_line(link, after[slot]) }
}

// The same for a link of a cell on line `from`, whose relative coordinate follows its line too.
pub spec fn Shift.moves_link(self, before: Link, after: Link, from: Int) -> Bool {
  some(:relative(offset)) = before.coordinate(@axis) else return @moves_fixed_line(before, after)
  distance = @place(from + offset) - @place(from)
  after.coordinate(@axis.other()) == before.coordinate(@axis.other())
    and if @removes(from + offset) or not (-max_lines <= distance <= max_lines) {
      after.coordinate(@axis) is none
    } else {
      after.coordinate(@axis) is some(:relative(now)) and now == distance
    }
}

pub spec fn Shift.moves_links(self, before: [Link], after: [Link], from: Int) -> Bool {
  after.size == before.size and every slot, link in before { @moves_link(link, after[slot], from) }
}

// Whether some cell of `source` goes to `moved`, where it then has `links`.
pub spec fn Shift.brings(self, source: Piece, moved: Cell, links: [Link]) -> Bool {
  any cell: Cell {
    source.area.has(cell)
      and @sends(cell, moved)
      and @moves_links(source.links, links, cell.line(@axis))
  }
}

// Whether `after` has just the surviving cells of `before`, each with its links moved. All else
// that's claimed of the existing cells follows from this.
pub spec fn Shift.carries(self, before: [Piece], after: [Piece]) -> Bool {
  (every cell: Cell, moved: Cell {
    if @sends(cell, moved) and covers(before, cell) { covers(after, moved) }
  })
    and every moved: Cell, links: List<Link> {
      if gives(after, moved, links) {
        any source in before { @brings(source, moved, links) }
      }
    }
}

// Whether `part` has cells, and they all come from `source`.
pub spec fn Shift.brings_all(self, source: Piece, part: Piece) -> Bool {
  not part.area.is_empty() and every moved: Cell {
    if part.area.has(moved) { @brings(source, moved, part.links) }
  }
}

// Whether `parts` cover the new place of each surviving cell in those `lines` of `source`.
pub spec fn Shift.drops_none(self, source: Piece, lines: Span, parts: [Piece]) -> Bool {
  every cell: Cell, moved: Cell {
    if @sends(cell, moved) and source.area.has(cell) and lines.has(cell.line(@axis)) {
      covers(parts, moved)
    }
  }
}

// Whether each surviving cell is still covered, or not, and still refers to the same survivors.
pub spec fn Shift.keeps(self, before: [Piece], after: [Piece]) -> Bool {
  every cell: Cell, moved: Cell {
    if @sends(cell, moved) {
      covers(after, moved) == covers(before, cell)
        and every slot: Size, target: Cell, moved_target: Cell {
          if @sends(target, moved_target) {
            refers(after, moved, slot, moved_target) == refers(before, cell, slot, target)
          }
        }
    }
  }
}

// The words below are for one block of lines, and compare the grid that has it with the one that
// doesn't. They stay apart from a Shift, since laws/moving.stet reads a removal as an insertion
// seen backward, and a Shift only goes forward.

// Whether each cell of the smaller grid, whose size is `extent`, is covered in both regions or in
// neither, and refers to the same ones of that grid's cells in both.
pub spec fn have_same_tests(
  smaller: [Piece],
  larger: [Piece],
  extent: Extent,
  axis: Axis,
  at: Int,
  count: Int,
) -> Bool {
  every cell: Cell, pushed: Cell {
    if extent.has(cell) and is_pushed(cell, pushed, axis, at, count) {
      covers(smaller, cell) == covers(larger, pushed)
        and every slot: Size, target: Cell, pushed_target: Cell {
          if extent.has(target) and is_pushed(target, pushed_target, axis, at, count) {
            refers(smaller, cell, slot, target) == refers(larger, pushed, slot, pushed_target)
          }
        }
    }
  }
}

// Whether a cell of the smaller grid only refers to one of the new cells if those are at an edge,
// and it used to look past that edge.
pub spec fn sees_only_past_edge(
  smaller: [Piece],
  larger: [Piece],
  extent: Extent,
  axis: Axis,
  at: Int,
  count: Int,
) -> Bool {
  every cell: Cell, pushed: Cell, slot: Size, target: Cell {
    if extent.has(cell)
        and is_pushed(cell, pushed, axis, at, count)
        and refers(larger, pushed, slot, target)
        and at <= target.line(axis) < at + count {
      looks_past(smaller, cell, extent, axis, at)
    }
  }
}

// Whether each reference that's lost in the smaller grid is lost in the larger one too.
pub spec fn revives_nothing(
  smaller: [Piece],
  larger: [Piece],
  axis: Axis,
  at: Int,
  count: Int,
) -> Bool {
  every cell: Cell, pushed: Cell, slot: Size {
    if is_pushed(cell, pushed, axis, at, count) and has_lost(smaller, cell, slot) {
      has_lost(larger, pushed, slot)
    }
  }
}

// Whether `cell` is at `pushed` once there are `count` more lines at `at`.
pub spec fn is_pushed(cell: Cell, pushed: Cell, axis: Axis, at: Int, count: Int) -> Bool {
  match axis {
    :rows => pushed.column == cell.column
      and pushed.row == cell.row + if cell.row < at { 0 } else { count }
    :columns => pushed.row == cell.row
      and pushed.column == cell.column + if cell.column < at { 0 } else { count }
  }
}
