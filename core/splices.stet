// Inserting and removing lines, so that each cell's test keeps the cells that it refers to.
import ./grid { Area, Axis, Cell, Index, Span, max_lines }
import ./pieces { Piece, agree, all_stem_from, are_apart, covers, gives, meet_only_themselves }
import ./references { Coordinate, Link, Offset, Reach, are_written, lost_link, stem_from }
import ./targets { has_line, has_lost, leads, points_to, refers }

// Where an edit sends each line of one axis. Lines before `start` stay, those from `end` on move by
// `shift`, and those between are removed. That includes the lines outside the grid, since a
// reference may point there.
pub type Splice { axis: Axis, start: Offset, end: Offset, shift: Offset }
  where start <= end, start <= end + shift

// New lines at an edge take the place of the nothing that was beyond it. So in a list that grows at
// its end, a test of "the row below" finds the new row, and isn't pushed further away each time.
pub fn Splice.insertion(axis: Axis, lines: Span, old_size: Index) -> Splice {
  if lines.start == old_size { return Splice { axis, start: 0, end: 0, shift: 0 } }
  start = if lines.start == 0 { -max_lines } else { lines.start }
  Splice { axis, start, end: start, shift: lines.size() }
}

pub fn Splice.removal(axis: Axis, lines: Span) -> Splice {
  Splice { axis, start: lines.start, end: lines.end, shift: -lines.size() }
}

// Returns where a line goes, or none if it's removed.
fn Splice.moved(self, line: Reach) -> Int? {
  if line < @start { line } else if line >= @end { line + @shift } else { none }
}

pub spec fn Splice.sends(self, before: Cell, after: Cell) -> Bool {
  line = before.line(@axis)
  before.line(@axis.other()) == after.line(@axis.other())
    and (line < @start or line >= @end)
    and after.line(@axis) == if line < @start { line } else { line + @shift }
}

// Whether each surviving cell is still covered, or not, and still refers to the same survivors.
pub spec fn Splice.keeps(self, before: [Piece], after: [Piece]) -> Bool {
  every cell: Cell, moved: Cell {
    if @sends(cell, moved) {
      covers(after, moved) == covers(before, cell)
        and every slot: Size, target: Cell, moved_target: Cell {
          if @sends(target, moved_target) {
            refers(after, moved, slot, moved_target) == refers(before, cell, slot, target)
          }
        }
    }
  }
}

// Whether each surviving cell only refers to lines that it pointed to before, in the grid or not.
pub spec fn Splice.adds_no_target(self, before: [Piece], after: [Piece]) -> Bool {
  every cell: Cell, moved: Cell, slot: Size, target: Cell {
    if @sends(cell, moved) and refers(after, moved, slot, target) {
      @origin(target) is some(line) and points_to(before, cell, @axis, line)
    }
  }
}

// Whether each surviving cell's lost references are still lost.
pub spec fn Splice.keeps_losses(self, before: [Piece], after: [Piece]) -> Bool {
  every cell: Cell, moved: Cell, slot: Size {
    if @sends(cell, moved) and has_lost(before, cell, slot) { has_lost(after, moved, slot) }
  }
}

// Whether the pieces keep up with the written references that they stem from.
pub spec fn Splice.keeps_stems(self, before: [Piece], after: [Piece]) -> Bool {
  every written: List<Link>, moved: List<Link> {
    if all_stem_from(before, written) and @moves_fixed_lines(written, moved) {
      all_stem_from(after, moved)
    }
  }
}

pub spec fn Splice.moves_fixed_lines(self, before: [Link], after: [Link]) -> Bool {
  after.size == before.size
    and every slot, link in before { after[slot] == @with_fixed_line_moved(link) }
}

// The line that's sent to `cell`'s, or none if no line is.
spec fn Splice.origin(self, cell: Cell) -> Int? {
  line = cell.line(@axis)
  if line < @start { line } else if line - @shift >= @end { line - @shift } else { none }
}

// Whether the lines of `area` that move stay inside the largest grid.
pub spec fn Splice.has_room_for(self, area: Area) -> Bool {
  lines = area.span(@axis)
  lines.end < @end or (max(lines.start, @end) + @shift >= 0 and lines.end + @shift <= max_lines)
}

// Whether `after` is where some of the lines of `before` go.
pub spec fn Splice.moves(self, before: Area, after: Area) -> Bool {
  from = before.span(@axis)
  to = after.span(@axis)
  stays = from.encloses(to) and to.end <= @start
  shifts = max(from.start, @end) <= to.start - @shift and to.end - @shift <= from.end
  before.span(@axis.other()) == after.span(@axis.other()) and (stays or shifts)
}

// Returns the pieces that the surviving cells have after the edit.
pub fn Splice.apply(self, pieces: [Piece]) -> List<Piece> {
  proved require every piece in pieces { @has_room_for(piece.area) }

  claim @keeps(pieces, result)
  claim @adds_no_target(pieces, result)
  claim @keeps_losses(pieces, result)
  claim @keeps_stems(pieces, result)
  claim if are_apart(pieces) { agree(result) }
  claim every piece in result {
    any source in pieces {
      @moves(source.area, piece.area) and piece.links.size == source.links.size
    }
  }

  @moved_parts(@uniform_parts(pieces))
}

// Splitting changes no cell's test, and leaves parts that can each be moved whole.
fn Splice.uniform_parts(self, pieces: [Piece]) -> List<Piece> {
  claim every part in result { @is_uniform(part.area.span(@axis), part.links) }
  claim every part in result {
    any source in pieces { part.is_part_of(source, @axis) }
  }

  claim if are_apart(pieces) { meet_only_themselves(result) }
  claim every cell: Cell { covers(result, cell) == covers(pieces, cell) }
  claim every cell: Cell, slot: Size, target: Cell {
    refers(result, cell, slot, target) == refers(pieces, cell, slot, target)
  }

  claim every cell: Cell, slot: Size {
    has_lost(result, cell, slot) == has_lost(pieces, cell, slot)
  }

  pieces.flat_map(piece => piece.split(@axis, @cuts(piece.links)))
}

fn Splice.moved_parts(self, parts: [Piece]) -> List<Piece> {
  proved require every part in parts { @is_uniform(part.area.span(@axis), part.links) }
  proved require every part in parts { @has_room_for(part.area) }

  claim @keeps(parts, result)
  claim @adds_no_target(parts, result)
  claim @keeps_losses(parts, result)
  claim @keeps_stems(parts, result)
  claim every piece in result {
    any part in parts { @moved_part(part) == piece }
  }

  claim if meet_only_themselves(parts) { agree(result) }

  var after = List<Piece>()
  for at, part in parts {
    invariant @keeps(parts[..at], after)
    invariant @keeps_losses(parts[..at], after)
    invariant every piece in after {
      any source in parts { @moved_part(source) == piece }
    }

    if @moved_part(part) is some(moved) { after.push(moved) }
  }

  after
}

// The lines at which a piece has to be cut, so that each part is uniform.
fn Splice.cuts(self, links: [Link]) -> List<Int> {
  claim result.is_sorted()
  claim every lines: Span {
    if lines.is_uncut(result) { @is_uniform(lines, links) }
  }

  var cuts: List<Int> = [@start, @end]
  for link in links {
    if link.coordinate(@axis) is some(:relative(offset)) {
      cuts.extend([@start - offset, @end - offset])
    }
  }

  cuts.sort()
  cuts
}

// Whether all of `lines` move alike, and so do the targets of each reference from them.
spec fn Splice.is_uniform(self, lines: Span, links: [Link]) -> Bool {
  @moves_as_one(lines.start, lines.end) and every link in links {
    if link.coordinate(@axis) is some(:relative(offset)) {
      @moves_as_one(lines.start + offset, lines.end + offset)
    }
  }
}

spec fn Splice.moves_as_one(self, start: Int, end: Int) -> Bool {
  not (start < @start < end) and not (start < @end < end)
}

// Moves a uniform piece, whose first line can speak for the rest.
fn Splice.moved_part(self, part: Piece) -> Piece? {
  proved require @is_uniform(part.area.span(@axis), part.links), @has_room_for(part.area)

  claim every cell: Cell, moved: Cell {
    if @sends(cell, moved) {
      (result is some(after) and after.area.has(moved)) == part.area.has(cell)
    }
  }

  claim every cell: Cell, moved: Cell, slot: Size, target: Cell, moved_target: Cell {
    if result is some(after)
        and part.area.has(cell)
        and @sends(cell, moved)
        and @sends(target, moved_target) {
      leads(after.links, moved, slot, moved_target) == leads(part.links, cell, slot, target)
    }
  }

  claim every cell: Cell, moved: Cell, slot: Size, target: Cell {
    if result is some(after)
        and part.area.has(cell)
        and @sends(cell, moved)
        and leads(after.links, moved, slot, target) {
      @origin(target) is some(line) and has_line(part.links, cell, @axis, line)
    }
  }

  claim every written: List<Link>, moved: List<Link> {
    if result is some(after)
        and stem_from(part.links, written)
        and @moves_fixed_lines(written, moved) {
      stem_from(after.links, moved)
    }
  }

  lines = part.area.span(@axis)
  start = try @moved(lines.start)
  Piece {
    area: part.area.with_span(@axis, Span(start, start + lines.size())),
    links: part.links.map(link => @rewritten(link, lines.start, start)),
  }
}

// Returns a rule's written references after the edit. They belong to no cell, so their offsets
// stay.
pub fn Splice.with_fixed_lines_moved(self, take written: List<Link>) -> List<Link> {
  claim @moves_fixed_lines(old written, result)
  claim if are_written(old written) { are_written(result) }

  for edit link in written { link = @with_fixed_line_moved(link) }
  written
}

fn Splice.with_fixed_line_moved(self, link: Link) -> Link {
  if link.coordinate(@axis) is some(:fixed(_)) { @rewritten(link, 0, 0) } else { link }
}

// Rewrites a link for a cell that moves from line `from` to line `to`. No new line gets a fixed
// coordinate back, so a link that loses one drops its other too, and stops splitting pieces.
fn Splice.rewritten(self, link: Link, from: Index, to: Index) -> Link {
  before = link.coordinate(@axis) else return link
  after = @followed(before, from, to)
  if before is :fixed(_) and after is none { return lost_link }
  link.with_coordinate(@axis, after)
}

// A coordinate is lost if its target is removed, or was outside the grid and is now further out
// than any grid could reach.
fn Splice.followed(self, coordinate: Coordinate, from: Index, to: Index) -> Coordinate? {
  target = try @moved(coordinate.line(from))
  match coordinate {
    :fixed(_) => :fixed(try Index.of(target))
    :relative(_) => :relative(try Offset.of(target - to))
  }
}

// Returns the pieces that the inserted `lines` get from the line that was at `model` before the
// insertion. `written` has the rule's written references, as they were then.
pub fn Splice.inherited(
  self,
  pieces: [Piece],
  written: [Link],
  model: Index,
  lines: Span,
) -> List<Piece> {
  proved require every piece in pieces { piece.links.size == written.size }

  claim if are_apart(pieces) {
    inherits(pieces, result, written, @axis, model, lines.start, lines.end)
  }

  claim every moved: List<Link> {
    if all_stem_from(pieces, written) and @moves_fixed_lines(written, moved) {
      all_stem_from(result, moved)
    }
  }

  claim every piece in result { piece.area.span(@axis) == lines }
  claim if are_apart(pieces) { agree(result) }
  claim every piece in result {
    any source in pieces {
      piece.area.span(@axis.other()) == source.area.span(@axis.other())
        and piece.links.size == source.links.size
    }
  }

  pieces.filter(piece => piece.area.span(@axis).has(model)).map(piece => Piece {
    area: piece.area.with_span(@axis, lines),
    links: @all_renewed(piece.links, written, model, lines.start),
  })
}

fn Splice.all_renewed(self, links: [Link], written: [Link], from: Index, to: Index) -> List<Link> {
  proved require links.size == written.size

  claim are_as_written(result, links, written, @axis)
  claim every moved: List<Link> {
    if stem_from(links, written) and @moves_fixed_lines(written, moved) { stem_from(result, moved) }
  }

  List.filled_by(written.size, slot => @renewed(links[slot], written[slot], from, to))
}

// Returns what the new line `to` makes of a link of line `from`. Along the axis, a relative
// coordinate starts again as it was written. Across it, the coordinate stays the neighbor's.
fn Splice.renewed(self, link: Link, written: Link, from: Index, to: Index) -> Link {
  claim is_as_written(result, link, written, @axis)

  if written.coordinate(@axis) is some(:relative(_)) {
    link.repaired(written, @axis)
  } else {
    @rewritten(link, from, to)
  }
}

// Whether each cell of the lines from `start` up to `end` is covered just if its neighbor in line
// `model` was, and has the written offsets.
pub spec fn inherits(
  before: [Piece],
  after: [Piece],
  written: [Link],
  axis: Axis,
  model: Int,
  start: Int,
  end: Int,
) -> Bool {
  every cell: Cell, neighbor: Cell {
    if start <= cell.line(axis) < end
        and neighbor.line(axis) == model
        and neighbor.line(axis.other()) == cell.line(axis.other()) {
      covers(after, cell) == covers(before, neighbor)
        and every own: List<Link>, neighbors: List<Link> {
          if gives(after, cell, own) and gives(before, neighbor, neighbors) {
            are_as_written(own, neighbors, written, axis)
          }
        }
    }
  }
}

spec fn are_as_written(own: [Link], neighbors: [Link], written: [Link], axis: Axis) -> Bool {
  own.size == written.size
    and neighbors.size == written.size
    and every slot, link in own { is_as_written(link, neighbors[slot], written[slot], axis) }
}

// For a new row, whether a link whose row was written as relative has its neighbor's column, and
// has the written row unless that column is lost.
spec fn is_as_written(link: Link, neighbor: Link, written: Link, axis: Axis) -> Bool {
  if written.coordinate(axis) is not some(:relative(_)) { return true }
  across = neighbor.coordinate(axis.other())
  link.coordinate(axis.other()) == across
    and (across is none or link.coordinate(axis) == written.coordinate(axis))
}
