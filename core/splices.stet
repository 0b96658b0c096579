// Inserting and removing lines, so that each cell's test keeps the cells that it refers to.
//
// Every such edit is a Splice. It cuts each piece into parts that are *uniform*, which means that
// the links come out the same in all of their lines, and then moves each part whole. The claims
// describe it as a Shift, which shares no code with it.
part splices/inheriting

import ./grid { Axis, Cell, Extent, Index, Span, max_lines }
import ./pieces { Piece, agree, all_stem_from, are_apart, covers, gives, have_cells }
import ./references { Coordinate, Link, Offset, are_written, lost_link, stem_from }
import ./rejoining { rejoined }
import ./removed_lines { RemovedLines, distance_is_kept }
import ./shifts { Shift }

// The `removed` lines go, and those from `first_pushed` on make way for `added` others. That
// includes the lines outside the grid, since a reference may point there.
pub data Splice {
  axis: Axis,
  removed: RemovedLines,
  first_pushed: Offset = -max_lines,
  added: Index = 0,
}

// New lines at an edge take the place of the nothing that was beyond it. So in a list that grows at
// its end, a test of "the row below" finds the new row, and isn't pushed further away each time.
pub fn Splice.insertion(axis: Axis, lines: Span, old_size: Index) -> Splice {
  claim result.axis == axis and every extent: Extent {
    if extent.lines(axis) == old_size and lines.start <= old_size {
      result.shift().inserts(lines, extent)
    }
  }

  removed = RemovedLines.of([])
  if lines.start == old_size { return Splice { axis, removed } }
  first_pushed = if lines.start == 0 { -max_lines } else { lines.start }
  Splice { axis, removed, first_pushed, added: lines.size() }
}

pub fn Splice.removal(axis: Axis, ranges: [Span]) -> Splice {
  Splice { axis, removed: RemovedLines.of(ranges) }
}

// Returns the pieces that the surviving cells have after the edit.
pub fn Splice.apply(self, pieces: [Piece]) -> List<Piece> {
  proved require every piece in pieces { @has_room_for(piece.area.span(@axis)) }

  claim @shift().carries(pieces, result) and have_cells(result)

  pieces.flat_map(piece => @remains(piece))
}

fn Splice.remains(self, piece: Piece) -> List<Piece> {
  proved require @has_room_for(piece.area.span(@axis))

  claim @shift().carries([piece], result) and have_cells(result)

  spans = piece.area.span(@axis).split(@cuts(piece))
  var parts = List<Piece>()
  for at, lines in spans {
    // The parts have no cell that they shouldn't, and leave out none so far.
    invariant every part in parts { @shift().brings_all(piece, part) }
    invariant every done in spans[..at] { @shift().drops_none(piece, done, parts) }

    if @moved_part(piece, lines) is some(part) { parts.push(part) }
  }

  prove @shift().carries([piece], parts)

  // Many ranges can cut a piece far more often than its links end up differing. Then it's rejoined
  // at once, so that the parts of all the pieces are never in memory together. After any other edit
  // that would only cost time.
  if @removed.are_scattered() { rejoined(parts) } else { parts }
}

// The lines at which a piece has to be cut, so that each part is uniform. One that only refers to
// its own lines and fixed ones just shrinks where lines are removed.
fn Splice.cuts(self, piece: Piece) -> List<Int> {
  claim result.is_sorted()
  claim every lines: Span {
    if piece.area.span(@axis).encloses(lines) and lines.is_uncut(result) {
      @is_uniform(lines, piece.links)
    }
  }

  var offsets = piece.links.filter_map(link => @offset(link))
  if offsets.is_empty() { return [@first_pushed] }
  offsets.push(0)
  offsets.sort()
  offsets.dedup()
  prove offsets.has(0) and every link in piece.links {
    if @offset(link) is some(offset) { offsets.has(offset) }
  }

  @cuts_for(piece.area.span(@axis), offsets)
}

// Where to cut `lines`, so that each part's lines at each of `offsets` move as one.
fn Splice.cuts_for(self, lines: Span, offsets: [Offset]) -> List<Int> {
  claim result.is_sorted()
  claim every part: Span {
    if lines.encloses(part) and part.is_uncut(result) {
      every offset in offsets {
        @shift().moves_as_one(part.start + offset, part.end + offset)
      }
    }
  }

  var cuts = List<Int>()
  for offset in offsets {
    cuts.append(@removed.cuts(lines, offset))
    if lines.has(@first_pushed - offset) { cuts.push(@first_pushed - offset) }
  }

  cuts.sort()
  cuts
}

// Returns none unless the link is relative along the axis, and to another line.
fn Splice.offset(self, link: Link) -> Offset? {
  if link.coordinate(@axis) is some(:relative(offset)) and offset != 0 { offset } else { none }
}

// Moves some uniform lines of a piece, whose first can speak for the rest. Returns none if they're
// all removed.
fn Splice.moved_part(self, piece: Piece, lines: Span) -> Piece? {
  proved require @is_uniform(lines, piece.links), @has_room_for(lines)
  proved require piece.area.span(@axis).encloses(lines)

  claim @shift().drops_none(piece, lines, if result is some(part) { [part] } else { [] })
  claim if result is some(part) { @shift().brings_all(piece, part) }

  pushed_by = @pushed_by(lines.start)
  start = @removed.moved(lines.start) + pushed_by
  area = piece.area.with_span(@axis, Span(start, @removed.moved(lines.end) + pushed_by))
  if area.is_empty() { return none }
  links = piece.links.map(link => @rewritten(link, lines.start, start))
  prove every line: Index {
    if lines.has(line) and not @shift().removes(line) {
      @shift().moves_links(piece.links, links, line)
    }
  } by {
    prove every slot, link in piece.links { @shift().moves_link(link, links[slot], line) } by {
      if @offset(link) is some(offset) {
        distance_is_kept(@removed.ranges, lines.start, lines.end, line)
        distance_is_kept(@removed.ranges, lines.start + offset, lines.end + offset, line + offset)
      }
    }
  }

  proof @shift().moves_whole(piece, lines, Piece { area, links })
  Piece { area, links }
}

// Returns a rule's written links after the edit. They belong to no cell, so their offsets stay.
pub fn Splice.with_fixed_lines_moved(self, take written: List<Link>) -> List<Link> {
  claim @shift().moves_fixed_lines(old written, result)
  claim if are_written(old written) { are_written(result) }

  for edit link in written { link = @with_fixed_line_moved(link) }
  written
}

fn Splice.with_fixed_line_moved(self, link: Link) -> Link {
  claim @shift().moves_fixed_line(link, result)

  if link.coordinate(@axis) is some(:fixed(_)) { @rewritten(link, 0, 0) } else { link }
}

// Rewrites a link for a cell that moves from line `from` to line `to`. No new line gets a fixed
// coordinate back, so a link that loses one drops its other too, and stops splitting pieces.
fn Splice.rewritten(self, link: Link, from: Index, to: Index) -> Link {
  before = link.coordinate(@axis) else return link
  if before is :relative(0) { return link }
  after = @followed(before, from, to)
  if before is :fixed(_) and after is none { return lost_link }
  link.with_coordinate(@axis, after)
}

// This alone decides when a coordinate is lost. That's if its target is removed, or was outside the
// grid and is now further out than any grid could reach.
fn Splice.followed(self, coordinate: Coordinate, from: Index, to: Index) -> Coordinate? {
  line = coordinate.line(from)
  fate = @removed.fate(line)
  if fate.is_removed { return none }
  target = fate.to + @pushed_by(line)
  match coordinate {
    :fixed(_) => :fixed(try Index.of(target))
    :relative(_) => :relative(try Offset.of(target - to))
  }
}

fn Splice.pushed_by(self, line: Int) -> Index {
  if line >= @first_pushed { @added } else { 0 }
}

// The rest of this file defines the words that the claims use.

pub spec fn Splice.shift(self) -> Shift {
  Shift { axis: @axis, removed: @removed.ranges, first_pushed: @first_pushed, added: @added }
}

// Whether `lines` stay inside the largest grid.
pub spec fn Splice.has_room_for(self, lines: Span) -> Bool { lines.end + @added <= max_lines }

spec fn Splice.is_uniform(self, lines: Span, links: [Link]) -> Bool {
  not (lines.start < @first_pushed < lines.end) and every link in links {
    if link.coordinate(@axis) is some(:relative(offset)) and offset != 0 {
      @shift().moves_as_one(lines.start, lines.end)
        and @shift().moves_as_one(lines.start + offset, lines.end + offset)
    }
  }
}
