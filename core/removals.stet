// Removing many ranges of lines at once, so that each cell's test keeps the cells that it refers
// to.
import ./grid { Area, Axis, Cell, Index, Span }
import ./pieces { Piece, agree, are_apart, covers }
import ./references { Link, Offset, are_written, lost_link, stem_from }
import ./rejoining { rejoined }
import ./removed_lines {
  RemovedLines, distance_is_kept, is_removed, move_as_one, place_of, places_differ,
}
import ./targets { leads, refers }

pub data Removal { axis: Axis, removed: RemovedLines }

// Returns the pieces that the surviving cells have afterward.
pub fn Removal.apply(self, pieces: [Piece]) -> List<Piece> {
  claim keeps(pieces, result, @axis, @removed.ranges)
  claim if are_apart(pieces) { agree(result) }
  claim every piece in result {
    any source in pieces { @comes_from(piece, source) }
  }

  pieces.flat_map(piece => @remains(piece))
}

// A piece can be cut far more often than its references end up differing. So each is rejoined at
// once, and the parts of them all are never in memory together.
fn Removal.remains(self, piece: Piece) -> List<Piece> {
  claim keeps([piece], result, @axis, @removed.ranges)
  claim are_apart(result)
  claim every part in result { @comes_from(part, piece) }

  parts = piece.split(@axis, @cuts(piece))
  moved = @moved_parts(parts)
  prove every cell: Cell, slot: Size, target: Cell {
    refers(parts, cell, slot, target) == refers([piece], cell, slot, target)
  }

  prove every part in moved { @comes_from(part, piece) }
  spec before = moved
  joined = rejoined(moved)
  prove every part in joined {
    first = Cell { row: part.area.rows.start, column: part.area.columns.start }
    last = Cell { row: part.area.rows.end - 1, column: part.area.columns.end - 1 }
    covers(before, first) and covers(before, last) and @sends_around(piece.area, part.area)
  }

  joined
}

fn Removal.moved_parts(self, parts: [Piece]) -> List<Piece> {
  proved require every part in parts { @is_uniform(part.area.span(@axis), part.links) }

  claim keeps(parts, result, @axis, @removed.ranges)
  claim every piece in result {
    any part in parts { @comes_from(piece, part) }
  }

  claim if are_apart(parts) { agree(result) }

  var moved = List<Piece>()
  for at, part in parts {
    invariant keeps(parts[..at], moved, @axis, @removed.ranges)

    invariant if are_apart(parts) {
      agree(moved) and every piece in moved {
        any done in parts[..at] { @sends_around(done.area, piece.area) }
      }
    }

    if @moved_part(part) is some(piece) { moved.push(piece) }
  }

  moved
}

// The lines at which a piece has to be cut, so that each part is uniform. One that only refers to
// its own lines and fixed ones isn't cut at all.
fn Removal.cuts(self, piece: Piece) -> List<Int> {
  claim result.is_sorted()
  claim every lines: Span {
    if piece.area.span(@axis).encloses(lines) and lines.is_uncut(result) {
      @is_uniform(lines, piece.links)
    }
  }

  var offsets = piece.links.filter_map(link => @offset(link))
  if offsets.is_empty() { return [] }
  offsets.push(0)
  offsets.sort()
  offsets.dedup()
  var cuts = offsets.flat_map(offset => @removed.cuts(piece.area.span(@axis), offset))
  cuts.sort()
  prove offsets.has(0) and every link in piece.links {
    if @offset(link) is some(offset) { offsets.has(offset) }
  }

  prove every offset in offsets {
    every cut in @removed.cuts(piece.area.span(@axis), offset) { cuts.has(cut) }
  }

  prove every lines: Span {
    if piece.area.span(@axis).encloses(lines) and lines.is_uncut(cuts) {
      every offset in offsets {
        lines.is_uncut(@removed.cuts(piece.area.span(@axis), offset))
          and move_as_one(@removed.ranges, lines.start + offset, lines.end + offset)
      }
    }
  }

  cuts
}

// Returns none unless the link is relative along the axis, and to another line.
fn Removal.offset(self, link: Link) -> Offset? {
  if link.coordinate(@axis) is some(:relative(offset)) and offset != 0 { offset } else { none }
}

// Whether the references come out the same in each of `lines` that survives.
spec fn Removal.is_uniform(self, lines: Span, links: [Link]) -> Bool {
  every link in links {
    if @offset(link) is some(offset) {
      move_as_one(@removed.ranges, lines.start, lines.end)
        and move_as_one(@removed.ranges, lines.start + offset, lines.end + offset)
    }
  }
}

// Moves a uniform piece, whose first line can speak for the rest.
fn Removal.moved_part(self, part: Piece) -> Piece? {
  proved require @is_uniform(part.area.span(@axis), part.links)

  claim every cell: Cell, moved: Cell {
    if is_pulled(cell, moved, @axis, @removed.ranges) {
      (result is some(after) and after.area.has(moved)) == part.area.has(cell)
    }
  }

  claim every cell: Cell, moved: Cell, slot: Size, target: Cell, moved_target: Cell {
    if result is some(after)
        and part.area.has(cell)
        and is_pulled(cell, moved, @axis, @removed.ranges)
        and is_pulled(target, moved_target, @axis, @removed.ranges) {
      leads(after.links, moved, slot, moved_target) == leads(part.links, cell, slot, target)
    }
  } by {
    if slot < part.links.size and @offset(part.links[slot]) is some(offset) {
      span = part.area.span(@axis)
      distance_is_kept(@removed.ranges, span.start, span.end, cell.line(@axis))
      distance_is_kept(
        @removed.ranges,
        span.start + offset,
        span.end + offset,
        cell.line(@axis) + offset,
      )
    }
  }

  claim if result is some(after) { @comes_from(after, part) }

  lines = part.area.span(@axis)
  start = @removed.moved(lines.start)
  end = @removed.moved(lines.end)
  if start >= end { return none }
  proof places_differ(@removed.ranges, lines.start, lines.end)
  Piece {
    area: part.area.with_span(@axis, Span(start, end)),
    links: part.links.map(link => @rewritten(link, lines.start)),
  }
}

// Returns a rule's written references afterward. They belong to no cell, so their offsets stay.
pub fn Removal.with_fixed_lines_moved(self, written: [Link]) -> List<Link> {
  claim have_followed(written, result, @axis, @removed.ranges)
  claim if are_written(written) { are_written(result) }

  written.map(link => if @offset(link) is none { @rewritten(link, 0) } else { link })
}

// Rewrites a link for a cell on line `from`. As after one removal, a link that loses a fixed
// coordinate drops its other too.
fn Removal.rewritten(self, link: Link, from: Index) -> Link {
  if link.coordinate(@axis) is some(:fixed(line)) {
    if @removed.has(line) { return lost_link }
    return link.with_coordinate(@axis, :fixed(@removed.moved(line)))
  }

  target = from + (@offset(link) else return link)
  if @removed.has(target) { return link.with_coordinate(@axis, none) }
  link.with_coordinate(@axis, :relative(@removed.moved(target) - @removed.moved(from)))
}

// The rest of this file defines the words that the claims use.

// Whether `piece` is within where `source` goes, and keeps up with the written references.
pub spec fn Removal.comes_from(self, piece: Piece, source: Piece) -> Bool {
  @sends_around(source.area, piece.area) and @keeps_stems(source.links, piece.links)
}

pub spec fn Removal.sends_around(self, before: Area, after: Area) -> Bool {
  place_of(@removed.ranges, before.span(@axis).start) <= after.span(@axis).start
    and after.span(@axis).end <= place_of(@removed.ranges, before.span(@axis).end)
    and before.span(@axis.other()).encloses(after.span(@axis.other()))
}

proof fn Removal.brings_none_together(self, a: Area, moved_a: Area, b: Area, moved_b: Area) {
  about @sends_around(a, moved_a), @sends_around(b, moved_b)

  claim if @sends_around(a, moved_a) and @sends_around(b, moved_b) and moved_a.meets(moved_b) {
    a.meets(b)
  }
}

pub spec fn Removal.keeps_stems(self, before: [Link], after: [Link]) -> Bool {
  after.size == before.size and every written: List<Link>, moved: List<Link> {
    if stem_from(before, written) and have_followed(written, moved, @axis, @removed.ranges) {
      stem_from(after, moved)
    }
  }
}

// Whether each fixed line of `axis` has followed its line, or is lost with it, and nothing else in
// a rule's written references has changed.
pub spec fn have_followed(before: [Link], after: [Link], axis: Axis, ranges: [Span]) -> Bool {
  after.size == before.size and every slot, link in before {
    if link.coordinate(axis) is some(:fixed(line)) {
      if is_removed(ranges, line) {
        after[slot] == lost_link
      } else {
        after[slot].coordinate(axis) is some(:fixed(now))
          and now == place_of(ranges, line)
          and after[slot].coordinate(axis.other()) == link.coordinate(axis.other())
      }
    } else {
      after[slot] == link
    }
  }
}

// Whether `before` survives the removal of `ranges`, and is then at `after`.
pub spec fn is_pulled(before: Cell, after: Cell, axis: Axis, ranges: [Span]) -> Bool {
  not is_removed(ranges, before.line(axis))
    and after.line(axis) == place_of(ranges, before.line(axis))
    and after.line(axis.other()) == before.line(axis.other())
}

// Whether each surviving cell is still covered, or not, and still refers to the same survivors.
pub spec fn keeps(before: [Piece], after: [Piece], axis: Axis, ranges: [Span]) -> Bool {
  every cell: Cell, moved: Cell {
    if is_pulled(cell, moved, axis, ranges) {
      covers(after, moved) == covers(before, cell)
        and every slot: Size, target: Cell, moved_target: Cell {
          if is_pulled(target, moved_target, axis, ranges) {
            refers(after, moved, slot, moved_target) == refers(before, cell, slot, target)
          }
        }
    }
  }
}
