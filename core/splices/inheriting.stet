// What inserted lines get from the line that they take after.
part of splices

// Returns the pieces that the inserted `lines` get from the line that was at `model` before the
// insertion. `written` has the rule's written links, as they were then.
pub fn Splice.inherited(
  self,
  pieces: [Piece],
  written: [Link],
  model: Index,
  lines: Span,
) -> List<Piece> {
  proved require every piece in pieces { piece.links.size == written.size }

  claim if are_apart(pieces) {
    inherits(pieces, result, written, @axis, model, lines.start, lines.end)
  }

  claim every moved: List<Link> {
    if all_stem_from(pieces, written) and @shift().moves_fixed_lines(written, moved) {
      all_stem_from(result, moved)
    }
  }

  claim every piece in result { piece.area.span(@axis) == lines }
  claim if are_apart(pieces) { agree(result) }
  claim every piece in result {
    any source in pieces {
      piece.area.span(@axis.other()) == source.area.span(@axis.other())
        and piece.links.size == source.links.size
    }
  }

  pieces.filter(piece => piece.area.span(@axis).has(model)).map(piece => Piece {
    area: piece.area.with_span(@axis, lines),
    links: @all_renewed(piece.links, written, model, lines.start),
  })
}

fn Splice.all_renewed(self, links: [Link], written: [Link], from: Index, to: Index) -> List<Link> {
  proved require links.size == written.size

  claim are_as_written(result, links, written, @axis)
  claim every moved: List<Link> {
    if stem_from(links, written) and @shift().moves_fixed_lines(written, moved) {
      stem_from(result, moved)
    }
  }

  List.filled_by(written.size, slot => @renewed(links[slot], written[slot], from, to))
}

// Returns what the new line `to` makes of a link of line `from`. Along the axis, a relative
// coordinate starts again as it was written. Across it, the coordinate stays the neighbor's.
fn Splice.renewed(self, link: Link, written: Link, from: Index, to: Index) -> Link {
  claim is_as_written(result, link, written, @axis)

  if written.coordinate(@axis) is some(:relative(_)) {
    link.repaired(written, @axis)
  } else {
    @rewritten(link, from, to)
  }
}

// The rest of this file defines the words that the claims use.

// Whether each cell of the lines from `start` up to `end` is covered just if its neighbor in line
// `model` was, and has the written offsets.
pub spec fn inherits(
  before: [Piece],
  after: [Piece],
  written: [Link],
  axis: Axis,
  model: Int,
  start: Int,
  end: Int,
) -> Bool {
  every cell: Cell, neighbor: Cell {
    if start <= cell.line(axis) < end
        and neighbor.line(axis) == model
        and neighbor.line(axis.other()) == cell.line(axis.other()) {
      covers(after, cell) == covers(before, neighbor)
        and every own: List<Link>, neighbors: List<Link> {
          if gives(after, cell, own) and gives(before, neighbor, neighbors) {
            are_as_written(own, neighbors, written, axis)
          }
        }
    }
  }
}

spec fn are_as_written(own: [Link], neighbors: [Link], written: [Link], axis: Axis) -> Bool {
  own.size == written.size
    and neighbors.size == written.size
    and every slot, link in own { is_as_written(link, neighbors[slot], written[slot], axis) }
}

// For a new row, whether a link whose row was written as relative has its neighbor's column, and
// has the written row unless that column is lost.
spec fn is_as_written(link: Link, neighbor: Link, written: Link, axis: Axis) -> Bool {
  if written.coordinate(axis) is not some(:relative(_)) { return true }
  across = neighbor.coordinate(axis.other())
  link.coordinate(axis.other()) == across
    and (across is none or link.coordinate(axis) == written.coordinate(axis))
}
