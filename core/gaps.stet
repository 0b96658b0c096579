// Where each line goes when many ranges of lines are removed at once.
import ./grid { Index, Span }
import ./references { Offset, Reach }

// Some removed lines, and where the line after them goes.
data Gap { lines: Span, to: Index }

// The gaps have the lines of the given ranges, in order.
pub type Gaps { pub readonly ranges: ProofOnly<List<Span>>, gaps: List<Gap> }
  claim are_placed(@gaps, @ranges)
  claim every line: Int { is_in_gap(@gaps, line) == is_removed(@ranges, line) }

// The ranges may be in any order, and may touch, overlap or be empty.
pub fn Gaps.of(ranges: [Span]) -> Gaps {
  claim result.ranges == ranges

  sorted = ranges.sorted_by(range => range.start)
  var gaps = List<Gap>(), end = 0, to = 0
  for range in sorted {
    invariant are_placed(gaps, ranges) and 0 <= to <= end and to == place_of(ranges, end)
    invariant if gaps.last() is some(last) {
      last.lines.end == end and last.to == to
    } else {
      end == 0
    }

    invariant every line: Int {
      if line < end and is_removed(ranges, line) { is_in_gap(gaps, line) }
    }

    start = max(range.start, end)
    if start >= range.end { continue }
    prove every line in end..start { not is_removed(sorted, line) }
    proof places_differ(ranges, end, start)
    prove place_of(ranges, start) == to + start - end
    proof places_differ(ranges, start, range.end)
    if start == end and not gaps.is_empty() {
      gaps[gaps.size - 1].lines.end = range.end
    } else {
      to += start - end
      gaps.push(Gap { lines: Span(start, range.end), to })
    }

    end = range.end
  }

  Gaps { ranges: proof_only(ranges), gaps }
}

// Returns where a line goes. For one that's removed, that's where the next surviving one does.
pub fn Gaps.moved(self, line: Reach) -> Reach {
  claim result == place_of(@ranges, line)

  count = @gaps.partition_point(gap => gap.lines.start <= line)
  if count == 0 {
    proof places_differ(@ranges, min(line, 0), line)
    return line
  }

  gap = @gaps[count - 1]
  proof places_differ(@ranges, gap.lines.start, min(line, gap.lines.end))
  proof places_differ(@ranges, gap.lines.start, gap.lines.end)
  proof places_differ(@ranges, gap.lines.end, max(line, gap.lines.end))
  gap.to + max(line - gap.lines.end, 0)
}

pub fn Gaps.has(self, line: Int) -> Bool {
  claim result == is_removed(@ranges, line)

  count = @gaps.partition_point(gap => gap.lines.start <= line)
  count > 0 and line < @gaps[count - 1].lines.end
}

// Lists where `lines` have to be cut, so that each part's lines at `offset` are all removed, or
// none.
pub fn Gaps.cuts(self, lines: Span, offset: Offset) -> List<Int> {
  claim every part: Span {
    if lines.encloses(part) and part.is_uncut(result) {
      move_as_one(@ranges, part.start + offset, part.end + offset)
    }
  }

  rest = @gaps[@gaps.partition_point(gap => gap.lines.end <= lines.start + offset)..]
  near = rest[..rest.partition_point(gap => gap.lines.start < lines.end + offset)]
  near.flat_map(gap => [gap.lines.start - offset, gap.lines.end - offset])
}

// The rest of this file defines the words that the claims use, and proves them.

// With `Span.has`, a user's release can't prove that every line of a proof fits in an Int.
pub spec fn is_removed(ranges: [Span], line: Int) -> Bool {
  any range in ranges { range.start <= line < range.end }
}

// A line's position, less one for each removed line before it.
pub spec fn place_of(ranges: [Span], line: Int) -> Int {
  claim min(line, 0) <= result <= line

  if line <= 0 { return line }
  place_of(ranges, line - 1) + if is_removed(ranges, line - 1) { 0 } else { 1 }
}

// Whether the lines from `start` up to `end` are all removed, or none of them is.
pub spec fn move_as_one(ranges: [Span], start: Int, end: Int) -> Bool {
  every line in start..end { is_removed(ranges, line) == is_removed(ranges, start) }
}

// Two lines end up as far apart as there are surviving lines from one up to the other.
pub proof fn places_differ(ranges: [Span], start: Int, end: Int) {
  require start <= end
  decreases end - start

  spec distance = place_of(ranges, end) - place_of(ranges, start)

  claim 0 <= distance <= end - start
  claim (distance == 0) == every line in start..end { is_removed(ranges, line) }
  claim (distance == end - start) == every line in start..end { not is_removed(ranges, line) }

  if start < end { places_differ(ranges, start, end - 1) }
}

// Lines stay in order, and one that survives has its place to itself.
pub proof fn order_is_kept(ranges: [Span], earlier: Int, later: Int) {
  about place_of(ranges, earlier), place_of(ranges, later)
  spec distance = place_of(ranges, later) - place_of(ranges, earlier)

  claim if earlier < later {
    0 <= distance <= later - earlier and (is_removed(ranges, earlier) or distance > 0)
  }
}

// Of lines that move as one, any that survives keeps its distance from the first.
pub proof fn distance_is_kept(ranges: [Span], start: Int, end: Int, line: Int) {
  require move_as_one(ranges, start, end), start <= line < end

  claim is_removed(ranges, line) == is_removed(ranges, start)
  claim place_of(ranges, line) - place_of(ranges, start)
    == if is_removed(ranges, line) { 0 } else { line - start }
}

spec fn is_in_gap(gaps: [Gap], line: Int) -> Bool {
  any gap in gaps { gap.lines.start <= line < gap.lines.end }
}

spec fn are_placed(gaps: [Gap], ranges: [Span]) -> Bool {
  every i, gap in gaps {
    gap.lines.start < gap.lines.end
      and gap.to == place_of(ranges, gap.lines.start)
      and every j in 0..i { gaps[j].lines.end <= gap.lines.start }
  }
}
