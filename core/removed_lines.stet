// Where each line goes when some ranges of lines are removed.
import ./grid { Index, Span }
import ./references { Offset, Reach }

// Some removed lines that are next to each other, and where the line after them goes.
data Run { lines: Span, to: Index }

// The runs have the lines of the given ranges, in order.
pub type RemovedLines { pub readonly ranges: ProofOnly<List<Span>>, runs: List<Run> }
  claim are_placed(@runs, @ranges)
  claim every line: Int { is_in_run(@runs, line) == is_removed(@ranges, line) }

// The ranges may be in any order, and may touch, overlap or be empty.
pub fn RemovedLines.of(ranges: [Span]) -> RemovedLines {
  claim result.ranges == ranges

  sorted = ranges.sorted_by(range => range.start)
  var runs = List<Run>(), end = 0, to = 0
  for range in sorted {
    invariant are_placed(runs, ranges) and 0 <= to <= end and to == place_of(ranges, end)
    invariant if runs.last() is some(last) {
      last.lines.end == end and last.to == to
    } else {
      end == 0
    }

    invariant every line: Int {
      if line < end and is_removed(ranges, line) { is_in_run(runs, line) }
    }

    start = max(range.start, end)
    if start >= range.end { continue }
    proof places_differ(ranges, end, start)
    if start == end and not runs.is_empty() {
      runs[runs.size - 1].lines.end = range.end
    } else {
      to += start - end
      runs.push(Run { lines: Span(start, range.end), to })
    }

    end = range.end
  }

  RemovedLines { ranges: proof_only(ranges), runs }
}

// Returns where a line goes. For one that's removed, that's where the next surviving one does.
pub fn RemovedLines.moved(self, line: Reach) -> Reach {
  claim result == place_of(@ranges, line)

  @fate(line).to
}

// What becomes of one line.
pub data Fate { is_removed: Bool, to: Reach }

pub fn RemovedLines.fate(self, line: Reach) -> Fate {
  claim result.is_removed == is_removed(@ranges, line) and result.to == place_of(@ranges, line)

  if @runs.is_empty() or line < @runs[0].lines.start { return Fate { is_removed: false, to: line } }

  // This is asked for each link of each piece, and most edits have one run, which needs no search.
  run = if @runs is [only] {
    only
  } else {
    @runs[@runs[1..].partition_point(later => later.lines.start <= line)]
  }

  proof places_differ(@ranges, run.lines.start, min(line, run.lines.end))
  proof places_differ(@ranges, run.lines.end, max(line, run.lines.end))
  Fate { is_removed: line < run.lines.end, to: run.to + max(line - run.lines.end, 0) }
}

// Whether there are surviving lines between the removed ones. Only the speed depends on it.
pub fn RemovedLines.are_scattered(self) -> Bool { @runs.size > 1 }

// Lists where `lines` have to be cut, so that each part's lines at `offset` are all removed, or
// none.
pub fn RemovedLines.cuts(self, lines: Span, offset: Offset) -> List<Int> {
  claim every part: Span {
    if lines.encloses(part) and part.is_uncut(result) {
      move_as_one(@ranges, part.start + offset, part.end + offset)
    }
  }

  rest = @runs[@runs.partition_point(run => run.lines.end <= lines.start + offset)..]
  near = rest[..rest.partition_point(run => run.lines.start < lines.end + offset)]
  near.flat_map(run => [run.lines.start - offset, run.lines.end - offset])
}

// The rest of this file defines the words that the claims use, and proves them.

// With `Span.has`, a user's release can't prove that every line of a proof fits in an Int.
pub spec fn is_removed(ranges: [Span], line: Int) -> Bool {
  any range in ranges { range.start <= line < range.end }
}

// A line's position, less one for each removed line before it.
pub spec fn place_of(ranges: [Span], line: Int) -> Int {
  claim min(line, 0) <= result <= line
  claim if ranges.size == 0 { result == line }

  if line <= 0 { return line }
  place_of(ranges, line - 1) + if is_removed(ranges, line - 1) { 0 } else { 1 }
}

// The surviving line from `start` up to `end` that goes to `place`, if there is one.
pub spec fn line_at(ranges: [Span], start: Int, end: Int, place: Int) -> Int {
  decreases end - start

  claim if 0 <= start <= end and place_of(ranges, start) <= place < place_of(ranges, end) {
    start <= result < end and not is_removed(ranges, result) and place_of(ranges, result) == place
  }

  if end <= start or place_of(ranges, end - 1) <= place { return end - 1 }
  line_at(ranges, start, end - 1, place)
}

// Whether the lines from `start` up to `end` are all removed, or none of them is.
pub spec fn move_as_one(ranges: [Span], start: Int, end: Int) -> Bool {
  every line in start..end { is_removed(ranges, line) == is_removed(ranges, start) }
}

// Two lines end up as far apart as there are surviving lines from one up to the other.
pub proof fn places_differ(ranges: [Span], start: Int, end: Int) {
  require start <= end
  decreases end - start

  spec distance = place_of(ranges, end) - place_of(ranges, start)

  claim 0 <= distance <= end - start
  claim (distance == 0) == every line in start..end { is_removed(ranges, line) }
  claim (distance == end - start) == every line in start..end { not is_removed(ranges, line) }

  if start < end { places_differ(ranges, start, end - 1) }
}

// Lines stay in order, and one that survives has its place to itself.
pub proof fn order_is_kept(ranges: [Span], earlier: Int, later: Int) {
  about place_of(ranges, earlier), place_of(ranges, later)
  spec distance = place_of(ranges, later) - place_of(ranges, earlier)

  claim if earlier < later {
    0 <= distance <= later - earlier and (is_removed(ranges, earlier) or distance > 0)
  }
}

// Of lines that move as one, any that survives keeps its distance from the first.
pub proof fn distance_is_kept(ranges: [Span], start: Int, end: Int, line: Int) {
  require move_as_one(ranges, start, end), start <= line < end

  claim is_removed(ranges, line) == is_removed(ranges, start)
  claim place_of(ranges, line) - place_of(ranges, start)
    == if is_removed(ranges, line) { 0 } else { line - start }
}

spec fn is_in_run(runs: [Run], line: Int) -> Bool {
  any run in runs { run.lines.start <= line < run.lines.end }
}

spec fn are_placed(runs: [Run], ranges: [Span]) -> Bool {
  every i, run in runs {
    run.lines.start < run.lines.end
      and run.to == place_of(ranges, run.lines.start)
      and every j in 0..i { runs[j].lines.end <= run.lines.start }
  }
}
