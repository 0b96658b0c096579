type Line = Int where 0 <= it <= 12

test "each line moves up by the number of removed ones before it" (ends: List<(Line, Line)>) {
  ranges = ends.map(((a, b)) => Span(min(a, b), min(max(a, b), min(a, b) + 3)))
  removed = RemovedLines.of(ranges)
  var count = 0
  for line in -2..15 {
    is_gone = ranges.any(range => range.has(line))
    expect removed.fate(line).is_removed == is_gone and removed.moved(line) == line - count
    count += Int(is_gone)
  }
}

test "lines are only cut for the runs that they look into, and ranges that touch are one run" {
  removed = RemovedLines.of([Span(20, 21), Span(7, 9), Span(1, 2), Span(6, 7)])
  expect removed.cuts(Span(5, 15), offset: -2) == [8, 11]
}
