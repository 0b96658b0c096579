type Line = Int where 0 <= it <= 12

fn span(a: Line, b: Line) -> Span { Span(min(a, b), max(a, b)) }

test "a shadow touches just what one of its spans does" (
  ends: List<(Line, Line)>,
  a: Line,
  b: Line,
) {
  spans = ends.map(((start, end)) => span(start, end))
  lines = span(a, b)
  expect Shadow.of(spans).touches(lines)
    == spans.any(one => max(one.start, lines.start) <= min(one.end, lines.end))
}

test "a shadow leaves uncovered just the lines that none of its spans has" (
  ends: List<(Line, Line)>,
  a: Line,
  b: Line,
) {
  spans = ends.map(((start, end)) => span(start, end))
  lines = span(a, b)
  uncovered = Shadow.of(spans).uncovered(lines)
  for line in 0..=12 {
    expect uncovered.count(part => part.has(line))
      == Int(lines.has(line) and not spans.any(one => one.has(line)))
  }
}
