type Line = Int where 0 <= it <= 12

fn span(a: Line, b: Line) -> Span { Span(min(a, b), max(a, b)) }

test "a shadow touches just what one of its spans does" (
  ends: List<(Line, Line)>,
  a: Line,
  b: Line,
) {
  spans = ends.map(((start, end)) => span(start, end))
  lines = span(a, b)
  expect Shadow.of(spans).touches(lines)
    == spans.any(one => max(one.start, lines.start) <= min(one.end, lines.end))
}
