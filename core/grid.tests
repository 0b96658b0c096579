const block = Area { rows: Span(2, 5), columns: Span(1, 3) }

test "an area has its first lines, and not its ends" {
  expect block.has(Cell { row: 2, column: 1 }) and block.has(Cell { row: 4, column: 2 })
  expect not block.has(Cell { row: 5, column: 1 }) and not block.has(Cell { row: 2, column: 3 })
}

test "areas that only touch don't overlap" {
  expect block.overlap(block.with_span(:rows, Span(5, 9))) is none
  expect block.overlap(block.with_span(:rows, Span(4, 9))) == block.with_span(:rows, Span(4, 5))
}

test "a grid encloses an area that reaches its edges" {
  expect Extent { rows: 5, columns: 3 }.encloses(block)
  expect not Extent { rows: 4, columns: 3 }.encloses(block)
  expect not Extent { rows: 5, columns: 2 }.encloses(block)
}

test "an area takes in another just if it has all of its cells" {
  other = Area { rows: Span(each(1, 2, 3), each(4, 5, 6)), columns: Span(each(0, 1), each(3, 4)) }
  expect block.takes_in(other) == other.cells().all(cell => block.has(cell))
}

test "a span is split only at the cuts inside it" {
  expect Span(2, 7).split([-1, 2, 3, 3, 6, 7, 9]) == [Span(2, 3), Span(3, 6), Span(6, 7)]
  expect Span(2, 7).split([]) == [Span(2, 7)]
  expect Span(2, 2).split([2]) == []
}

test "the tallest grid lists no cells if it has no columns" {
  expect Extent { rows: max_lines, columns: 0 }.area().cells() == []
}

type Few = Int where 0 <= it <= 3

test "an area with few cells lists them at once, however long its sides" (long: Span, few: Few) {
  sides = if few == 0 { long } else { Span(long.start, min(long.end, long.start + 3)) }
  area = Area { rows: sides, columns: sides }.with_span(each(Axis.all), Span(5, 5 + few))
  expect area.cells().size == few * sides.size()
}
