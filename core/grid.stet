// Cells and rectangles. A "line" is a row or a column, and lines are counted from 0.

// The most rows, or columns, that a grid can have. It leaves an Int room for the sum of a position,
// an offset and a count.
pub const max_lines = 1 << 60

// The position of a line, or a number of lines.
pub type Index = Int where 0 <= it <= max_lines

pub type Axis = rows | columns

pub fn Axis.other(self) -> Axis {
  if self is :rows { :columns } else { :rows }
}

pub data Cell { row: Index, column: Index }

pub fn Cell.line(self, axis: Axis) -> Index {
  if axis is :rows { @row } else { @column }
}

// The lines from `start` up to, but not including, `end`.
pub data Span { start: Index, end: Index } where start <= end

pub fn Span.new(start: Index, end: Index) -> Span {
  require start <= end

  Span { start, end }
}

pub fn Span.size(self) -> Index { @end - @start }

pub fn Span.has(self, line: Int) -> Bool { @start <= line < @end }

// Whether `part` is within the span. Claims say `encloses`, which is kept apart from this code.
internal fn Span.takes_in(self, part: Span) -> Bool {
  claim result == @encloses(part)

  @start <= part.start and part.end <= @end
}

// Cuts the span just before each line in `cuts`, which are in order. No part is empty.
pub fn Span.split(self, cuts: [Int]) -> List<Span> {
  claim every line: Index {
    @has(line) == any part in result { part.has(line) }
  }

  claim every part in result { @start <= part.start < part.end <= @end }
  claim if cuts.is_sorted() {
    every part in result { part.is_uncut(cuts) }
  }

  claim every part in result { part.ends_at(self, cuts) }
  claim every a in result {
    every b in result { a == b or a.end <= b.start or b.end <= a.start }
  }

  claim follow_each_other(result)

  var parts = List<Span>(), start = @start
  first = cuts.partition_point(cut => cut <= @start)
  for at in first..cuts.size {
    invariant if cuts.is_sorted() {
      (every i in 0..at { cuts[i] <= start }) and every part in parts { part.is_uncut(cuts) }
    }

    invariant @start <= start <= @end and follow_each_other(parts)
    invariant start == @start or cuts.has(start)
    invariant every part in parts { part.ends_at(self, cuts) and part.end <= start }

    cut = cuts[at]
    if cut >= @end { break }
    if cut > start {
      parts.push(Span(start, cut))
      start = cut
    }
  }

  if start < @end { parts.push(Span(start, @end)) }
  parts
}

spec fn follow_each_other(spans: [Span]) -> Bool {
  every i, later in spans {
    every j in 0..i { spans[j].end <= later.start }
  }
}

pub spec fn Span.is_uncut(self, cuts: [Int]) -> Bool {
  every cut in cuts { not (@start < cut < @end) }
}

// Whether each end of this part of `whole` is at a cut, or at that end of `whole`.
pub spec fn Span.ends_at(self, whole: Span, cuts: [Int]) -> Bool {
  (@start == whole.start or cuts.has(@start)) and (@end == whole.end or cuts.has(@end))
}

pub spec fn Span.encloses(self, part: Span) -> Bool { @start <= part.start and part.end <= @end }

// A rectangle of cells.
pub data Area { rows: Span, columns: Span }

pub fn Area.span(self, axis: Axis) -> Span {
  if axis is :rows { @rows } else { @columns }
}

pub fn Area.with_span(self, axis: Axis, span: Span) -> Area {
  if axis is :rows { Area { ..self, rows: span } } else { Area { ..self, columns: span } }
}

// Sorting by this brings together the areas that line up along `axis`, in order.
pub fn Area.sort_key(self, axis: Axis) -> (Index, Index, Index) {
  across = @span(axis.other())
  (across.start, across.end, @span(axis).start)
}

pub fn Area.is_empty(self) -> Bool { @rows.size() == 0 or @columns.size() == 0 }

pub fn Area.has(self, cell: Cell) -> Bool { @rows.has(cell.row) and @columns.has(cell.column) }

internal fn Area.takes_in(self, part: Area) -> Bool {
  claim result == @encloses(part)

  @rows.takes_in(part.rows) and @columns.takes_in(part.columns)
}

pub spec fn Area.encloses(self, part: Area) -> Bool {
  @rows.encloses(part.rows) and @columns.encloses(part.columns)
}

pub spec fn is_in_any(areas: [Area], cell: Cell) -> Bool {
  any area in areas { area.has(cell) }
}

// Whether the two areas have a cell in common.
pub spec fn Area.meets(self, other: Area) -> Bool {
  claim result == any cell: Cell { @has(cell) and other.has(cell) }

  corner = Cell {
    row: max(@rows.start, other.rows.start),
    column: max(@columns.start, other.columns.start),
  }

  @has(corner) and other.has(corner)
}

// Lists the cells, a row at a time.
pub fn Area.cells(self) -> List<Cell> {
  claim every cell: Cell { result.has(cell) == @has(cell) }

  if @is_empty() { return [] }  // It may still have a huge number of rows.

  var cells = List<Cell>()
  for row in @rows.start..@rows.end {
    for column in @columns.start..@columns.end { cells.push(Cell { row, column }) }
  }

  cells
}

// Returns the cells that are in both areas, or none if they have no cell in common.
pub fn Area.overlap(self, other: Area) -> Area? {
  claim every cell: Cell {
    (result is some(both) and both.has(cell)) == (@has(cell) and other.has(cell))
  }

  claim if result is some(both) { @encloses(both) and other.encloses(both) }

  rows = try span_overlap(@rows, other.rows)
  columns = try span_overlap(@columns, other.columns)
  Area { rows, columns }
}

// Returns the cells that aren't in `hole`, as up to four areas that don't overlap.
pub fn Area.without(self, hole: Area) -> List<Area> {
  claim every cell: Cell {
    (any part in result { part.has(cell) }) == (@has(cell) and not hole.has(cell))
  }

  claim every part in result { @encloses(part) }

  common = @overlap(hole) else return [self]
  above = Area { ..self, rows: Span(@rows.start, common.rows.start) }
  below = Area { ..self, rows: Span(common.rows.end, @rows.end) }
  left = Area { ..common, columns: Span(@columns.start, common.columns.start) }
  right = Area { ..common, columns: Span(common.columns.end, @columns.end) }
  [above, below, left, right].filter(part => not part.is_empty())
}

fn span_overlap(a: Span, b: Span) -> Span? {
  start = max(a.start, b.start)
  end = min(a.end, b.end)
  if start < end { Span { start, end } } else { none }
}

// How many rows and columns a grid has.
pub data Extent { rows: Index, columns: Index }

pub fn Extent.lines(self, axis: Axis) -> Index {
  if axis is :rows { @rows } else { @columns }
}

pub fn Extent.with_lines(self, axis: Axis, lines: Index) -> Extent {
  if axis is :rows { Extent { ..self, rows: lines } } else { Extent { ..self, columns: lines } }
}

pub fn Extent.area(self) -> Area { Area { rows: Span(0, @rows), columns: Span(0, @columns) } }

pub fn Extent.has(self, cell: Cell) -> Bool { cell.row < @rows and cell.column < @columns }

pub fn Extent.encloses(self, area: Area) -> Bool {
  area.rows.end <= @rows and area.columns.end <= @columns
}
