// Random edits of grids of up to the largest size. Those are too large for the model, so each edit
// is checked at some cells on either side of the rectangles' edges, before it and after.
import cellrules {
  Area, Axis, Cell, Condition, Coordinate, Extent, Inherit, Operand, Reference, Rule, Sheet, Span,
  max_lines,
}
import random { Rng }
import ./helpers { area, pick, sheet_of }
import ./model { is_in }

// A number from 0 to `limit`, which is often at or near an end, or the middle.
fn random_line(edit rng: Rng, limit: Int) -> Int {
  near = pick(edit rng, [0, limit / 2, limit, rng.below(limit + 1)])
  (near + rng.below(5) - 2).clamp(0, limit)
}

fn random_span(edit rng: Rng, size: Int) -> Span {
  a = random_line(edit rng, size)
  b = random_line(edit rng, size)
  Span(min(a, b), max(a, b))
}

fn random_area(edit rng: Rng, extent: Extent) -> Area {
  Area { rows: random_span(edit rng, extent.rows), columns: random_span(edit rng, extent.columns) }
}

fn random_coordinate(edit rng: Rng, size: Int) -> Coordinate {
  distance = random_line(edit rng, pick(edit rng, [2, size, max_lines]))
  pick(edit rng, [Coordinate.fixed(distance), :relative(distance), :relative(-distance)])
}

fn random_operand(edit rng: Rng, extent: Extent) -> Operand {
  :cell(Reference {
    row: random_coordinate(edit rng, extent.rows),
    column: random_coordinate(edit rng, extent.columns),
  })
}

fn random_sheet(edit rng: Rng) -> Sheet {
  extent = Extent {
    rows: random_line(edit rng, max_lines),
    columns: random_line(edit rng, max_lines),
  }

  sheet_of(extent.rows, extent.columns, [
    Rule {
      name: "a",
      areas: List.filled_by(3, _ => random_area(edit rng, extent)),
      conditions: List.filled_by(2, _ => Condition {
        subject: random_operand(edit rng, extent),
        comparison: :equal,
        operand: random_operand(edit rng, extent),
      }),
      needs: :any,
    },
  ])
}

type Edit =
  | insert(Axis, Span, Inherit)
  | remove(Axis, Span)
  | copy_lines(Axis, Span, Int)
  | copy_cells(Area, Cell)

// Each of these fits the grid, so none may be refused.
fn random_edit(edit rng: Rng, extent: Extent) -> Edit {
  axis = pick(edit rng, Axis.all)
  size = extent.lines(axis)
  lines = random_span(edit rng, size)
  source = random_area(edit rng, extent)
  match rng.below(5) {
    0 | 1 => {
      at = random_line(edit rng, size)
      :insert(
        axis,
        Span(at, at + random_line(edit rng, max_lines - size)),
        pick(edit rng, Inherit.all),
      )
    }
    2 => :remove(axis, lines)
    3 => :copy_lines(axis, lines, random_line(edit rng, size - lines.size()))
    else => :copy_cells(source, Cell {
      row: random_line(edit rng, extent.rows - source.rows.size()),
      column: random_line(edit rng, extent.columns - source.columns.size()),
    })
  }
}

fn Edit.make(self, edit sheet: Sheet) {
  match self {
    :insert(axis, lines, inherit) => sheet.insert(axis, lines.start, lines.size(), inherit)
    :remove(axis, lines) => sheet.remove(axis, lines.start, lines.size())
    :copy_lines(axis, lines, to) => sheet.copy_lines(axis, lines.start, lines.size(), to)
    :copy_cells(source, to) => sheet.copy_cells(source, to)
  }
}

// The conditions that `cell` should have after the edit, or none if the rule shouldn't cover it.
fn Edit.expected(self, before: Sheet, cell: Cell) -> List<Condition>? {
  match self {
    :insert(axis, lines, inherit) => after_insertion(before, axis, lines, inherit, cell)
    :remove(axis, lines) => after_removal(before, axis, lines, cell)
    :copy_lines(axis, lines, to) => {
      line = cell.line(axis)
      is_pasted = to <= line < to + lines.size()
      conditions_at(
        before,
        if is_pasted { on_line(cell, axis, line - to + lines.start) } else { cell },
      )
    }
    :copy_cells(source, to) => {
      row = cell.row - to.row + source.rows.start
      column = cell.column - to.column + source.columns.start
      is_pasted = source.rows.has(row) and source.columns.has(column)
      conditions_at(before, if is_pasted { Cell { row, column } } else { cell })
    }
  }
}

fn after_insertion(
  before: Sheet,
  axis: Axis,
  lines: Span,
  inherit: Inherit,
  cell: Cell,
) -> List<Condition>? {
  size = before.extent.lines(axis)
  at = lines.start
  to = cell.line(axis)
  is_new = lines.has(to)
  if is_new and (inherit is :nothing or size == 0) { return none }

  neighbor = if at == size or (inherit is :previous and at > 0) { at - 1 } else { at }
  from = if is_new { neighbor } else if to < at { to } else { to - lines.size() }
  rewritten(try conditions_at(before, on_line(cell, axis, from)), axis, coordinate => {
    if is_new and coordinate is :relative(_) { return coordinate }
    target = pointed_at(coordinate, from)
    is_pushed = at < size and (at == 0 or target >= at)
    pointing(coordinate, to, if is_pushed { target + lines.size() } else { target })
  })
}

fn after_removal(before: Sheet, axis: Axis, lines: Span, cell: Cell) -> List<Condition>? {
  to = cell.line(axis)
  from = if to < lines.start { to } else { to + lines.size() }
  rewritten(try conditions_at(before, on_line(cell, axis, from)), axis, coordinate => {
    target = pointed_at(coordinate, from)
    if lines.has(target) { return none }
    pointing(coordinate, to, if target < lines.start { target } else { target - lines.size() })
  })
}

fn on_line(cell: Cell, axis: Axis, line: Int) -> Cell {
  if axis is :rows { Cell { ..cell, row: line } } else { Cell { ..cell, column: line } }
}

fn pointed_at(coordinate: Coordinate, from: Int) -> Int {
  match coordinate {
    :fixed(line) => line
    :relative(offset) => from + offset
  }
}

// A coordinate of the same kind as `like` that means `target` on line `from`, if that's in reach.
fn pointing(like: Coordinate, from: Int, target: Int) -> Coordinate? {
  if like is :fixed(_) {
    if target <= max_lines { return Coordinate.fixed(target) }
  } else if (target - from).abs() <= max_lines {
    return Coordinate.relative(target - from)
  }

  none
}

fn rewritten(
  conditions: [Condition],
  axis: Axis,
  change: fn(Coordinate) -> Coordinate?,
) -> List<Condition> {
  conditions.map(condition => Condition {
    ..condition,
    subject: rewritten_operand(condition.subject, axis, change),
    operand: rewritten_operand(condition.operand, axis, change),
  })
}

fn rewritten_operand(
  operand: Operand,
  axis: Axis,
  change: fn(Coordinate) -> Coordinate?,
) -> Operand {
  :cell(reference) = operand else return operand
  match axis {
    :rows => :cell(Reference { ..reference, row: change(reference.row) else return :lost })
    :columns => :cell(Reference { ..reference, column: change(reference.column) else return :lost })
  }
}

fn conditions_at(sheet: Sheet, cell: Cell) -> List<Condition>? {
  fragments = sheet.fragments("a") catch _ { panic("the rule is never removed") }
  copy (try fragments.first_where(
    fragment => fragment.areas.any(one => is_in(cell, one))
  )).conditions
}

// A line of the grid, which is often just inside or outside one of `spans`.
fn line_near(edit rng: Rng, spans: [Span], size: Int) -> Int {
  span = rng.choice(spans) else Span(0, size)
  edges = [span.start - 1, span.start, span.end - 1, span.end, random_line(edit rng, size)]
  pick(edit rng, edges).clamp(0, size - 1)
}

fn is_in_grid(operand: Operand, cell: Cell, extent: Extent) -> Bool {
  operand is :cell(reference)
    and 0 <= pointed_at(reference.row, cell.row) < extent.rows
    and 0 <= pointed_at(reference.column, cell.column) < extent.columns
}

// Every cell is blank, so an `:equal` condition holds just when both of its sides are in the grid.
fn expect_resolved(sheet: Sheet, cell: Cell, conditions: [Condition]) {
  extent = sheet.extent
  found = sheet.resolve(area(cell.row, cell.row + 1, cell.column, cell.column + 1), asked => {
    if not extent.has(asked) { panic("asked about a cell outside the grid") }
    :blank
  })

  expect found.has(cell) == conditions.any(
    one => is_in_grid(one.subject, cell, extent) and is_in_grid(one.operand, cell, extent)
  )
}

// Whether two rectangles could be one, or one of them could be wider in some of its rows.
fn could_join(a: Area, b: Area) -> Bool {
  share_a_row = a.rows.start < b.rows.end and b.rows.start < a.rows.end
  (share_a_row and a.columns.end == b.columns.start)
    or (a.columns == b.columns and a.rows.end == b.rows.start)
}

fn expect_rejoined(sheet: Sheet) {
  fragments = sheet.fragments("a")
  for fragment in fragments {
    expect fragments.count(other => other.conditions == fragment.conditions) == 1
    expect not fragment.areas.any(a => a.is_empty() or fragment.areas.any(b => could_join(a, b)))
  }
}

test "edits of a huge grid give each cell that's looked at the right conditions" (seed: u64) {
  set_time_limit(120s)
  var rng = random.new(seed), sheet = random_sheet(edit rng)
  for _ in 0..10 {
    before = copy sheet
    change = random_edit(edit rng, before.extent)
    change.make(edit sheet)
    expect_rejoined(sheet)

    extent = sheet.extent
    if extent.area().is_empty() { continue }
    areas = (before.fragments("a") + sheet.fragments("a")).flat_map(fragment => fragment.areas)
    for _ in 0..20 {
      cell = Cell {
        row: line_near(edit rng, areas.map(one => one.rows), extent.rows),
        column: line_near(edit rng, areas.map(one => one.columns), extent.columns),
      }

      expected = change.expected(before, cell)
      expect conditions_at(sheet, cell) == expected
      expect_resolved(sheet, cell, expected else [])
    }
  }
}
