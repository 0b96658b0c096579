// Random edits of grids of up to the largest size. Those are too large for the model, so each edit
// is checked at some cells on either side of the rectangles' edges, before it and after. Each of
// those is traced back through the edits to the rule as it was added.
import cellrules {
  Area, Axis, Cell, Condition, Coordinate, Extent, Inherit, Operand, Reference, Rule, Sheet, Span,
  max_lines,
}
import random { Rng }
import ./builders { area, sheet_of }
import ./helpers { pick, reopened }
import ./model { is_in }

// A number from 0 to `limit`, which is often at or near an end, or the middle.
fn random_line(edit rng: Rng, limit: Int) -> Int {
  near = pick(edit rng, [0, limit / 2, limit, rng.below(limit + 1)])
  (near + rng.below(5) - 2).clamp(0, limit)
}

fn random_span(edit rng: Rng, size: Int) -> Span {
  a = random_line(edit rng, size)
  b = random_line(edit rng, size)
  Span(min(a, b), max(a, b))
}

fn random_area(edit rng: Rng, extent: Extent) -> Area {
  Area { rows: random_span(edit rng, extent.rows), columns: random_span(edit rng, extent.columns) }
}

fn random_coordinate(edit rng: Rng, size: Int) -> Coordinate {
  distance = random_line(edit rng, pick(edit rng, [2, size, max_lines]))
  pick(edit rng, [Coordinate.fixed(distance), :relative(distance), :relative(-distance)])
}

fn random_operand(edit rng: Rng, extent: Extent) -> Operand {
  :cell(Reference {
    row: random_coordinate(edit rng, extent.rows),
    column: random_coordinate(edit rng, extent.columns),
  })
}

fn random_rule(edit rng: Rng, extent: Extent) -> Rule {
  Rule {
    name: "a",
    areas: List.filled_by(3, _ => random_area(edit rng, extent)),
    conditions: List.filled_by(2, _ => Condition {
      subject: random_operand(edit rng, extent),
      comparison: :equal,
      operand: random_operand(edit rng, extent),
    }),
    needs: :any,
  }
}

type Edit =
  | insert(Axis, Span, Inherit)
  | remove(Axis, Span)
  | copy_lines(Axis, Span, Int)
  | copy_cells(Area, Cell)

// Each of these fits the grid, so none may be refused.
fn random_edit(edit rng: Rng, extent: Extent) -> Edit {
  axis = pick(edit rng, Axis.all)
  size = extent.lines(axis)
  lines = random_span(edit rng, size)
  source = random_area(edit rng, extent)
  match rng.below(5) {
    0 | 1 => {
      at = random_line(edit rng, size)
      :insert(
        axis,
        Span(at, at + random_line(edit rng, max_lines - size)),
        pick(edit rng, Inherit.all),
      )
    }
    2 => :remove(axis, lines)
    3 => :copy_lines(axis, lines, random_line(edit rng, size - lines.size()))
    else => :copy_cells(source, Cell {
      row: random_line(edit rng, extent.rows - source.rows.size()),
      column: random_line(edit rng, extent.columns - source.columns.size()),
    })
  }
}

fn Edit.make(self, edit sheet: Sheet) {
  match self {
    :insert(axis, lines, inherit) => sheet.insert(axis, lines.start, lines.size(), inherit)
    :remove(axis, lines) => sheet.remove(axis, lines.start, lines.size())
    :copy_lines(axis, lines, to) => sheet.copy_lines(axis, lines.start, lines.size(), to)
    :copy_cells(source, to) => sheet.copy_cells(source, to)
  }
}

// Each edit comes with the size that the grid had before it.
type History = added(Rule) | edited(History, Extent, Edit)

// One side of a condition. A coordinate is none once its line is removed or out of reach.
type Side { written: Reference, row: Coordinate?, column: Coordinate? }

fn Side.new(operand: Operand) -> Side {
  :cell(written) = operand else panic("only references are drawn")
  Side { written, row: written.row, column: written.column }
}

fn Side.operand(self) -> Operand {
  :cell(Reference { row: @row else return :lost, column: @column else return :lost })
}

// The conditions that `cell` should have, or none if the rule shouldn't cover it.
fn History.conditions(self, cell: Cell) -> List<Condition>? {
  sides = try @sides(cell)
  sides.chunks(2).map(pair => Condition {
    subject: pair[0].operand(),
    comparison: :equal,
    operand: pair[1].operand(),
  })
}

fn History.sides(self, cell: Cell) -> List<Side>? {
  match self {
    :added(rule) => {
      if not rule.areas.any(one => is_in(cell, one)) { return none }
      rule.conditions.flat_map(condition => [Side(condition.subject), Side(condition.operand)])
    }
    :edited(before, extent, change) => change.expected(before, extent, cell)
  }
}

fn Edit.expected(self, before: History, extent: Extent, cell: Cell) -> List<Side>? {
  match self {
    :insert(axis, lines, inherit) =>
      after_insertion(before, extent.lines(axis), axis, lines, inherit, cell)
    :remove(axis, lines) => after_removal(before, axis, lines, cell)
    :copy_lines(axis, lines, to) => {
      line = cell.line(axis)
      is_pasted = to <= line < to + lines.size()
      before.sides(if is_pasted { on_line(cell, axis, line - to + lines.start) } else { cell })
    }
    :copy_cells(source, to) => {
      row = cell.row - to.row + source.rows.start
      column = cell.column - to.column + source.columns.start
      is_pasted = source.rows.has(row) and source.columns.has(column)
      before.sides(if is_pasted { Cell { row, column } } else { cell })
    }
  }
}

fn after_insertion(
  before: History,
  size: Int,
  axis: Axis,
  lines: Span,
  inherit: Inherit,
  cell: Cell,
) -> List<Side>? {
  at = lines.start
  to = cell.line(axis)
  is_new = lines.has(to)
  if is_new and (inherit is :nothing or size == 0) { return none }

  neighbor = if at == size or (inherit is :previous and at > 0) { at - 1 } else { at }
  from = if is_new { neighbor } else if to < at { to } else { to - lines.size() }
  rewritten(try before.sides(on_line(cell, axis, from)), axis, (written, current) => {
    if is_new and written is :relative(_) { return written }
    target = pointed_at(try current, from)
    is_pushed = at < size and (at == 0 or target >= at)
    pointing(written, to, if is_pushed { target + lines.size() } else { target })
  })
}

fn after_removal(before: History, axis: Axis, lines: Span, cell: Cell) -> List<Side>? {
  to = cell.line(axis)
  from = if to < lines.start { to } else { to + lines.size() }
  rewritten(try before.sides(on_line(cell, axis, from)), axis, (written, current) => {
    target = pointed_at(try current, from)
    if lines.has(target) { return none }
    pointing(written, to, if target < lines.start { target } else { target - lines.size() })
  })
}

fn on_line(cell: Cell, axis: Axis, line: Int) -> Cell {
  if axis is :rows { Cell { ..cell, row: line } } else { Cell { ..cell, column: line } }
}

fn pointed_at(coordinate: Coordinate, from: Int) -> Int {
  match coordinate {
    :fixed(line) => line
    :relative(offset) => from + offset
  }
}

// A coordinate of the same kind as `like` that means `target` on line `from`, if that's in reach.
fn pointing(like: Coordinate, from: Int, target: Int) -> Coordinate? {
  if like is :fixed(_) {
    if target <= max_lines { return Coordinate.fixed(target) }
  } else if (target - from).abs() <= max_lines {
    return Coordinate.relative(target - from)
  }

  none
}

// `change` is given each side's coordinate as it was written, and as it is now.
fn rewritten(
  sides: [Side],
  axis: Axis,
  change: fn(Coordinate, Coordinate?) -> Coordinate?,
) -> List<Side> {
  sides.map(side => match axis {
    :rows => Side { ..side, row: change(side.written.row, side.row) }
    :columns => Side { ..side, column: change(side.written.column, side.column) }
  })
}

fn conditions_at(sheet: Sheet, cell: Cell) -> List<Condition>? {
  fragments = sheet.fragments("a") catch _ { panic("the rule is never removed") }
  copy (try fragments.first_where(
    fragment => fragment.areas.any(one => is_in(cell, one))
  )).conditions
}

// A line of the grid, which is often just inside or outside one of `spans`.
fn line_near(edit rng: Rng, spans: [Span], size: Int) -> Int {
  span = rng.choice(spans) else Span(0, size)
  edges = [span.start - 1, span.start, span.end - 1, span.end, random_line(edit rng, size)]
  pick(edit rng, edges).clamp(0, size - 1)
}

fn is_in_grid(operand: Operand, cell: Cell, extent: Extent) -> Bool {
  operand is :cell(reference)
    and 0 <= pointed_at(reference.row, cell.row) < extent.rows
    and 0 <= pointed_at(reference.column, cell.column) < extent.columns
}

// Every cell is blank, so an `:equal` condition holds just when both of its sides are in the grid.
fn expect_resolved(sheet: Sheet, cell: Cell, conditions: [Condition]) {
  extent = sheet.extent
  found = sheet.resolve(area(cell.row, cell.row + 1, cell.column, cell.column + 1), asked => {
    if not extent.has(asked) { panic("asked about a cell outside the grid") }
    :blank
  })

  expect found.has(cell) == conditions.any(
    one => is_in_grid(one.subject, cell, extent) and is_in_grid(one.operand, cell, extent)
  )
}

// Whether two rectangles could be one, or one of them could be wider in some of its rows.
fn could_join(a: Area, b: Area) -> Bool {
  share_a_row = a.rows.start < b.rows.end and b.rows.start < a.rows.end
  (share_a_row and a.columns.end == b.columns.start)
    or (a.columns == b.columns and a.rows.end == b.rows.start)
}

fn expect_rejoined(sheet: Sheet) {
  fragments = sheet.fragments("a")
  for fragment in fragments {
    expect fragments.count(other => other.conditions == fragment.conditions) == 1
    expect not fragment.areas.any(a => a.is_empty() or fragment.areas.any(b => could_join(a, b)))
  }
}

// The lines between two neighboring ends of the ranges are removed together, from the first on.
fn expect_ranges_removed_as_singly(edit rng: Rng, sheet: Sheet) {
  axis = pick(edit rng, Axis.all)
  ends = List.filled_by(8, _ => random_line(edit rng, sheet.extent.lines(axis))).sorted()
  ranges = List.filled_by(4, _ => {
    first = rng.below(7)
    Span(ends[first], ends[min(first + rng.below(3), 7)])
  })

  var singly = copy sheet, together = copy sheet, removed = 0
  for n in 0..7 {
    if ranges.any(range => range.has(ends[n])) {
      singly.remove(axis, ends[n] - removed, ends[n + 1] - ends[n])
      removed += ends[n + 1] - ends[n]
    }
  }

  together.remove_ranges(axis, ranges)
  expect together == singly
}

test "edits of a huge grid give each cell that's looked at the right conditions" (seed: u64) {
  set_time_limit(120s)
  var rng = random.new(seed)
  rows = random_line(edit rng, max_lines)
  columns = random_line(edit rng, max_lines)
  rule = random_rule(edit rng, Extent { rows, columns })
  var sheet = sheet_of(rows, columns, [rule]), history = History.added(rule)
  for _ in 0..10 {
    before = copy sheet
    change = random_edit(edit rng, before.extent)
    change.make(edit sheet)
    history = :edited(history, before.extent, change)
    expect_rejoined(sheet)
    expect reopened(sheet) == sheet
    expect_ranges_removed_as_singly(edit rng, sheet)

    extent = sheet.extent
    if extent.area().is_empty() { continue }
    areas = (before.fragments("a") + sheet.fragments("a")).flat_map(fragment => fragment.areas)
    for _ in 0..20 {
      cell = Cell {
        row: line_near(edit rng, areas.map(one => one.rows), extent.rows),
        column: line_near(edit rng, areas.map(one => one.columns), extent.columns),
      }

      expected = history.conditions(cell)
      expect conditions_at(sheet, cell) == expected
      expect_resolved(sheet, cell, expected else [])
    }
  }
}
