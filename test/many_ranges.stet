// Removes 10,000 scattered lines in the built package, as when a user deletes a filter's results.
import cellrules { Area, Axis, Fragment, Rule, Sheet, Span }
import tasks
import ../tests/builders { area, columns_away, greater_than, rows_away }

const lines = 100_000
const limits = tasks.Limits { cpu: :total(5s), memory: 256 << 20 }

// Every third line from line 1.
const results = List.filled_by(10_000, n => Span(3 * n + 1, 3 * n + 2))

fn filtered(sheet: Sheet, axis: Axis) -> Sheet {
  tasks.isolated(limits: limits, () => {
    var after = copy sheet
    after.remove_ranges(axis, results)
    after
  })
}

fn in_column(column: Int, top: Int, bottom: Int) -> Area { area(top, bottom, column, column + 1) }

fn filter_rising_columns() {
  rises = greater_than([rows_away(-1)])
  var sheet = Sheet(rows: lines, columns: 10)
  for n in 0..10 {
    sheet.add_rule(Rule { name: "{n}", areas: [in_column(n, 0, lines)], conditions: copy rises })
  }

  after = filtered(sheet, :rows)
  if after.extent.rows != 90_000 { panic("the wrong number of rows is left") }
  for n in 0..10 {
    kept = List.filled_by(10_000, i => in_column(n, 2 * i, 2 * i + 1))
    lost = List.filled_by(10_000, i => in_column(n, 2 * i + 1, 2 * i + 2))
    expected = [
      Fragment { areas: kept + [in_column(n, 20_000, 90_000)], conditions: copy rises },
      Fragment { areas: lost, conditions: greater_than([:lost]) },
    ]

    if after.fragments("{n}") != expected { panic("the wrong rows are lost in column {n}") }
  }
}

// The lines from `start` up to `end` along `axis`, on one line across it.
fn bar(axis: Axis, start: Int, end: Int, across: Int) -> Area {
  area(across, across + 1, across, across + 1).with_span(axis, Span(start, end))
}

// Filters a sheet that has a rule for each of `regions`, which looks `offset` lines along `axis`.
fn expect_quick(title: Str, axis: Axis, regions: [List<Area>], offset: Int) {
  operand = if axis is :rows { rows_away(offset) } else { columns_away(offset) }
  var sheet = Sheet(rows: lines, columns: lines)
  for n, areas in regions {
    sheet.add_rule(Rule { name: "{n}", areas, conditions: greater_than([operand]) })
  }

  after = filtered(sheet, axis)
  left = after.rule_names().sum(
    name => after.rule(name).areas.sum(one => one.span(axis).size() * one.span(axis.other()).size())
  )
  if left != regions.sum(areas => areas.sum(one => lines_left(one.span(axis)))) {
    panic("the wrong number of cells is left of {title}")
  }
}

fn lines_left(span: Span) -> Int {
  span.size() - (min((span.end + 1) / 3, results.size) - min((span.start + 1) / 3, results.size))
}

// Each of these would take minutes, or gigabytes, if every rectangle paid for every range.
fn filter_other_shapes(axis: Axis) {
  expect_quick(
    "many rules",
    axis,
    List.filled_by(5_000, n => [bar(axis, 6 * n, 6 * n + 20, 0)]),
    -1,
  )
  cells = List.filled_by(50_000, n => bar(axis, n, n + 1, 7_919 * n % lines))
  expect_quick("scattered cells", axis, [cells], 1_000)

  // These stay whole, since each of their cells comes to look as far as the next.
  bars = List.filled_by(50_000, n => bar(axis, 0, lines, 2 * n))
  expect_quick("bars that test their own lines", axis, [bars], 0)
  expect_quick("bars that look from one range to the next", axis, [bars[..50]], -3)
}

fn main() {
  filter_rising_columns()
  for axis in Axis.all { filter_other_shapes(axis) }
}
