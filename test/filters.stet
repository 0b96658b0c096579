// Removes 10,000 scattered lines in the built package, as when a user deletes a filter's results.
import cellrules { Area, Axis, Condition, Fragment, Operand, Reference, Rule, Sheet, Span }
import tasks

const lines = 100_000
const limits = tasks.Limits { cpu: :total(5s), memory: 256 << 20 }

// Every third line from line 1.
const results = List.filled_by(10_000, n => Span(3 * n + 1, 3 * n + 2))

fn filtered(sheet: Sheet, axis: Axis) -> Sheet {
  tasks.isolated(limits: limits, () => {
    var after = copy sheet
    for range in reverse results { after.remove(axis, range.start, range.size()) }
    after
  })
}

fn in_column(column: Int, top: Int, bottom: Int) -> Area {
  Area { rows: Span(top, bottom), columns: Span(column, column + 1) }
}

fn greater_than(operand: Operand) -> List<Condition> {
  [Condition { comparison: :greater, operand }]
}

fn filter_rising_columns() {
  rises = greater_than(:cell(Reference { row: :relative(-1) }))
  var sheet = Sheet(rows: lines, columns: 10)
  for n in 0..10 {
    sheet.add_rule(Rule { name: "{n}", areas: [in_column(n, 0, lines)], conditions: copy rises })
  }

  after = filtered(sheet, :rows)
  if after.extent.rows != 90_000 { panic("the wrong number of rows is left") }
  for n in 0..10 {
    kept = List.filled_by(10_000, i => in_column(n, 2 * i, 2 * i + 1))
    lost = List.filled_by(10_000, i => in_column(n, 2 * i + 1, 2 * i + 2))
    expected = [
      Fragment { areas: kept + [in_column(n, 20_000, 90_000)], conditions: copy rises },
      Fragment { areas: lost, conditions: greater_than(:lost) },
    ]

    if after.fragments("{n}") != expected { panic("the wrong rows are lost in column {n}") }
  }
}

fn main() { filter_rising_columns() }
