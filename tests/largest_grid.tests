// Positions, counts and offsets of up to the largest that a grid allows.
import cellrules { Area, Axis, Cell, Index, Inherit, Offset, Problem, Sheet, max_lines }
import ./builders { area, fragment, rows_away, sheet_testing }

type Step =
  | insert(Axis, Index, Index, Inherit)
  | remove(Axis, Index, Index)
  | copy_rows(Index, Index, Index)
  | copy_cells(Area, Cell)

fn Step.take_on(self, edit sheet: Sheet) {
  match self {
    :insert(axis, at, count, inherit) => sheet.insert(axis, at, count, inherit)
    :remove(axis, at, count) => sheet.remove(axis, at, count)
    :copy_rows(from, count, to) => sheet.copy_lines(:rows, from, count, to)
    :copy_cells(source, to) => sheet.copy_cells(source, to)
  }
}

test "edits of any size keep a rule inside the grid" (
  rows: Index,
  offset: Offset,
  steps: List<Step>,
) {
  var sheet = sheet_testing(rows, 1, rows_away(offset))
  for step in steps {
    // Many are refused, which is proved to be harmless.
    step.take_on(edit sheet) catch _ { continue }
    for part in sheet.fragments("a") { expect part.areas.all(one => sheet.extent.encloses(one)) }
  }
}

test "references keep their cells across the largest grid" {
  last = max_lines - 1
  var sheet = sheet_testing(2, 1, rows_away(-1))
  sheet.insert(:rows, at: 1, count: max_lines - 2)
  expect sheet.fragments("a") == [
    fragment([area(0, last)], rows_away(-1)),
    fragment([area(last, max_lines)], rows_away(-last)),
  ]

  found = sheet.resolve(area(last, max_lines, 0, max_lines), cell => :number(F64(cell.row)))
  expect found.keys() == [Cell { row: last, column: 0 }]
  sheet.remove(:rows, at: 1, count: max_lines - 2)
  expect sheet.fragments("a") == [fragment([area(0, 2)], rows_away(-1))]
}

expect "{Problem.too_many_lines}"
  == "a grid can have at most 1152921504606846976 rows, and as many columns"
