import cellrules { Cell, Sheet }
import ./builders { area, fixed_row, fragment, rows_away, setter, sheet_of, sheet_testing }
import ./helpers { picture }

// It's drawn as "aab. aab. ..b.".
fn two_rules() -> Sheet {
  sheet_of(3, 4, [
    setter("a", ["fill"], [area(0, 2, 0, 2)]),
    setter("b", ["fill"], [area(0, 3, 2, 3)]),
  ])
}

test "copied rows or columns replace the rules that were there" {
  var sheet = two_rules()
  sheet.copy_lines(:rows, from: 2, count: 1, to: 0)
  expect picture(sheet) == "..b. aab. ..b."
  sheet.copy_lines(:columns, from: 2, count: 2, to: 0)
  expect picture(sheet) == "b.b. b.b. b.b."
}

test "a copy onto its own source reads the rules from before the copy" {
  var sheet = two_rules()
  sheet.copy_cells(area(1, 3, 0, 3), to: Cell { row: 0, column: 1 })
  expect picture(sheet) == "aaab a..b ..b."
}

test "a copy inside a rule leaves it whole" {
  operand = each(rows_away(-1), fixed_row(2))
  var sheet = sheet_testing(9, 1, operand)
  sheet.copy_lines(:rows, from: 1, count: 2, to: 5)
  expect sheet.fragments("a") == [fragment([area(0, 9)], operand)]
}

test "a copy carries its cell's own offset, and can mend what an insertion split" {
  var sheet = sheet_testing(5, 1, rows_away(-1))
  sheet.insert(:rows, at: 2, count: 1)
  sheet.copy_lines(:rows, from: 3, count: 1, to: 5)
  expect sheet.fragments("a") == [
    fragment([area(0, 3), area(4, 5)], rows_away(-1)),
    fragment([area(3, 4), area(5, 6)], rows_away(-2)),
  ]

  sheet.copy_lines(:rows, from: 0, count: 3, to: 3)
  expect sheet.fragments("a") == [fragment([area(0, 6)], rows_away(-1))]
}

test "a refused copy, or one of nothing, changes nothing" {
  var sheet = two_rules()
  expect sheet.copy_lines(:rows, from: 2, count: 2, to: 0) fails :outside_grid
  expect sheet.copy_lines(:columns, from: 0, count: 2, to: 3) fails :outside_grid
  expect sheet.copy_cells(area(0, 1, 3, 5), Cell { row: 0, column: 0 }) fails :outside_grid
  expect sheet.copy_cells(area(0, 2, 0, 1), Cell {
    row: cellrules.max_lines,
    column: 0,
  }) fails :outside_grid

  sheet.copy_lines(:rows, from: 2, count: 0, to: 1)
  expect picture(sheet) == "aab. aab. ..b."
}
