import cellrules { max_lines }
import ./builders { area, cell_at, fragment, rows_away, sheet_testing }
import ./helpers { matching_rows }

test "a duplicated row is compared with its own neighbor" {
  var sheet = sheet_testing(3, 1, rows_away(1))
  sheet.duplicate(:rows, from: 0, at: 1)
  expect matching_rows(sheet, [5, 5, 1, 9]) == [0, 1]
  expect sheet.fragments("a")
    == [fragment([area(0, 1)], rows_away(2)), fragment([area(1, 4)], rows_away(1))]
}

test "it has its original's rules, and not those of the rows around it" {
  var sheet = sheet_testing(3, 1, rows_away(1), area(0, 1, 0, 1))
  sheet.duplicate(:rows, from: 0, at: 2)
  expect sheet.fragments("a") == [fragment([area(0, 1), area(2, 3)], rows_away(1))]
}

test "a column that's duplicated before its original looks as far as was written" {
  left = cell_at(:fixed(0), :relative(-1))
  var sheet = sheet_testing(1, 3, left, area(0, 1, 2, 3))
  sheet.duplicate(:columns, from: 2, at: 2)
  expect sheet.fragments("a") == [
    fragment([area(0, 1, 2, 3)], left),
    fragment([area(0, 1, 3, 4)], cell_at(:fixed(0), :relative(-2))),
  ]
}

test "both lines have to be in the grid, and there has to be room for one more" {
  var sheet = sheet_testing(max_lines, 1, rows_away(1))
  expect sheet.duplicate(:columns, from: 1, at: 0) fails :outside_grid
  expect sheet.duplicate(:columns, from: 0, at: 2) fails :outside_grid
  expect sheet.duplicate(:rows, from: 0, at: 1) fails :too_many_lines
  expect sheet == sheet_testing(max_lines, 1, rows_away(1))
}
