import cellrules { max_lines }
import ./helpers {
  area, cell_at, column_testing, fragment, greater, grid_testing, matching_rows, rows_away,
}

test "a duplicated row is compared with its own neighbor" {
  var sheet = column_testing(3, rows_away(1))
  sheet.duplicate(:rows, from: 0, at: 1)
  expect matching_rows(sheet, [5, 5, 1, 9]) == [0, 1]
  expect sheet.fragments("a")
    == [fragment([(0, 1)], rows_away(2)), fragment([(1, 4)], rows_away(1))]
}

test "it has its original's rules, and not those of the rows around it" {
  var sheet = grid_testing(3, 1, area(0, 1, 0, 1), rows_away(1))
  sheet.duplicate(:rows, from: 0, at: 2)
  expect sheet.fragments("a") == [fragment([(0, 1), (2, 3)], rows_away(1))]
}

test "a column that's duplicated before its original looks as far as was written" {
  left = cell_at(:fixed(0), :relative(-1))
  var sheet = grid_testing(1, 3, area(0, 1, 2, 3), left)
  sheet.duplicate(:columns, from: 2, at: 2)
  expect sheet.fragments("a") == [
    greater([area(0, 1, 2, 3)], left),
    greater([area(0, 1, 3, 4)], cell_at(:fixed(0), :relative(-2))),
  ]
}

test "both lines have to be in the grid, and there has to be room for one more" {
  var sheet = column_testing(max_lines, rows_away(1))
  expect sheet.duplicate(:columns, from: 1, at: 0) fails :outside_grid
  expect sheet.duplicate(:columns, from: 0, at: 2) fails :outside_grid
  expect sheet.duplicate(:rows, from: 0, at: 1) fails :too_many_lines
  expect sheet == column_testing(max_lines, rows_away(1))
}
