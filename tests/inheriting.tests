// The references that new lines get, when their neighbor's have been stretched or lost.
import ./builders { area, cell_at, columns_away, fixed_row, fragment, rows_away, sheet_testing }
import ./helpers { matching_rows }

test "rows that are appended after a lost reference, or a copy of one, look at the row below" {
  var sheet = sheet_testing(5, 1, rows_away(1))
  sheet.remove(:rows, at: 4, count: 1)
  sheet.insert(:rows, at: 4, count: 2)
  expect matching_rows(sheet, [6, 5, 4, 3, 2, 1]) == [0, 1, 2, 4]
  expect sheet.fragments("a")
    == [fragment([area(0, 3), area(4, 6)], rows_away(1)), fragment([area(3, 4)], :lost)]

  sheet.copy_lines(:rows, from: 3, count: 1, to: 5)
  sheet.insert(:rows, at: 6, count: 1)
  expect sheet.fragments("a") == [
    fragment([area(0, 3), area(4, 5), area(6, 7)], rows_away(1)),
    fragment([area(3, 4), area(5, 6)], :lost),
  ]
}

test "rows that are appended after a stretched reference look one row up" {
  var sheet = sheet_testing(5, 1, rows_away(-1))
  sheet.insert(:rows, at: 4, count: 1)
  sheet.insert(:rows, at: 6, count: 2)
  expect matching_rows(sheet, [1, 2, 3, 4, 5, 9, 7, 8]) == [1, 2, 3, 4, 5, 7]
  expect sheet.fragments("a")
    == [fragment([area(0, 5), area(6, 8)], rows_away(-1)), fragment([area(5, 6)], rows_away(-2))]

  sheet.remove(:rows, at: 4, count: 1)
  expect sheet.fragments("a") == [fragment([area(0, 7)], rows_away(-1))]
}

test "a new column gets the written offset, though the next one's is lost" {
  left = columns_away(-1)
  var sheet = sheet_testing(1, 4, left)
  sheet.remove(:columns, at: 1, count: 1)
  sheet.insert(:columns, at: 1, count: 1, inherit: :next)
  expect sheet.fragments("a")
    == [fragment([area(0, 1, 0, 2), area(0, 1, 3, 4)], left), fragment([area(0, 1, 2, 3)], :lost)]
}

test "a new row gets its neighbor's column, stretched or lost" {
  var sheet = sheet_testing(3, 2, columns_away(-1), area(0, 3, 1, 2))
  sheet.insert(:columns, at: 1, count: 1, inherit: :nothing)
  sheet.insert(:rows, at: 3, count: 1)
  expect sheet.fragments("a") == [fragment([area(0, 4, 2, 3)], columns_away(-2))]

  sheet.remove(:columns, at: 0, count: 1)
  sheet.insert(:rows, at: 4, count: 1)
  expect sheet.fragments("a") == [fragment([area(0, 5, 1, 2)], :lost)]
}

test "a fixed column is still followed, or lost, after its reference has lost its row" {
  var pushed = sheet_testing(3, 2, cell_at(:relative(-1), :fixed(0)), area(0, 3, 1, 2))
  pushed.remove(:rows, at: 1, count: 1)
  var removed = copy pushed

  pushed.insert(:columns, at: 0, count: 1, inherit: :nothing)
  pushed.insert(:rows, at: 2, count: 1)
  expect pushed.fragments("a") == [
    fragment([area(0, 1, 2, 3), area(2, 3, 2, 3)], cell_at(:relative(-1), :fixed(1))),
    fragment([area(1, 2, 2, 3)], :lost),
  ]

  removed.remove(:columns, at: 0, count: 1)
  removed.insert(:rows, at: 2, count: 1)
  expect removed.fragments("a") == [fragment([area(0, 3)], :lost)]
}

test "a new row follows a fixed row, and has lost it once it's removed" {
  var sheet = sheet_testing(4, 1, fixed_row(1), area(2, 4, 0, 1))
  sheet.insert(:rows, at: 0, count: 1)
  sheet.insert(:rows, at: 5, count: 1)
  expect sheet.fragments("a") == [fragment([area(3, 6)], fixed_row(2))]

  sheet.remove(:rows, at: 2, count: 1)
  sheet.insert(:rows, at: 5, count: 1)
  expect sheet.fragments("a") == [fragment([area(2, 6)], :lost)]
}

test "lost references are one rectangle, though they hand on different columns" {
  near = cell_at(:relative(-1), :relative(-1))
  far = cell_at(:relative(-1), :relative(-2))
  lost = fragment([area(1, 2, 1, 4)], :lost)
  var sheet = sheet_testing(3, 3, near, area(0, 3, 1, 3))
  sheet.insert(:columns, at: 2, count: 1)
  sheet.remove(:rows, at: 1, count: 1)
  expect sheet.fragments("a")
    == [fragment([area(0, 1, 1, 3)], near), lost, fragment([area(0, 1, 3, 4)], far)]

  sheet.insert(:rows, at: 2, count: 1)
  expect sheet.fragments("a") == [
    fragment([area(0, 1, 1, 3), area(2, 3, 1, 3)], near),
    lost,
    fragment([area(0, 1, 3, 4), area(2, 3, 3, 4)], far),
  ]
}
