import cellrules { Condition, Fragment, Reference, Rule, Span }
import ./builders { area, cell_at, fixed_row, fragment, rows_away, setter, sheet_of, sheet_testing }
import ./helpers { picture }

test "a reference to a removed row is lost, and one across it is shortened" {
  var sheet = sheet_testing(10, 1, rows_away(-3))
  sheet.remove(:rows, at: 4, count: 1)
  expect sheet.extent.rows == 9
  expect sheet.fragments("a") == [
    fragment([area(0, 4), area(7, 9)], rows_away(-3)),
    fragment([area(4, 6)], rows_away(-2)),
    fragment([area(6, 7)], :lost),
  ]

  expect picture(sheet) == ". . . a a a . a a"
}

test "a fixed reference follows its cell until that's removed, and a new row doesn't revive it" {
  var sheet = sheet_testing(10, 1, fixed_row(5))
  sheet.remove(:rows, at: 6, count: 1)
  sheet.remove(:rows, at: 3, count: 2)
  expect sheet.fragments("a") == [fragment([area(0, 7)], fixed_row(3))]
  sheet.remove(:rows, at: 3, count: 1)
  sheet.insert(:rows, at: 3, count: 1)
  expect sheet.fragments("a") == [fragment([area(0, 7)], :lost)]
}

test "removing inserted rows rejoins what they split" {
  operand = rows_away(each(-3, -1, 1, 3))
  at = each(1..10)
  var sheet = sheet_testing(10, 1, operand)
  sheet.insert(:rows, at, 2, each(:previous, :next, :nothing))
  expect sheet.fragments("a").size > 1
  sheet.remove(:rows, at, 2)
  expect sheet.fragments("a") == [fragment([area(0, 10)], operand)]
}

test "five hundred insertions, undone in another order, leave one rectangle" {
  var sheet = sheet_testing(501, 1, fixed_row(250))
  for n in 0..500 {
    sheet.insert(:rows, at: 2 * n + 1, count: 1, inherit: :nothing)
  }

  expect sheet.fragments("a")[0].areas.size == 501
  for n in 0..500 { sheet.remove(:rows, at: n + 1, count: 1) }
  expect sheet.fragments("a") == [fragment([area(0, 501)], fixed_row(250))]
}

test "removing the columns between two rectangles joins them" {
  var sheet = sheet_of(2, 6, [setter("a", ["fill"], [area(0, 2, 0, 2), area(0, 2, 4, 6)])])
  sheet.remove(:columns, at: 1, count: 3)
  expect sheet.fragments("a") == [Fragment { areas: [area(0, 2, 0, 3)], conditions: [] }]
}

test "fragments that differed are one when both references are lost" {
  beside = Condition {
    comparison: :equal,
    operand: :cell(Reference { row: :relative(-1), column: :fixed(1) }),
  }

  var sheet = sheet_of(4, 2, [Rule { name: "a", areas: [area(0, 4, 0, 1)], conditions: [beside] }])
  sheet.insert(:rows, at: 2, count: 1)
  expect sheet.fragments("a").size == 2
  sheet.remove(:columns, at: 1, count: 1)
  lost = Condition { ..beside, operand: :lost }
  expect sheet.fragments("a") == [Fragment { areas: [area(0, 5, 0, 1)], conditions: [lost] }]
}

test "a rule outlives its last cell" {
  var sheet = sheet_testing(3, 1, rows_away(1))
  sheet.remove(:rows, at: 0, count: 3)
  expect sheet.rule_names() == ["a"] and sheet.fragments("a") == []
}

test "a refused removal, or one of no rows, changes nothing" {
  var sheet = sheet_testing(3, 1, rows_away(-1))
  expect sheet.remove(:rows, at: 2, count: 2) fails :outside_grid
  expect sheet.remove(
    :columns,
    at: cellrules.max_lines,
    count: cellrules.max_lines,
  ) fails :outside_grid
  sheet.remove(:rows, at: 1, count: 0)
  expect sheet.extent.rows == 3 and sheet.fragments("a") == [fragment([area(0, 3)], rows_away(-1))]
}

test "several ranges are positions from before the call, in any order, and may overlap" {
  var sheet = sheet_testing(8, 1, rows_away(-1))
  sheet.remove_ranges(:rows, [Span(5, 6), Span(1, 3), Span(2, 3)])
  expect sheet.extent.rows == 5
  expect sheet.fragments("a") == [
    fragment([area(0, 1), area(2, 3), area(4, 5)], rows_away(-1)),
    fragment([area(1, 2), area(3, 4)], :lost),
  ]
}

test "a fixed column moves by just the ranges that are before it" {
  var sheet = sheet_testing(1, 8, cell_at(:relative(0), :fixed(4)), area(0, 1, 6, 8))
  sheet.remove_ranges(:columns, [Span(5, 6), Span(1, 3)])
  expect sheet.fragments("a") == [fragment([area(0, 1, 3, 5)], cell_at(:relative(0), :fixed(2)))]
}

test "nothing is removed if any range is outside the grid, or if none has a line" {
  var sheet = sheet_testing(8, 1, rows_away(-1))
  expect sheet.remove_ranges(:rows, [Span(1, 3), each(Span(7, 9), Span(9, 9))]) fails :outside_grid
  sheet.remove_ranges(:rows, [])
  sheet.remove_ranges(:rows, [Span(3, 3), Span(8, 8)])
  expect sheet == sheet_testing(8, 1, rows_away(-1))
}
