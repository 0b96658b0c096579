import cellrules { Condition, Fragment, Inherit, Reference, Rule, Sheet, max_lines }
import ./builders { area, fixed_row, fragment, rows_away, setter, sheet_of, sheet_testing }
import ./helpers { picture }

test "only the cells that look across the new rows get new offsets" {
  var sheet = sheet_testing(10, 1, rows_away(-2))
  sheet.insert(:rows, at: 5, count: 3)
  expect sheet.extent.rows == 13
  expect sheet.fragments("a")
    == [fragment([area(0, 8), area(10, 13)], rows_away(-2)), fragment([area(8, 10)], rows_away(-5))]
}

test "a fixed reference follows its cell, in new rows too" {
  var sheet = sheet_testing(10, 1, fixed_row(5))
  sheet.insert(:rows, at: 6, count: 1)
  sheet.insert(:rows, at: 5, count: 2)
  expect sheet.fragments("a") == [fragment([area(0, 13)], fixed_row(7))]
}

test "a column between a rule and the cells it tests changes only the column's offset" {
  beside = Condition {
    comparison: :equal,
    operand: :cell(Reference { row: :fixed(1), column: :relative(2) }),
  }

  var sheet = sheet_of(3, 3, [Rule { name: "a", areas: [area(0, 3, 0, 1)], conditions: [beside] }])
  sheet.insert(:columns, at: 2, count: 4)
  further = Condition {
    ..beside,
    operand: :cell(Reference { row: :fixed(1), column: :relative(6) }),
  }

  expect sheet.fragments("a") == [Fragment { areas: [area(0, 3, 0, 1)], conditions: [further] }]
}

fn a_above_b() -> Sheet {
  sheet_of(2, 1, [
    setter("a", ["fill"], [area(0, 1, 0, 1)]),
    setter("b", ["fill"], [area(1, 2, 0, 1)]),
  ])
}

fn after_inserting(at: Int, inherit: Inherit) -> Text {
  var sheet = a_above_b()
  sheet.insert(:rows, at, 2, inherit)
  picture(sheet)
}

test "new rows get the rules of the chosen neighbor, or of the only one" {
  expect after_inserting(1, :previous) == "a a a b"
  expect after_inserting(1, :next) == "a b b b"
  expect after_inserting(1, :nothing) == "a . . b"
  expect after_inserting(0, each(:previous, :next)) == "a a a b"
  expect after_inserting(2, each(:previous, :next)) == "a b b b"
}

test "a new row gets the previous one's rules by default" {
  var sheet = a_above_b()
  sheet.insert(:rows, at: 1, count: 1)
  expect picture(sheet) == "a a b"
}

test "a list that grows at either end stays one fragment" {
  operand = rows_away(each(-1, 1))
  var sheet = sheet_testing(1, 1, operand)
  for _ in 0..5 {
    sheet.insert(:rows, at: sheet.extent.rows, count: 1)
    sheet.insert(:rows, at: 0, count: 1)
  }

  expect sheet.fragments("a") == [fragment([area(0, 11)], operand)]
}

test "a reference that's pushed beyond every grid is lost, and doesn't overflow" {
  var fixed = sheet_testing(2, 1, fixed_row(max_lines))
  var relative = sheet_testing(2, 1, rows_away(max_lines))
  fixed.insert(:rows, at: 1, count: max_lines - 2)
  relative.insert(:rows, at: 1, count: max_lines - 2)
  expect fixed.fragments("a") == [fragment([area(0, max_lines)], :lost)]
  expect relative.fragments("a")
    == [fragment([area(0, 1)], :lost), fragment([area(1, max_lines)], rows_away(max_lines))]
}

test "an empty grid can grow" {
  var sheet = Sheet(0, 0)
  sheet.insert(:rows, at: 0, count: 2)
  expect sheet.extent.rows == 2 and sheet.extent.columns == 0
}

test "a refused insertion, or one of no rows, changes nothing" {
  var sheet = sheet_testing(3, 1, rows_away(-1))
  expect sheet.insert(:rows, at: 4, count: 1) fails :outside_grid
  expect sheet.insert(:rows, at: 1, count: max_lines - 2) fails :too_many_lines
  sheet.insert(:rows, at: 1, count: 0)
  expect sheet.extent.rows == 3 and sheet.fragments("a") == [fragment([area(0, 3)], rows_away(-1))]
}
