import cellrules { Axis, Fragment, Rule }
import ./builders {
  area, cell_at, columns_away, fragment, greater_than, rows_away, sheet_of, sheet_testing,
}

test "repairing rows leaves the columns as they are, and the reverse" {
  near = cell_at(:relative(-1), :relative(-1))
  far = cell_at(:relative(-1), :relative(-2))
  var sheet = sheet_testing(4, 3, near, area(0, 4, 1, 3))
  sheet.remove(:rows, at: 1, count: 1)
  sheet.insert(:columns, at: 2, count: 1)
  sheet.change_rule("a", sheet.rule("a"))
  expect sheet.fragments("a").has(fragment([area(1, 2, 1, 4)], :lost))

  sheet.repair_rule("a", area(1, 2, 2, 4), :rows)
  expect sheet.fragments("a") == [
    fragment([area(1, 2, 1, 2)], :lost),
    fragment([area(0, 1, 1, 3), area(2, 3, 1, 3), area(1, 2, 2, 3)], near),
    fragment([area(0, 3, 3, 4)], far),
  ]

  sheet.repair_rule("a", sheet.extent.area(), :columns)
  expect sheet.fragments("a") == [
    fragment([area(1, 2, 1, 2)], :lost),
    fragment([area(0, 1, 1, 4), area(2, 3, 1, 4), area(1, 2, 2, 4)], near),
  ]

  sheet.repair_rule("a", sheet.extent.area(), :rows)
  expect sheet.fragments("a") == [fragment([area(0, 3, 1, 4)], near)]
}

test "a lost column is only repaired by columns, and a removed fixed one never is" {
  left = columns_away(-1)
  conditions = greater_than([left, cell_at(:relative(0), :fixed(0))])
  var sheet = sheet_of(3, 3, [Rule { name: "a", areas: [area(0, 3, 2, 3)], conditions }])
  sheet.remove(:columns, at: 0, count: 2)
  areas = [area(0, 3, 0, 1)]

  sheet.repair_rule("a", sheet.extent.area(), :rows)
  expect sheet.fragments("a") == [Fragment { areas, conditions: greater_than([:lost, :lost]) }]
  sheet.repair_rule("a", sheet.extent.area(), :columns)
  expect sheet.fragments("a") == [Fragment { areas, conditions: greater_than([left, :lost]) }]
}

test "repairing is refused for the name before the rectangle, and then changes nothing" {
  var sheet = sheet_testing(3, 1, rows_away(-1))
  sheet.remove(:rows, at: 0, count: 1)
  before = copy sheet
  axis = each(Axis.all)
  beyond = each(area(0, 3, 0, 1), area(0, 2, 0, 2))
  expect sheet.repair_rule("b", beyond, axis) fails :no_such_rule("b")
  expect sheet.repair_rule("a", beyond, axis) fails :outside_grid
  expect sheet == before
}
