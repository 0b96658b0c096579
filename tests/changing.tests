import cellrules { Cell, Condition, Fragment, Problem, Rule, Value, max_lines }
import ./builders {
  area, columns_away, fragment, greater_than, rows_away, setter, sheet_of, sheet_testing,
}

const left = columns_away(-1)

fn filling(color: Str) -> Map<Text, Value> { Map.of_pairs([("fill", Value.text(color))]) }

test "a rule that's renamed and recolored keeps its place, and the cells that it looks at" {
  areas = [area(0, 4, 0, 1)]
  var sheet = sheet_of(4, 1, [
    Rule { name: "a", areas, conditions: greater_than([rows_away(-1)]), sets: filling("green") },
    Rule { name: "b", areas, sets: filling("grey") },
  ])

  sheet.insert(:rows, at: 2, count: 1)
  read = sheet.rule("a")
  conditions = [Condition { ..read.conditions[0], comparison: :at_least }]
  sheet.change_rule("a", Rule { ..read, name: "c", sets: filling("red"), conditions })
  expect sheet.rule_names() == ["c", "b"]
  expect sheet.fragments("c")[1] == Fragment {
    areas: [area(3, 4, 0, 1)],
    conditions: [Condition { comparison: :at_least, operand: rows_away(-2) }],
  }

  values = [1.0, 5.0, 9.0, 5.0, 4.0]
  found = sheet.resolve(sheet.extent.area(), cell => :number(values[cell.row]))
  fills = sheet.extent.area().cells().map(cell => copy found[cell].properties["fill"])
  expect fills.map(fill => copy fill.rule) == ["b", "c", "c", "c", "b"]
  expect fills.all(fill => fill.value == :text(if fill.rule == "c" { "red" } else { "grey" }))

  sheet.change_rule("c", Rule { ..sheet.rule("c"), priority: 1 })
  expect sheet.rule_names() == ["c", "b"]
  sheet.change_rule("c", Rule { ..sheet.rule("c"), priority: 0 })
  expect sheet.rule_names() == ["b", "c"]
}

test "a kept reference stays stretched or lost in another condition, and a new one is as given" {
  var sheet = sheet_testing(5, 2, rows_away(-1), area(0, 5, 1, 2))
  sheet.insert(:rows, at: 2, count: 1)
  sheet.remove(:rows, at: 4, count: 1)
  sheet.change_rule("a", Rule {
    ..sheet.rule("a"),
    conditions: greater_than([left, rows_away(-1)]),
  })

  expect sheet.fragments("a") == [
    Fragment { areas: [area(0, 3, 1, 2)], conditions: greater_than([left, rows_away(-1)]) },
    Fragment { areas: [area(3, 4, 1, 2)], conditions: greater_than([left, rows_away(-2)]) },
    Fragment { areas: [area(4, 5, 1, 2)], conditions: greater_than([left, :lost]) },
  ]

  conditions = greater_than([left, rows_away(-2)])
  sheet.change_rule("a", Rule { ..sheet.rule("a"), conditions })
  sheet.insert(:rows, at: 5, count: 1)
  expect sheet.fragments("a") == [Fragment { areas: [area(0, 6, 1, 2)], conditions }]
}

test "a gained cell gets the references as given, or those of the cell that's named" {
  var sheet = sheet_testing(6, 2, left, area(0, 3, 1, 2))
  sheet.insert(:columns, at: 1, count: 1, inherit: :nothing)
  var named = copy sheet
  moved = Rule { ..sheet.rule("a"), areas: [area(1, 5, 2, 3)] }
  far_left = columns_away(-2)

  sheet.change_rule("a", moved)
  expect sheet.fragments("a")
    == [fragment([area(1, 3, 2, 3)], far_left), fragment([area(3, 5, 2, 3)], left)]

  expect named.change_rule("a", moved, like: Cell { row: 3, column: 2 }) fails :not_in_rule(Cell {
    row: 3,
    column: 2,
  })

  named.change_rule("a", moved, like: Cell { row: 0, column: 2 })
  expect named.fragments("a") == [fragment([area(1, 5, 2, 3)], far_left)]
  expect named.rule("a") == moved and moved.conditions == greater_than([left])
}

test "a change is refused for the first thing that's wrong, and then changes nothing" {
  before = sheet_of(2, 2, [setter("a", [], [area(0, 1, 0, 1)]), setter("b", [], [])])
  var sheet = copy before
  wrong = Rule { name: "b", priority: 1, areas: [area(0, 2, 0, 2), area(0, 3, 0, 1)] }
  like = each(Cell { row: 1, column: 1 }, Cell { row: max_lines, column: 0 })
  expect sheet.change_rule("c", wrong, like) fails :no_such_rule("c")
  expect sheet.change_rule("a", wrong, like) fails :name_in_use("b")
  expect sheet.change_rule("b", wrong, like) fails :outside_grid
  expect sheet.change_rule("a", sheet.rule("a"), like) fails :not_in_rule(_)
  expect sheet == before
}

expect "{Problem.not_in_rule(Cell { row: 3, column: 2 })}"
  == "the cell at row 3, column 2 isn't in the rule"

test "a rule on the largest grid is changed, repaired and cleared" {
  var sheet = sheet_testing(max_lines, max_lines, rows_away(-1))
  sheet.remove(:rows, at: 5, count: 1)
  fragments = [
    fragment([area(0, 5, 0, max_lines), area(6, max_lines - 1, 0, max_lines)], rows_away(-1)),
    fragment([area(5, 6, 0, max_lines)], :lost),
  ]

  expect sheet.fragments("a") == fragments
  sheet.change_rule("a", Rule { ..sheet.rule("a"), sets: filling("red") })
  expect sheet.fragments("a") == fragments and sheet.rule("a").sets == filling("red")

  sheet.repair_rule("a", sheet.extent.area(), :rows)
  sheet.clear(area(0, max_lines - 1, 0, 1))
  expect sheet.fragments("a") == [fragment([area(0, max_lines - 1, 1, max_lines)], rows_away(-1))]
}
