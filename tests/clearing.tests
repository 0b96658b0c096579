import cellrules { Rule, Sheet }
import ./builders { area, setter, sheet_of }

fn middle_over_all() -> Sheet {
  sheet_of(3, 3, [
    setter("a", [], [area(0, 3, 0, 3)]),
    Rule { ..setter("b", [], [area(1, 2, 1, 2)]), priority: 1 },
  ])
}

test "cells are cleared from one rule or from all, and an emptied rule stays" {
  var sheet = middle_over_all()
  expect sheet.rule_names_in(area(1, 10, 1, 10)) == ["b", "a"]

  sheet.clear_rule("a", area(1, 2, 1, 2))
  expect sheet.rule_names_in(area(1, 2, 1, 2)) == ["b"]
  expect sheet.rule("a").areas
    == [area(1, 2, 0, 1), area(0, 1, 0, 3), area(2, 3, 0, 3), area(1, 2, 2, 3)]

  sheet.clear(area(1, 3, 0, 3))
  expect sheet.rule_names_in(area(1, 10, 1, 10)) == []
  expect sheet.rule("a").areas == [area(0, 1, 0, 3)]
  expect sheet.rule_names() == ["b", "a"] and sheet.fragments("b") == []

  twice_wrong = Rule { ..sheet.rule("a"), name: "b", areas: [area(0, 4, 0, 3)] }
  expect sheet.change_rule("a", twice_wrong) fails :name_in_use("b")
  expect sheet.clear(area(0, 4, 0, 3)) fails :outside_grid
  expect sheet.rule("a").areas == [area(0, 1, 0, 3)]
}

test "clearing is refused for the name before the rectangle, and then changes nothing" {
  var sheet = middle_over_all()
  beyond = each(area(0, 4, 0, 3), area(0, 3, 0, 4), area(4, 4, 0, 3))
  expect sheet.clear_rule("c", beyond) fails :no_such_rule("c")
  expect sheet.clear_rule("a", beyond) fails :outside_grid
  expect sheet.clear(beyond) fails :outside_grid
  expect sheet == middle_over_all()
}
