import cellrules { Cell, Condition, Fragment, Outcome, Reference, Rule, Setting }
import ./builders { area, setter, sheet_of }
import ./helpers { picture }

const from_row_2 = Condition { comparison: :at_least, operand: :constant(:number(2.0)) }

test "a rule covers several rectangles, which may overlap" {
  rule = setter("a", ["fill"], [area(0, 2, 0, 2), area(1, 3, 1, 3), area(0, 0, 0, 3)])
  expect picture(sheet_of(3, 3, [rule])) == "aa. aaa .aa"
}

test "each property comes from the highest matching rule that sets it" {
  low = setter("a", ["fill", "lock"], [area(0, 4, 0, 1)])
  high = Rule { ..setter("b", ["fill"], [area(0, 3, 0, 1)]), priority: 1, conditions: [from_row_2] }
  sheet = sheet_of(4, 1, each([low, high], [high, low]))
  expect picture(sheet, "fill") == "a a b a"
  expect picture(sheet, "lock") == "a a a a"
}

test "a rule stops later ones only where it matches, and never earlier ones" {
  all = [area(0, 4, 0, 1)]
  sheet = sheet_of(4, 1, [
    setter("a", ["fill"], all),
    Rule { ..setter("b", ["bold"], all), conditions: [from_row_2], stops: true },
    Rule { ..setter("c", ["lock"], all), stops: true },
  ])

  expect picture(sheet, "lock") == "c c . ."
  cell = Cell { row: 3, column: 0 }
  expect sheet.resolve(area(3, 4, 0, 1), _ => :number(3.0)) == Map.of_pairs([
    (
      cell,
      Outcome {
        properties: Map.of_pairs([
          ("fill", Setting { value: :text("a"), rule: "a" }),
          ("bold", Setting { value: :text("b"), rule: "b" }),
        ]),
        stopped_by: "b",
      },
    ),
  ])
}

test "a tie goes to the rule that had the priority first" {
  all = [area(0, 1, 0, 1)]
  var sheet = sheet_of(1, 1, ["a", "b", "c"].map(name => setter(name, ["fill"], all)))
  expect picture(sheet) == "a"
  sheet.set_priority("a", 0)
  expect sheet.rule_names() == ["b", "c", "a"]
  sheet.set_priority("c", Int.max_value())
  sheet.set_priority("b", Int.min_value())
  expect sheet.rule_names() == ["c", "a", "b"]
  sheet.remove_rule("c")
  expect picture(sheet) == "a"
}

test "a grid keeps its size when its last rule is removed" {
  var sheet = sheet_of(2, 3, [setter("a", ["fill"], [area(0, 1, 0, 1)])])
  sheet.remove_rule("a")
  expect picture(sheet) == "... ..."
  sheet.add_rule(setter("a", ["fill"], [area(1, 2, 2, 3)]))
  expect picture(sheet) == "... ..a"
}

test "only the window is resolved, but its tests look outside it" {
  size = cellrules.max_lines
  like_first = Condition { comparison: :equal, operand: :cell(Reference { row: :fixed(0) }) }
  rule = Rule { name: "a", areas: [area(0, size, 0, 1)], conditions: [like_first] }
  found = sheet_of(size, 1, [rule])
    .resolve(area(size - 4, size, 0, 9), cell => { :boolean(cell.row % 2 == 0) })

  expect found.keys() == [Cell { row: size - 4, column: 0 }, Cell { row: size - 2, column: 0 }]
}

test "a refused change to the rules changes nothing" {
  var sheet = sheet_of(2, 2, [setter("a", ["fill"], [area(0, 1, 0, 1)])])
  expect sheet.add_rule(setter("a", ["fill"], [area(0, 2, 0, 2)])) fails :name_in_use("a")
  expect sheet.add_rule(
    setter("b", ["fill"], [area(0, 2, 0, 2), area(0, 1, 1, 3)])
  ) fails :outside_grid

  expect sheet.remove_rule("b") fails :no_such_rule("b")
  expect sheet.set_priority("b", 1) fails :no_such_rule("b")
  expect sheet.rule_names() == ["a"] and picture(sheet) == "a. .."
}

test "a rule's rectangles are joined as it's added" {
  halves = [area(0, 2, 1, 3), area(0, 2, 0, 2), area(1, 1, 0, 3)]
  sheet = sheet_of(3, 3, [Rule { name: "a", areas: halves, conditions: [from_row_2] }])
  expect sheet.fragments("a") == [Fragment { areas: [area(0, 2, 0, 3)], conditions: [from_row_2] }]
  expect sheet.fragments("b") fails :no_such_rule("b")
}
