// Finding rules, and reading them back.
import cellrules { Fragment, Rule, Value, max_lines }
import ./builders {
  area, cell_at, fixed_row, greater_than, rows_away, setter, sheet_of, sheet_testing,
}

test "a rectangle lists the rules that cover any of its cells, in the order in which they apply" {
  sheet = sheet_of(3, 3, [
    setter("all", [], [area(0, 3, 0, 3)]),
    setter("corners", [], [area(0, 1, 0, 1), area(2, 3, 2, 3)]),
    Rule { ..setter("middle", [], [area(1, 2, 1, 2)]), priority: 1 },
    setter("empty", [], []),
  ])

  expect sheet.rule_names_in(area(0, max_lines, 0, max_lines)) == ["middle", "all", "corners"]
  expect sheet.rule_names_in(area(1, 2, 0, 3)) == ["middle", "all"]
  expect sheet.rule_names_in(area(0, 1, 1, 3)) == ["all"]
  expect sheet.rule_names_in(each(area(3, 9, 0, 9), area(1, 1, 0, 3))) == []
}

test "a rule reads with its written offsets, and follows its fixed lines even with no cells" {
  given = Rule {
    name: "a",
    priority: 2,
    areas: [area(2, 6, 1, 2)],
    conditions: greater_than([rows_away(-1), cell_at(:fixed(1), :fixed(0))]),
    needs: :any,
    sets: Map.of_pairs([("fill", Value.text("green"))]),
    stops: true,
  }

  var sheet = sheet_of(6, 2, [given])
  expect sheet.rule("a") == given
  expect sheet.rule("b") fails :no_such_rule("b")

  sheet.insert(:rows, at: 0, count: 1)
  sheet.insert(:rows, at: 5, count: 1)
  expect sheet.fragments("a")[1].areas == [area(6, 7, 1, 2)]
  expect sheet.fragments("a")[1].conditions[0].operand == rows_away(-2)
  expect sheet.rule("a") == Rule {
    ..given,
    areas: [area(3, 8, 1, 2)],
    conditions: greater_than([rows_away(-1), cell_at(:fixed(2), :fixed(0))]),
  }

  sheet.remove(:rows, at: 3, count: 5)
  sheet.insert(:rows, at: 0, count: 1)
  expect sheet.rule("a") == Rule {
    ..given,
    areas: [],
    conditions: greater_than([rows_away(-1), cell_at(:fixed(3), :fixed(0))]),
  }

  sheet.change_rule("a", Rule { ..sheet.rule("a"), areas: [area(0, 2, 1, 2)] })
  expect sheet.fragments("a") == [
    Fragment {
      areas: [area(0, 2, 1, 2)],
      conditions: greater_than([rows_away(-1), cell_at(:fixed(3), :fixed(0))]),
    },
  ]

  sheet.remove(:rows, at: 3, count: 1)
  expect sheet.rule("a").conditions == greater_than([rows_away(-1), :lost])
}

test "a fixed line that's pushed out of reach reads as lost" {
  var sheet = sheet_testing(2, 1, fixed_row(max_lines - 1))
  sheet.insert(:rows, at: 1, count: 1)
  expect sheet.rule("a").conditions == greater_than([fixed_row(max_lines)])
  sheet.insert(:rows, at: 1, count: 1)
  expect sheet.rule("a").conditions == greater_than([:lost])
}
