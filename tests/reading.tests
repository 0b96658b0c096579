// Finding rules, and reading them back.
import cellrules { Rule, max_lines }
import ./helpers { area, setter, sheet_of }

test "a rectangle lists the rules that cover any of its cells, in the order in which they apply" {
  sheet = sheet_of(3, 3, [
    setter("all", [], [area(0, 3, 0, 3)]),
    setter("corners", [], [area(0, 1, 0, 1), area(2, 3, 2, 3)]),
    Rule { ..setter("middle", [], [area(1, 2, 1, 2)]), priority: 1 },
    setter("empty", [], []),
  ])

  expect sheet.rule_names_in(area(0, max_lines, 0, max_lines)) == ["middle", "all", "corners"]
  expect sheet.rule_names_in(area(1, 2, 0, 3)) == ["middle", "all"]
  expect sheet.rule_names_in(area(0, 1, 1, 3)) == ["all"]
  expect sheet.rule_names_in(each(area(3, 9, 0, 9), area(1, 1, 0, 3))) == []
}
