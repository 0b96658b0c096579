// Closing a document and opening it again.
import cellrules { Rule, Sheet, Value, max_lines }
import ./builders { area, cell_at, fragment, greater_than, rows_away, sheet_of, sheet_testing }
import ./helpers { matching_rows, reopened }

test "a reopened sheet has its stretched references, and the offsets that it was written with" {
  var saved = sheet_testing(3, 1, rows_away(-1))
  saved.insert(:rows, at: 1, count: 1)
  var sheet = reopened(saved)
  expect matching_rows(sheet, [5, 9, 7, 6]) == [1, 2]
  expect sheet.fragments("a")
    == [fragment([area(0, 2), area(3, 4)], rows_away(-1)), fragment([area(2, 3)], rows_away(-2))]

  expect sheet.rule("a").conditions == greater_than([rows_away(-1)])
  sheet.remove(:rows, at: 1, count: 1)
  expect sheet.fragments("a") == [fragment([area(0, 3)], rows_away(-1))]
}

test "it has its size, its ties, its emptied rules and what's left of a lost reference" {
  above = cell_at(:relative(-1), :fixed(0))
  last = cell_at(:fixed(2), :relative(0))
  var saved = sheet_of(3, 2, [
    Rule { name: "b", areas: [area(0, 3, 1, 2)], conditions: greater_than([above]) },
    Rule { name: "a", areas: [area(1, 2, 0, 2)], conditions: greater_than([last]) },
  ])

  saved.remove(:rows, at: 1, count: 1)
  saved.insert(:columns, at: 0, count: 1, inherit: :nothing)
  var sheet = reopened(saved)
  expect sheet.extent.area() == area(0, 2, 0, 3) and sheet.rule_names() == ["b", "a"]
  expect sheet.fragments("a") == []
  expect sheet.rule("a").conditions == greater_than([cell_at(:fixed(1), :relative(0))])

  sheet.insert(:rows, at: 2, count: 1)
  expect sheet.fragments("b") == [
    fragment([area(0, 1, 2, 3), area(2, 3, 2, 3)], cell_at(:relative(-1), :fixed(1))),
    fragment([area(1, 2, 2, 3)], :lost),
  ]
}

test "it can be the largest grid, and have any values" {
  far = cell_at(:relative(-1), :fixed(max_lines - 1))
  text = Value.text("a \"quote,\na line and 🔒")
  var saved = sheet_of(max_lines, max_lines, [
    Rule {
      name: "a",
      areas: [area(0, max_lines, 0, max_lines)],
      conditions: greater_than([far]),
      sets: Map.of_pairs([
        ("nan", Value.number(0.0 / 0.0)),
        ("zero", :number(-0.0)),
        ("infinity", :number(F64.infinity())),
        ("text", text),
      ]),
    },
  ])

  saved.remove(:rows, at: 5, count: 1)
  sheet = reopened(saved)
  expect sheet.extent.area() == area(0, max_lines - 1, 0, max_lines)
  expect sheet.fragments("a") == [
    fragment([area(0, 5, 0, max_lines), area(6, max_lines - 1, 0, max_lines)], far),
    fragment([area(5, 6, 0, max_lines)], :lost),
  ]

  sets = sheet.rule("a").sets
  expect sets.keys() == ["nan", "zero", "infinity", "text"]
  expect sets["nan"] is :number(nan) and nan.is_nan()
  expect sets["zero"] is :number(zero) and zero.bits() == 1 << 63
  expect sets["infinity"] == :number(F64.infinity()) and sets["text"] == text

  data = saved.save()
  expect Sheet.load(data[..each(data.size / 2, 0)]) fails :not_a_sheet
}
