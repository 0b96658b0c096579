// A weekly budget. Spending is flagged when it's over the limit, or higher than the week before,
// and a closed week is locked and not flagged at all.
import cellrules { Area, Cell, Condition, Reference, Rule, Sheet, Span, Value }

data Row { label: Text, amount: F64, status: Text = "open" }

// Column 0 is the amount, and column 1 the status. Row 0 holds the limit.
fn value_at(rows: [Row], cell: Cell) -> Value {
  row = rows[cell.row]
  if cell.column == 0 { :number(row.amount) } else { :text(row.status) }
}

fn budget_rules(row_count: Int) -> Sheet {
  var sheet = Sheet(rows: row_count, columns: 2)
  amounts = Area { rows: Span(1, row_count), columns: Span(0, 1) }
  sheet.add_rule(Rule {
    name: "closed",
    priority: 2,
    areas: [amounts],
    conditions: [
      Condition {
        subject: :cell(Reference { column: :fixed(1) }),
        comparison: :equal,
        operand: :constant(:text("closed")),
      },
    ],
    sets: Map.of_pairs([("edit", Value.text("locked"))]),
    stops: true,
  })

  sheet.add_rule(Rule {
    name: "over limit",
    priority: 1,
    areas: [amounts],
    conditions: [Condition { comparison: :greater, operand: :cell(Reference { row: :fixed(0) }) }],
    sets: Map.of_pairs([("fill", Value.text("red"))]),
  })

  sheet.add_rule(Rule {
    name: "rising",
    areas: [Area { ..amounts, rows: Span(2, row_count) }],
    conditions: [
      Condition { comparison: :greater, operand: :cell(Reference { row: :relative(-1) }) },
    ],
    sets: Map.of_pairs([("fill", Value.text("amber")), ("icon", Value.text("up"))]),
  })

  sheet
}

fn show(title: Str, sheet: Sheet, rows: [Row]) {
  Console.print(
    "{title}: \"rising\" has {sheet.fragments("rising").size.with_noun("fragment", "fragments")}"
  )
  outcomes = sheet.resolve(sheet.extent.area(), cell => value_at(rows, cell))
  for index, row in rows {
    var line = "  {row.label.pad_end(7)}{row.amount.to_fixed(0).pad_start(4)}"
    if outcomes.get(Cell { row: index, column: 0 }) is some(outcome) {
      for property, setting in outcome.properties {
        if setting.value is :text(value) { line.add("  {property}={value} ({setting.rule})") }
      }
    }

    Console.print(line)
  }
}

fn main() {
  var rows: List<Row> = [
    Row { label: "limit", amount: 100.0 },
    Row { label: "week 1", amount: 130.0, status: "closed" },
    Row { label: "week 2", amount: 60.0 },
    Row { label: "week 3", amount: 80.0 },
    Row { label: "week 4", amount: 120.0 },
  ]

  var sheet = budget_rules(rows.size)
  show("At first", sheet, rows)

  // Make each edit to your own data and to the sheet. Week 3 is still compared with week 2.
  rows.insert(3, Row { label: "repair", amount: 95.0 })
  sheet.insert(:rows, at: 3, count: 1)
  show("With a new row", sheet, rows)

  _ = rows.remove(3)
  sheet.remove(:rows, at: 3, count: 1)
  show("Without it again", sheet, rows)
}
