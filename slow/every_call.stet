// A program that makes each of a Sheet's calls, for user.sh to release as a user would.
import cellrules { Area, Cell, Condition, Reference, Rule, Sheet, Span, Value }

type Missing { cell: Cell }

Missing is Shown {
  fn text(self) -> Text { "row {@cell.row} wasn't fetched before" }
}

fn stored(cache: Map<Cell, Value>, cell: Cell) -> Value {
  cache.get(cell) else fail Missing { cell }
}

fn main() {
  var sheet = Sheet.new(rows: 3, columns: 2)
  rising = Condition { comparison: :greater, operand: :cell(Reference { row: :relative(-1) }) }
  for name in ["kept", "dropped"] {
    sheet.add_rule(Rule {
      name,
      areas: [sheet.extent.area()],
      conditions: [rising],
      sets: Map.of_pairs([("locked", Value.boolean(true))]),
    })
  }

  sheet.set_priority("kept", 1)
  sheet.change_rule("kept", sheet.rule("kept"), like: Cell { row: 0, column: 0 })
  sheet.repair_rule("kept", sheet.extent.area(), :rows)
  sheet.clear_rule("dropped", sheet.extent.area())
  sheet.clear(Area { rows: Span(0, 0), columns: Span(0, 2) })
  sheet.remove_rule("dropped")
  sheet.insert(:rows, at: 1, count: 2)
  sheet.remove(:rows, at: 1, count: 1)
  sheet.duplicate(:rows, from: 0, at: 4)
  sheet.remove_ranges(:rows, [Span(4, 5)])
  sheet.copy_lines(:columns, from: 0, count: 1, to: 1)
  sheet.copy_cells(sheet.extent.area(), to: Cell { row: 0, column: 0 })
  sheet = Sheet.load(sheet.save())

  // A real `value_at` may keep state, or use a port.
  var cache = Map<Cell, Value>()
  outcomes = sheet.resolve(sheet.extent.area(), cell => {
    cache.get_or_insert(cell, :number(F64(cell.row) + F64(Random.below(2)) / 2.0))
  })

  // It may even ask about a sheet itself.
  locks = sheet.resolve_property(sheet.extent.area(), "locked", cell => {
    inner = sheet.resolve(sheet.extent.area(), _ => :blank).size
      + sheet.resolve_property(sheet.extent.area(), "locked", _ => :blank).size
    cache.get_or_insert(cell, :number(F64(inner + Random.below(2))))
  })

  // Or it may fail.
  again = sheet.resolve(sheet.extent.area(), cell => stored(cache, cell)).size
    + sheet.resolve_property(sheet.extent.area(), "locked", cell => stored(cache, cell)).size
  if again != 2 * outcomes.size { panic("the stored values gave another answer") }

  if locks.size != outcomes.size { panic("a match isn't locked") }
  if sheet.rule_names_in(sheet.extent.area()) != sheet.rule_names() { panic("a rule has no cells") }
  for name in sheet.rule_names() {
    Console.print("{name}: {sheet.fragments(name).size} fragments, {outcomes.size} matches")
  }
}
