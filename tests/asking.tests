// Asking for one property.
import cellrules { Area, Cell, Comparison, Condition, Reference, Rule, Sheet, Value, max_lines }
import ./builders { area, cell_at, rows_away, sheet_of }

const locked = ("locked", Value.boolean(true))
const unlocked = ("locked", Value.boolean(false))
const green = ("fill", Value.text("green"))
const grey = ("fill", Value.text("grey"))
const rises = Condition { comparison: :greater, operand: rows_away(-1) }

// Compares the cell that's `offset` columns away with a number.
fn compares(offset: Int, comparison: Comparison, number: F64) -> Condition {
  Condition {
    subject: :cell(Reference { column: :relative(offset) }),
    comparison,
    operand: :constant(:number(number)),
  }
}

fn rule(name: Str, covered: Area, sets: [(Text, Value)], conditions: [Condition]) -> Rule {
  Rule { name, areas: [covered], conditions, sets: Map.of_pairs(sets) }
}

// A call's answer and the cells that it fetched, by row and column, in that order and once each.
type Asked { found: List<(Int, Int, Value, Text)>, fetched: List<(Int, Int)> }

const nothing = Asked { found: [], fetched: [] }

fn ask_in(sheet: Sheet, window: Area, property: Str, value_at: fn(Cell) -> F64) -> Asked {
  var fetched = Set<(Int, Int)>()
  settings = sheet.resolve_property(window, property, cell => {
    fetched.add((cell.row, cell.column))
    :number(value_at(cell))
  })

  found =
    settings.map((cell, setting) => (Int(cell.row), Int(cell.column), setting.value, setting.rule))
  Asked { found: found.sorted_by(one => (one.0, one.1)), fetched: fetched.keys().sorted() }
}

// Asks about the whole grid, each of whose columns holds `values`.
fn ask(sheet: Sheet, property: Str, values: [F64]) -> Asked {
  ask_in(sheet, sheet.extent.area(), property, cell => values[cell.row])
}

fn rising_and_closed() -> Sheet {
  sheet_of(3, 2, [
    rule("rising", area(0, 3, 0, 1), [green], [rises]),
    rule("closed", area(0, 3, 1, 2), [locked], [compares(-1, :at_least, 6.0)]),
  ])
}

const sales = [5.0, 7.0, 6.0]

test "only the cells that have the property are returned, and its name has to match exactly" {
  sheet = rising_and_closed()
  expect ask(sheet, "locked", sales) == Asked {
    found: [(1, 1, :boolean(true), "closed"), (2, 1, :boolean(true), "closed")],
    fetched: [(0, 0), (1, 0), (2, 0)],
  }

  expect ask(sheet, "fill", sales).found == [(1, 0, :text("green"), "rising")]
  expect ask(sheet, each("Locked", "font", ""), sales) == nothing
}

test "the window may reach past the grid, miss the rule or be empty" {
  sheet = rising_and_closed()
  expect ask_in(sheet, area(2, 10, 1, 10), "locked", cell => sales[cell.row])
    == Asked { found: [(2, 1, :boolean(true), "closed")], fetched: [(2, 0)] }

  window = each(area(0, 3, 0, 1), area(1, 1, 0, 2), area(0, max_lines, 1, 1), area(3, 9, 0, 2))
  expect ask_in(sheet, window, "locked", cell => sales[cell.row]) == nothing
}

test "a property that's false or blank is returned, and hides lower rules" {
  all = area(0, 4, 0, 1)
  sheet = sheet_of(4, 1, [
    rule("a", all, [locked], []),
    Rule { ..rule("b", all, [unlocked], [compares(0, :greater, 8.0)]), priority: 1 },
    Rule { ..rule("c", all, [("locked", :blank)], [compares(0, :greater, 4.0)]), priority: 1 },
  ])

  expect ask(sheet, "locked", [1.0, 5.0, 9.0, 12.0]).found == [
    (0, 0, :boolean(true), "a"),
    (1, 0, :blank, "c"),
    (2, 0, :boolean(false), "b"),
    (3, 0, :boolean(false), "b"),
  ]
}

test "a rule isn't tested if it sets other properties, or the cell already has this one" {
  first = area(0, 2, 0, 1)
  red = ("fill", Value.text("red"))
  sheet = sheet_of(2, 4, [
    Rule { ..rule("late", first, [red], [compares(3, :equal, 1.0)]), priority: 2 },
    Rule { ..rule("paid", first, [grey, locked], [compares(1, :equal, 1.0)]), priority: 1 },
    rule("open", first, [unlocked], [compares(2, :equal, 1.0)]),
  ])

  asked = ask_in(sheet, sheet.extent.area(), "locked", cell => {
    if cell == Cell { row: 1, column: 1 } { 0.0 } else { 1.0 }
  })

  expect asked == Asked {
    found: [(0, 0, :boolean(true), "paid"), (1, 0, :boolean(false), "open")],
    fetched: [(0, 1), (1, 1), (1, 2)],
  }
}

test "the answer follows edits, repairs and changes" {
  var sheet = sheet_of(4, 1, [rule("rising", area(0, 4, 0, 1), [locked], [rises])])
  sheet.insert(:rows, at: 2, count: 1, inherit: :previous)
  sheet.remove(:rows, at: 0, count: 1)
  values = [5.0, 9.0, 6.0, 2.0]
  expect ask(sheet, "locked", values).found
    == [(1, 0, :boolean(true), "rising"), (2, 0, :boolean(true), "rising")]

  sheet.repair_rule("rising", sheet.extent.area(), :rows)
  expect ask(sheet, "locked", values).found == [(1, 0, :boolean(true), "rising")]
  sheet.change_rule("rising", Rule { ..sheet.rule("rising"), sets: Map.of_pairs([green]) })
  expect ask(sheet, "locked", values) == nothing
}

test "the window can be the whole of the largest grid, with a color rule on all of it" {
  all = area(0, max_lines, 0, max_lines)
  like_first = Condition { comparison: :equal, operand: cell_at(:fixed(0), :fixed(0)) }
  last = max_lines - 1
  sheet = sheet_of(max_lines, max_lines, [
    Rule { ..rule("color", all, [grey], [like_first]), priority: 1 },
    rule("ends", area(last - 1, max_lines, 3, 4), [locked], [compares(0, :equal, 1.0)]),
  ])

  expect ask_in(sheet, all, "locked", _ => 1.0) == Asked {
    found: [(last - 1, 3, :boolean(true), "ends"), (last, 3, :boolean(true), "ends")],
    fetched: [(last - 1, 3), (last, 3)],
  }
}

// In the tests below, a rule that stops others looks one column right, and a lock looks two.
fn stopper(name: Str, covered: Area) -> Rule {
  Rule { ..rule(name, covered, [grey], [compares(1, :equal, 1.0)]), stops: true }
}

fn lock(name: Str, covered: Area) -> Rule {
  rule(name, covered, [locked], [compares(2, :at_least, 0.0)])
}

test "a rule that stops others is tested just where a later rule sets the property" {
  all = area(0, max_lines, 0, max_lines)
  sheet = sheet_of(max_lines, max_lines, [stopper("stop", all), lock("lock", area(1, 3, 0, 1))])
  expect ask_in(sheet, all, "locked", cell => F64(cell.row))
    == Asked { found: [(2, 0, :boolean(true), "lock")], fetched: [(1, 1), (2, 1), (2, 2)] }
}

test "it isn't tested after a cell's last lock, though another cell has one to come" {
  sheet = sheet_of(2, 3, [
    lock("early", area(0, 1, 0, 1)),
    stopper("stop", area(0, 2, 0, 1)),
    lock("late", area(1, 2, 0, 1)),
  ])

  expect ask(sheet, "locked", [-1.0, 1.0]) == Asked { found: [], fetched: [(0, 2), (1, 1)] }
}

test "it isn't tested for a lock that can't match, or that's sure to be stopped" {
  one = area(0, 1, 0, 1)
  later: List<Rule> = each(
    [Rule { ..lock("lock", one), conditions: [rises] }],
    [Rule { ..lock("lock", one), conditions: [Condition { ..rises, operand: :lost }] }],
    [Rule { ..lock("lock", one), conditions: [], needs: :any }],
    [Rule { ..stopper("always", one), conditions: [] }, lock("lock", one)],
  )

  expect ask(sheet_of(1, 3, [stopper("stop", one)] + later), "locked", [0.0]) == nothing
}

test "a rule that sets the property and stops others still gives it" {
  one = area(0, 1, 0, 1)
  sheet = sheet_of(1, 3, [
    Rule { name: "a", areas: [one], sets: Map.of_pairs([unlocked]), stops: true },
    lock("b", one),
  ])
  expect ask(sheet, "locked", [0.0]) == Asked { found: [(0, 0, :boolean(false), "a")], fetched: [] }
}
