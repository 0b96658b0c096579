// Times edits and windows on sheets with many rules, or with many fragments.
import cellrules { Area, Cell, Condition, Reference, Rule, Sheet, Span, Value }
import random

const rows = 1_000_000
const columns = 1_000

fn rising(name: Str, areas: [Area]) -> Rule {
  Rule {
    name,
    areas,
    conditions: [
      Condition { comparison: :greater, operand: :cell(Reference { row: :relative(-1) }) },
    ],
    sets: Map.of_pairs([("fill", Value.text("green"))]),
  }
}

fn many_rules() -> Sheet {
  var sheet = Sheet(rows, columns)
  for n in 0..10_000 {
    sheet.add_rule(rising("rule {n}", [
      Area { rows: Span(n * 10, n * 10 + 100), columns: Span(0, 30) },
    ]))
  }

  sheet
}

fn many_insertions() -> Sheet {
  var sheet = Sheet(rows, columns)
  sheet.add_rule(rising("rule", [sheet.extent.area()]))
  for n in 0..5_000 { sheet.insert(:rows, at: n * 100 + 50, count: 1) }
  sheet
}

fn scattered_cells() -> Sheet {
  var sheet = Sheet(rows, columns), rng = random.new(1)
  sheet.add_rule(rising("rule", List.filled_by(100_000, _ => {
    row = rng.below(10_000)
    column = rng.below(columns)
    Area { rows: Span(row, row + 1), columns: Span(column, column + 1) }
  })))

  sheet
}

// Tall rectangles that all end on different rows are the hardest shape to rejoin.
fn tall_bars() -> Sheet {
  var sheet = Sheet(rows, columns)
  sheet.add_rule(rising("rule", List.filled_by(columns / 2, n => {
    Area { rows: Span(n, 1_000 + n), columns: Span(2 * n, 2 * n + 1) }
  })))

  sheet
}

fn stripes_and_cells() -> Sheet {
  stripes = List.filled_by(columns / 2 - 1, n => {
    Area { rows: Span(0, rows), columns: Span(2 * n + 2, 2 * n + 3) }
  })

  cells = List.filled_by(10_000, n => Area { rows: Span(2 * n, 2 * n + 1), columns: Span(0, 1) })
  var sheet = Sheet(rows, columns)
  sheet.add_rule(rising("rule", stripes + cells))
  sheet
}

fn timed<E>(label: Str, runs: Int, work: fn() fails E) fails E {
  start = Clock.monotonic()
  for _ in 0..runs { work() }
  Console.print("  {label}: {(Clock.monotonic() - start) / runs}")
}

fn measure(title: Str, take sheet: Sheet) {
  Console.print(title)
  window = Area { rows: Span(500, 560), columns: Span(0, 30) }
  name = sheet.rule_names()[0]
  var matched = 0
  timed("resolve 60 x 30", 20, () => {
    matched = sheet.resolve(window, cell => :number(F64(cell.row % 7))).size
  })

  timed("resolve one property of 60 x 30", 20, () => {
    _ = sheet.resolve_property(window, "fill", cell => :number(F64(cell.row % 7)))
  })

  timed("insert a row", 20, () => sheet.insert(:rows, at: 520, count: 1))
  timed("remove a row", 20, () => sheet.remove(:rows, at: 520, count: 1))
  timed("copy the window", 20, () => sheet.copy_cells(window, Cell { row: 700, column: 5 }))
  timed("list the fragments", 20, () => { _ = sheet.fragments(name) })
  timed("find the window's rules", 20, () => { _ = sheet.rule_names_in(window) })
  timed("read a rule and give it back", 5, () => sheet.change_rule(name, sheet.rule(name)))
  timed("read a rule and add the window", 5, () => {
    var changed = copy sheet, rule = sheet.rule(name)
    rule.areas.push(window)
    changed.change_rule(name, rule)
  })

  var data = List<u8>()
  timed("save", 5, () => { data = sheet.save() })
  timed("load {data.size} bytes", 5, () => { _ = Sheet.load(data) })
  timed("repair the window", 20, () => sheet.repair_rule(name, window, :rows))
  timed("clear the window", 20, () => sheet.clear(window))
  Console.print("  ({matched} cells matched)")
}

// 10,000 rows of 20 columns, with 30 color rules and a lock on one column.
fn measure_paste() {
  Console.print("The check before a paste")
  var sheet = Sheet(rows: 10_000, columns: 20)
  all = sheet.extent.area()
  for n in 0..30 { sheet.add_rule(rising("color {n}", [all])) }
  sheet.add_rule(Rule {
    name: "closed",
    areas: [Area { ..all, columns: Span(3, 4) }],
    conditions: [Condition { comparison: :at_least, operand: :constant(:number(3.0)) }],
    sets: Map.of_pairs([("locked", Value.boolean(true))]),
  })

  var fetches = 0
  timed("resolve", 1, () => { _ = sheet.resolve(all, cell => counted(cell, edit fetches)) })
  Console.print("  ({replace(edit fetches, 0)} fetches)")
  timed("resolve the lock", 1, () => {
    _ = sheet.resolve_property(all, "locked", cell => counted(cell, edit fetches))
  })

  Console.print("  ({fetches} fetches)")
}

// Removes every third of the first 30,000 rows, where each of 10 columns has its own rule.
fn measure_filter() {
  Console.print("Deleting a filter's results")
  var sheet = Sheet(rows: 100_000, columns: 10)
  for n in 0..10 {
    sheet.add_rule(rising("rule {n}", [Area { rows: Span(0, 100_000), columns: Span(n, n + 1) }]))
  }

  results = List.filled_by(10_000, n => Span(3 * n + 1, 3 * n + 2))
  timed("remove 10,000 ranges", 1, () => sheet.remove_ranges(:rows, results))
}

fn counted(cell: Cell, edit fetches: Int) -> Value {
  fetches += 1
  :number(F64(cell.row % 7))
}

fn main() {
  measure_paste()
  measure_filter()
  measure("10,000 rules", many_rules())
  measure("One rule, split by 5,000 insertions", many_insertions())
  measure("One rule, on 100,000 scattered cells", scattered_cells())
  measure("One rule, on 500 tall bars", tall_bars())
  measure("One rule, on 499 whole columns and 10,000 cells", stripes_and_cells())
}
