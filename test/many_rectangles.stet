// Adds, edits, changes, saves and asks about rules of 50,000 rectangles in the built package. Work
// in the square of that number would take minutes, and tests/memory_use.tests is too small to
// notice it.
import cellrules { Area, Condition, Rule, Sheet, Span, Value, max_lines }
import random
import tasks
import ../tests/builders { area, cell_at, columns_away, greater_than }

const count = 50_000
const limits = tasks.Limits { cpu: :total(20s), memory: 1 << 30 }

// Returns the rule's rectangles, after edits that undo each other.
fn edited(areas: [Area]) -> List<Area> {
  tasks.isolated(limits: limits, () => {
    var sheet = Sheet(rows: 3 * count, columns: 3 * count)
    sheet.add_rule(Rule { name: "a", areas })
    sheet.insert(:rows, at: count, count: 1, inherit: :nothing)
    sheet.copy_lines(:rows, from: count / 2, count: 1, to: count)
    sheet.remove(:rows, at: count, count: 1)
    sheet.fragments("a").flat_map(fragment => fragment.areas)
  })
}

// Each insertion would split this rule, if its reference still had its fixed column. Without it the
// rule has to stay one piece, or each insertion would be slower than the last.
fn grown_after_a_loss() -> List<Area> {
  tasks.isolated(limits: limits, () => {
    var sheet = Sheet(rows: count + 1, columns: 2)
    conditions = greater_than([cell_at(:relative(-1), :fixed(1))])
    sheet.add_rule(Rule { name: "a", areas: [sheet.extent.area()], conditions })
    sheet.remove(:columns, at: 1, count: 1)
    for n in 0..count { sheet.insert(:rows, at: 2 * n + 1, count: 1) }
    sheet.fragments("a").flat_map(fragment => fragment.areas)
  })
}

// Moves a rule from some cells to others, and returns its rectangles once it's repaired. If it's
// stretched first, none of its cells has the references that a gained one gets.
fn moved(from: [Area], to: [Area], is_stretched: Bool) -> List<Area> {
  tasks.isolated(limits: limits, () => {
    var sheet = Sheet(rows: 3 * count, columns: 6 * count)
    areas = from.map(one => {
      Area { ..one, columns: Span(one.columns.start + 3 * count, one.columns.end + 3 * count) }
    })

    sheet.add_rule(Rule {
      name: "a",
      areas,
      conditions: greater_than([columns_away(if is_stretched { -7 * count } else { 0 })]),
    })

    sheet.remove(:columns, at: 0, count: 3 * count)
    sheet.change_rule("a", Rule { ..sheet.rule("a"), areas: to })
    sheet.repair_rule("a", sheet.extent.area(), :columns)
    sheet.clear(area(3 * count - 1, 3 * count, 0, 3 * count))
    [fragment] = sheet.fragments("a") else panic("the repaired rule isn't one fragment")
    copy fragment.areas
  })
}

fn expect_moved(title: Str, from: [Area], to: [Area], is_stretched: Bool = true) {
  if Set.of(moved(from, to, is_stretched)) != Set.of(to) {
    panic("wrong cells after moving {title}")
  }
}

// Every row of the rule is a rectangle of its own when it's read, and crosses 2,048 tall pieces.
fn give_back_ragged_rows() {
  tasks.isolated(limits: limits, () => {
    var sheet = Sheet(rows: count, columns: 2_050)
    edge = List.filled_by(count / 2, n => area(2 * n, 2 * n + 1, 2_049, 2_050))
    areas = [area(0, count, 0, 2_049)] + edge
    sheet.add_rule(Rule { name: "a", areas, conditions: greater_than([columns_away(-1)]) })
    sheet.insert(:columns, at: 1, count: 1)
    for n in 1..11 {
      sheet.copy_lines(:columns, from: 1, count: 1 << n, to: 1 + (1 << n))
    }

    give_back(sheet)
  })
}

// This should take about a second at most. The limit leaves room for a script's slower build.
fn give_back_scattered_cells() {
  sheet = scattered_cells()
  tasks.isolated(limits: tasks.Limits { ..limits, cpu: :total(4s) }, () => give_back(sheet))
}

fn reopen_scattered_cells() {
  sheet = scattered_cells()
  tasks.isolated(limits: tasks.Limits { ..limits, cpu: :total(4s) }, () => {
    if Sheet.load(sheet.save()) != sheet { panic("saving a sheet changed it") }
  })
}

fn scattered_cells() -> Sheet {
  var sheet = Sheet(rows: 10_000, columns: 1_000), rng = random.new(1)
  areas = List.filled_by(100_000, _ => {
    row = rng.below(10_000)
    column = rng.below(1_000)
    area(row, row + 1, column, column + 1)
  })

  sheet.add_rule(Rule { name: "a", areas, conditions: greater_than([columns_away(-1)]) })
  sheet.insert(:columns, at: 500, count: 1)
  sheet
}

fn give_back(sheet: Sheet) {
  var after = copy sheet
  after.change_rule("a", sheet.rule("a"))
  if after.fragments("a") != sheet.fragments("a") { panic("giving a rule back changed it") }
}

// Asks for the locks on the whole of the largest grid, behind a rule that stops them where it
// covers them. Each locked cell costs one fetch, and each stopped one too.
fn expect_locks(title: Str, locks: [Area], stops: [Area], locked: Int, stopped: Int) {
  var sheet = Sheet(rows: max_lines, columns: max_lines)
  conditions = [Condition { comparison: :equal, operand: :constant(:blank) }]
  sets: Map<Text, Value> = Map.of_pairs([("locked", Value.boolean(true))])
  sheet.add_rule(Rule { name: "stop", areas: stops, conditions, stops: true })
  sheet.add_rule(Rule { name: "lock", areas: locks, conditions, sets })
  counts = tasks.isolated(limits: tasks.Limits { ..limits, cpu: :total(4s) }, () => {
    var fetches = 0
    found = sheet.resolve_property(sheet.extent.area(), "locked", _ => {
      fetches += 1
      :blank
    })

    (Int(found.size), fetches)
  })

  if counts != (locked, locked + stopped) { panic("wrong locks or fetches with {title}") }
}

fn ask_for_locks() {
  diagonal = List.filled_by(2 * count, n => area(n, n + 1, n, n + 1))
  rows = List.filled_by(count, n => area(2 * n, 2 * n + 1, 0, max_lines))
  columns = List.filled_by(count, n => area(0, max_lines, 2 * n, 2 * n + 1))
  expect_locks("stopping rows", diagonal, rows, locked: count, stopped: count)
  expect_locks("stopping columns", diagonal, columns, locked: count, stopped: count)
  expect_locks(
    "one locked column",
    [area(0, 2 * count, 1, 2)],
    columns,
    locked: 2 * count,
    stopped: 0,
  )
  spots = List.filled_by(count, n => area(n / 125, n / 125 + 1, n % 125 * 2, n % 125 * 2 + 1))
  expect_locks("a spotted block", [area(0, 400, 0, 250)], spots, locked: count, stopped: count)
}

fn main() {
  bars = List.filled_by(count, n => area(n, count + n, 2 * n, 2 * n + 1))
  if edited(bars) != bars { panic("the staggered bars changed") }

  // The first row joins all the bars, so they can't be dealt with one at a time.
  spine = area(0, 1, 0, 2 * count)
  teeth = List.filled_by(count, n => area(1, 2 + 2 * n, 2 * n, 2 * n + 1))
  if Set.of(edited([spine] + teeth)) != Set.of([spine] + teeth) { panic("the comb changed") }

  nested = List.filled_by(count, n => area(0, 2 * n + 2, 0, 5))
  if edited(nested) != [area(0, 2 * count, 0, 5)] { panic("the nested areas weren't joined") }

  if grown_after_a_loss() != [area(0, 2 * count + 1, 0, 1)] { panic("the lost rule was split") }

  whole = [area(0, 2 * count, 0, 2 * count)]
  cells =
    List.filled_by(count, n => area(2 * n, 2 * n + 1, 7_919 * n % count, 7_919 * n % count + 1))
  rows = List.filled_by(count, n => area(2 * n, 2 * n + 1, 0, 2 * count))
  columns = List.filled_by(count, n => area(0, 2 * count, 2 * n, 2 * n + 1))
  some_bars = bars[..count / 2]  // They're the slowest shape, and each move rejoins them often.
  expect_moved("bars to all but one", some_bars, some_bars[1..])
  expect_moved("bars to the whole", some_bars, whole)
  expect_moved("the whole to bars", whole, some_bars)
  expect_moved("the whole to cells", whole, cells)
  expect_moved("cells to rows", cells, rows)
  expect_moved("columns to cells", columns, cells)
  expect_moved("rows to columns", rows, columns, is_stretched: false)
  give_back_ragged_rows()
  give_back_scattered_cells()
  reopen_scattered_cells()
  ask_for_locks()
}
