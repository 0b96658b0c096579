// Times the check before a paste in the built package, where it finds nothing locked.
import cellrules { Area, Cell, Condition, Reference, Rule, Sheet, Span, Value }
import tasks

// `resolve` takes 16 bytes for each cell of a rectangle, and these have millions.
const limits = tasks.Limits { memory: 64 << 20 }

const is_done = Condition { comparison: :equal, operand: :constant(:text("done")) }

fn lock(name: Str, areas: [Area]) -> Rule {
  Rule { name, areas, conditions: [is_done], sets: Map.of_pairs([("locked", Value.boolean(true))]) }
}

fn timed<E>(work: fn() fails E) -> Duration fails E {
  start = Clock.monotonic()
  work()
  Clock.monotonic() - start
}

// The calls take turns, and each is judged by its best time, since other scripts run beside this
// one.
fn expect_cheap(title: Str, sheet: Sheet) {
  all = sheet.extent.area()
  var everything = forever, one = forever
  for _ in 0..5 {
    everything = min(everything, timed(() => { _ = sheet.resolve(all, _ => :blank) }))
    one = min(one, timed(() => tasks.isolated(limits: limits, () => {
      if not sheet.resolve_property(all, "locked", _ => :blank).is_empty() {
        panic("a blank is locked")
      }
    })))
  }

  if one > everything * 3 {
    panic("{title} took {one}, and resolving everything {everything}")
  }
}

fn ask_about_one_lock() {
  var sheet = Sheet(rows: 1_000_000, columns: 20)
  sheet.add_rule(lock("done", [sheet.extent.area()]))
  expect_cheap("one lock", sheet)

  last = Cell { row: 999_999, column: 19 }
  found = sheet.resolve_property(sheet.extent.area(), "locked", cell => {
    if cell == last { :text("done") } else { :blank }
  })

  if found.keys() != [last] { panic("the last cell isn't the only one that's locked") }
}

const rows = 50_000
const block = area(0, rows, 0, 20)

fn area(top: Int, bottom: Int, left: Int, right: Int) -> Area {
  Area { rows: Span(top, bottom), columns: Span(left, right) }
}

fn stopper(areas: [Area], conditions: [Condition]) -> Rule {
  Rule { name: "stop", areas, conditions, stops: true }
}

fn sheet_of(rules: [Rule]) -> Sheet {
  var sheet = Sheet(rows: 20 * rows, columns: 20)
  for rule in rules { sheet.add_rule(rule) }
  sheet
}

fn ask_about_other_shapes() {
  is_blank = Condition { comparison: :equal, operand: :constant(:blank) }
  rises = Condition { comparison: :greater, operand: :cell(Reference { row: :relative(-1) }) }
  spots = List.filled_by(500, n => area(100 * n, 100 * n + 1, n % 20, n % 20 + 1))
  columns = List.filled_by(20, n => lock("column {n}", [area(0, rows, n, n + 1)]))
  whole = lock("done", [block])
  expect_cheap("one column", sheet_of([lock("done", [area(0, 20 * rows, 3, 4)])]))
  expect_cheap("tied locks", sheet_of(List.filled_by(4, n => lock("{n}", [block]))))
  expect_cheap("either of two tests", sheet_of([
    Rule { ..whole, conditions: [rises, is_done], needs: :any },
  ]))
  expect_cheap("the first of many tests", sheet_of([
    Rule { ..whole, conditions: [is_done] + List.filled(30, rises) },
  ]))
  expect_cheap("a rule that stops nothing", sheet_of([stopper([block], [rises])] + columns))
  expect_cheap("a rule that stops some cells", sheet_of([stopper(spots, [is_blank]), whole]))
  expect_cheap("a rule that always stops", sheet_of([stopper(spots, []), whole]))
}

fn main() {
  ask_about_one_lock()
  ask_about_other_shapes()
}
