// Times the check before a paste in the built package, where it finds nothing locked.
import cellrules { Area, Cell, Condition, Rule, Value }
import tasks
import ../tests/builders { area, rows_away, sheet_of }

// `resolve` takes 16 bytes for each cell of a rectangle, and these have millions.
const limits = tasks.Limits { memory: 64 << 20 }

const grid = area(0, 1_000_000, 0, 20)
const is_done = Condition { comparison: :equal, operand: :constant(:text("done")) }

fn lock(name: Str, areas: [Area]) -> Rule {
  Rule { name, areas, conditions: [is_done], sets: Map.of_pairs([("locked", Value.boolean(true))]) }
}

fn timed<E>(work: fn() fails E) -> Duration fails E {
  start = Clock.monotonic()
  work()
  Clock.monotonic() - start
}

// The calls take turns, and each is judged by its best time, since other scripts run beside this
// one.
fn expect_cheap(title: Str, rules: [Rule]) {
  sheet = sheet_of(grid.rows.end, grid.columns.end, rules)
  all = sheet.extent.area()
  var everything = forever, one = forever
  for _ in 0..5 {
    everything = min(everything, timed(() => { _ = sheet.resolve(all, _ => :blank) }))
    one = min(one, timed(() => tasks.isolated(limits: limits, () => {
      if not sheet.resolve_property(all, "locked", _ => :blank).is_empty() {
        panic("a blank is locked")
      }
    })))
  }

  if one > everything * 3 {
    panic("{title} took {one}, and resolving everything {everything}")
  }
}

fn ask_about_one_lock() {
  rules = [lock("done", [grid])]
  expect_cheap("one lock", rules)

  sheet = sheet_of(grid.rows.end, grid.columns.end, rules)
  last = Cell { row: 999_999, column: 19 }
  found = sheet.resolve_property(sheet.extent.area(), "locked", cell => {
    if cell == last { :text("done") } else { :blank }
  })

  if found.keys() != [last] { panic("the last cell isn't the only one that's locked") }
}

const rows = 50_000
const block = area(0, rows, 0, 20)

fn stopper(areas: [Area], conditions: [Condition]) -> Rule {
  Rule { name: "stop", areas, conditions, stops: true }
}

fn ask_about_other_shapes() {
  is_blank = Condition { comparison: :equal, operand: :constant(:blank) }
  rises = Condition { comparison: :greater, operand: rows_away(-1) }
  spots = List.filled_by(500, n => area(100 * n, 100 * n + 1, n % 20, n % 20 + 1))
  columns = List.filled_by(20, n => lock("column {n}", [area(0, rows, n, n + 1)]))
  whole = lock("done", [block])
  expect_cheap("one column", [lock("done", [area(0, 20 * rows, 3, 4)])])
  expect_cheap("tied locks", List.filled_by(4, n => lock("{n}", [block])))
  expect_cheap("either of two tests", [Rule { ..whole, conditions: [rises, is_done], needs: :any }])
  expect_cheap("the first of many tests", [
    Rule { ..whole, conditions: [is_done] + List.filled(30, rises) },
  ])
  expect_cheap("a rule that stops nothing", [stopper([block], [rises])] + columns)
  expect_cheap("a rule that stops some cells", [stopper(spots, [is_blank]), whole])
  expect_cheap("a rule that always stops", [stopper(spots, []), whole])
}

fn main() {
  ask_about_one_lock()
  ask_about_other_shapes()
}
