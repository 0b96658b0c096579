// Times the check before a paste in the built package, where it finds nothing locked.
import cellrules { Area, Cell, Condition, Rule, Sheet, Value }
import tasks

// `resolve` takes 16 bytes for each cell of a rectangle, and these have millions.
const limits = tasks.Limits { memory: 64 << 20 }

const is_done = Condition { comparison: :equal, operand: :constant(:text("done")) }

fn lock(name: Str, areas: [Area]) -> Rule {
  Rule { name, areas, conditions: [is_done], sets: Map.of_pairs([("locked", Value.boolean(true))]) }
}

fn timed<E>(work: fn() fails E) -> Duration fails E {
  start = Clock.monotonic()
  work()
  Clock.monotonic() - start
}

// The calls take turns, and each is judged by its best time, since other scripts run beside this
// one.
fn expect_cheap(title: Str, sheet: Sheet) {
  all = sheet.extent.area()
  var everything = forever, one = forever
  for _ in 0..3 {
    everything = min(everything, timed(() => { _ = sheet.resolve(all, _ => :blank) }))
    one = min(one, timed(() => tasks.isolated(limits: limits, () => {
      if not sheet.resolve_property(all, "locked", _ => :blank).is_empty() {
        panic("a blank is locked")
      }
    })))
  }

  if one > everything * 3 {
    panic("{title} took {one}, and resolving everything {everything}")
  }
}

fn ask_about_one_lock() {
  var sheet = Sheet(rows: 1_000_000, columns: 20)
  sheet.add_rule(lock("done", [sheet.extent.area()]))
  expect_cheap("one lock", sheet)

  last = Cell { row: 999_999, column: 19 }
  found = sheet.resolve_property(sheet.extent.area(), "locked", cell => {
    if cell == last { :text("done") } else { :blank }
  })

  if found.keys() != [last] { panic("the last cell isn't the only one that's locked") }
}

fn main() { ask_about_one_lock() }
