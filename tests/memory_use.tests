// Edits of rules with thousands of rectangles, and the check before a paste, under limits on
// memory.
import cellrules { Area, Axis, Cell, Condition, Fragment, Inherit, Rule }
import random { Rng }
import tasks
import ./builders { area, rows_away, setter, sheet_of }
import ./helpers { pick, reopened }
import ./model { is_in }

const limits = tasks.Limits { cpu: :total(20s), memory: 64 << 20 }

test "a rule on 500 whole columns and 4,000 single cells can be added and edited" {
  set_time_limit(120s)
  stripes = List.filled_by(500, n => area(0, 10_000, 2 * n + 2, 2 * n + 3))
  marks = List.filled_by(4_000, n => area(2 * n, 2 * n + 1, 0, 1))
  fragments = tasks.isolated(limits: limits, () => {
    var sheet = sheet_of(10_000, 1_002, [Rule { name: "a", areas: marks + stripes }])
    sheet.insert(:rows, at: 9_000, count: 1)
    sheet.remove(:rows, at: 9_000, count: 1)
    sheet.fragments("a")
  })

  expect fragments == [Fragment { areas: marks + stripes, conditions: [] }]
}

const series_size = 800
const block = 5 * series_size  // A series fits in this many rows, and as many columns.

// Spans whose starts and ends each stay put or move steadily, so that they may be equal, nested,
// staggered, end to end or apart.
fn random_spans(edit rng: Rng, origin: Int) -> List<(Int, Int)> {
  step = rng.below(3)
  growth = rng.below(2)
  size = pick(edit rng, [1, 2, 2 * series_size])
  List.filled_by(series_size, n => (origin + n * step, origin + n * (step + growth) + size))
}

// Three series of rectangles, side by side or one above another. They don't cross, so their region
// needs about as many rectangles as it's given.
fn random_areas(edit rng: Rng) -> List<Area> {
  is_stacked = rng.below(4) == 0
  [0, block, 2 * block].flat_map(origin => {
    rows = random_spans(edit rng, if is_stacked { origin } else { 0 })
    columns = random_spans(edit rng, if is_stacked { 0 } else { origin })
    List.filled_by(series_size, n => area(rows[n].0, rows[n].1, columns[n].0, columns[n].1))
  })
}

test "no shape of rule takes far more memory than its rectangles do" (seed: u64) {
  set_time_limit(120s)
  tasks.isolated(limits: limits, () => {
    var rng = random.new(seed)
    areas = random_areas(edit rng)
    conditions = [Condition { comparison: :equal, operand: rows_away(1) }]
    var sheet = sheet_of(4 * block, 4 * block, [Rule { name: "a", areas, conditions }])
    added = sheet.fragments("a")

    for _ in 0..20 {
      near = pick(edit rng, areas)
      cell = Cell { row: near.rows.end - rng.below(2), column: near.columns.end - rng.below(2) }
      expect added[0].areas.count(one => is_in(cell, one))
        == Int(areas.any(one => is_in(cell, one)))
    }

    axis = pick(edit rng, Axis.all)
    at = 1 + rng.below(block)
    sheet.insert(axis, at, 2, pick(edit rng, Inherit.all))
    sheet.copy_lines(axis, from: rng.below(block), count: 2, to: at)
    expect reopened(sheet) == sheet
    sheet.remove(axis, at, 2)
    expect sheet.fragments("a") == added
  })
}

// A rule on most of a grid of 200 by 200. It doesn't match a blank, unless it's sure to stop
// others.
fn random_wide_rule(edit rng: Rng, name: Str) -> Rule {
  covered = area(rng.below(50), 200 - rng.below(50), rng.below(50), 200 - rng.below(50))
  conditions = [Condition { comparison: :greater, operand: rows_away(rng.below(100) - 50) }]
  match rng.below(6) {
    0 => Rule { name, areas: [covered], stops: true }
    1 | 2 => Rule { name, areas: [covered], conditions, stops: true }
    else => Rule { ..setter(name, ["lock"], [covered]), conditions }
  }
}

test "finding nothing locked takes no memory for each cell, whatever the rules" (seed: u64) {
  set_time_limit(120s)
  var rng = random.new(seed)
  sheet =
    sheet_of(200, 200, List.filled_by(1 + rng.below(5), n => random_wide_rule(edit rng, "{n}")))
  found = tasks.isolated(limits: tasks.Limits { memory: 256 << 10 }, () => {
    sheet.resolve_property(sheet.extent.area(), "lock", _ => :blank)
  })

  expect found.is_empty()
}
