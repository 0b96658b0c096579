// Adds and edits rules of 50,000 rectangles in the built package. Work in the square of that number
// would take minutes, and tests/scale.tests is too small to notice it.
import cellrules { Area, Condition, Fragment, Reference, Rule, Sheet, Span }
import tasks

const count = 50_000
const limits = tasks.Limits { cpu: :total(20s), memory: 1 << 30 }

fn area(top: Int, bottom: Int, left: Int, right: Int) -> Area {
  Area { rows: Span(top, bottom), columns: Span(left, right) }
}

// Returns the rule's rectangles, after edits that undo each other.
fn edited(areas: [Area]) -> List<Area> {
  tasks.isolated(limits: limits, () => {
    var sheet = Sheet(rows: 3 * count, columns: 3 * count)
    sheet.add_rule(Rule { name: "a", areas })
    sheet.insert(:rows, at: count, count: 1, inherit: :nothing)
    sheet.copy_lines(:rows, from: count / 2, count: 1, to: count)
    sheet.remove(:rows, at: count, count: 1)
    sheet.fragments("a").flat_map(fragment => fragment.areas)
  })
}

// Each insertion would split this rule, if its reference still had its fixed column. Without it the
// rule has to stay one piece, or each insertion would be slower than the last.
fn grown_after_a_loss() -> List<Area> {
  tasks.isolated(limits: limits, () => {
    var sheet = Sheet(rows: count + 1, columns: 2)
    above = Reference { row: :relative(-1), column: :fixed(1) }
    conditions = [Condition { comparison: :greater, operand: :cell(above) }]
    sheet.add_rule(Rule { name: "a", areas: [sheet.extent.area()], conditions })
    sheet.remove(:columns, at: 1, count: 1)
    for n in 0..count { sheet.insert(:rows, at: 2 * n + 1, count: 1) }
    sheet.fragments("a").flat_map(fragment => fragment.areas)
  })
}

fn main() {
  bars = List.filled_by(count, n => area(n, count + n, 2 * n, 2 * n + 1))
  if edited(bars) != bars { panic("the staggered bars changed") }

  // The first row joins all the bars, so they can't be dealt with one at a time.
  spine = area(0, 1, 0, 2 * count)
  teeth = List.filled_by(count, n => area(1, 2 + 2 * n, 2 * n, 2 * n + 1))
  if Set.of(edited([spine] + teeth)) != Set.of([spine] + teeth) { panic("the comb changed") }

  nested = List.filled_by(count, n => area(0, 2 * n + 2, 0, 5))
  if edited(nested) != [area(0, 2 * count, 0, 5)] { panic("the nested areas weren't joined") }

  if grown_after_a_loss() != [area(0, 2 * count + 1, 0, 1)] { panic("the lost rule was split") }
}
