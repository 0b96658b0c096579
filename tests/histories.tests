// Runs random histories of edits on a Sheet and on the model, and compares them after every step.
import cellrules {
  Area, Axis, Cell, Comparison, Condition, Coordinate, Inherit, Needs, Operand, Reference, Rule,
  Sheet, Span, Value,
}
import random { Rng }
import ./builders { area, setter, sheet_of }
import ./helpers { Call, pick, reopened }
import ./model { Model, is_in }

fn random_span(edit rng: Rng, size: Int) -> Span {
  a = rng.below(size + 1)
  b = rng.below(size + 1)
  if rng.below(3) == 0 { Span(0, size) } else { Span(min(a, b), max(a, b)) }
}

fn random_area(edit rng: Rng, rows: Int, columns: Int) -> Area {
  Area { rows: random_span(edit rng, rows), columns: random_span(edit rng, columns) }
}

fn random_coordinate(edit rng: Rng) -> Coordinate {
  if rng.below(4) == 0 {
    :fixed(rng.below(8))
  } else {
    :relative(pick(edit rng, [-3, -1, 0, 0, 1, 2]))
  }
}

// There are few of each kind, so that two are often equal, or one text is part of another.
fn random_value(edit rng: Rng) -> Value {
  match rng.below(10) {
    0 => :blank
    1 => :boolean(rng.below(2) == 0)
    2..=5 => :text(pick(edit rng, ["", "a", "b", "ab", "aba", "B"]))
    else => :number(F64(rng.below(3)))
  }
}

fn random_operand(edit rng: Rng) -> Operand {
  match rng.below(12) {
    0 => :lost
    1..=3 => :constant(random_value(edit rng))
    4..=6 => :cell(Reference {})
    else =>
      :cell(Reference { row: random_coordinate(edit rng), column: random_coordinate(edit rng) })
  }
}

fn random_rule(edit rng: Rng, name: Str, sheet: Sheet) -> Rule {
  areas = List.filled_by(
    1 + rng.below(3),
    _ => random_area(edit rng, sheet.extent.rows, sheet.extent.columns),
  )
  Rule {
    ..setter(name, ["fill", "bold", "lock"].filter(_ => rng.below(2) == 0), areas),
    priority: rng.below(3),
    conditions: List.filled_by(rng.below(3), _ => Condition {
      subject: random_operand(edit rng),
      comparison: pick(edit rng, Comparison.all),
      operand: random_operand(edit rng),
    }),
    needs: pick(edit rng, [Needs.all, Needs.any]),
    stops: rng.below(4) == 0,
  }
}

fn edit_grid(edit rng: Rng, edit sheet: Sheet, edit model: Model) {
  axis = pick(edit rng, Axis.all)
  size = sheet.extent.lines(axis)
  at = rng.below(size + 1)
  match rng.below(10) {
    0..=2 if size < 8 => {
      count = rng.below(3)
      inherit = pick(edit rng, Inherit.all)
      sheet.insert(axis, at, count, inherit)
      model.insert(axis, at, count, inherit)
    }
    0..=4 => {
      count = min(rng.below(3), size - at)
      sheet.remove(axis, at, count)
      model.remove(axis, at, count)
    }
    5 => {
      lines = random_span(edit rng, size)
      to = rng.below(size - lines.size() + 1)
      sheet.copy_lines(axis, lines.start, lines.size(), to)
      corner = if axis is :rows { Cell { row: to, column: 0 } } else { Cell { row: 0, column: to } }
      model.copy_cells(sheet.extent.area().with_span(axis, lines), corner)
    }
    6 if 0 < size < 8 => {
      from = rng.below(size)
      sheet.duplicate(axis, from, at)
      model.duplicate(axis, from, at)
    }
    7 => remove_ranges(edit rng, axis, edit sheet, edit model)
    else => {
      source = random_area(edit rng, sheet.extent.rows, sheet.extent.columns)
      to = Cell {
        row: rng.below(sheet.extent.rows - source.rows.size() + 1),
        column: rng.below(sheet.extent.columns - source.columns.size() + 1),
      }

      sheet.copy_cells(source, to)
      model.copy_cells(source, to)
    }
  }
}

// The sheet has to equal one whose lines were removed one at a time, in what it hides too.
fn remove_ranges(edit rng: Rng, axis: Axis, edit sheet: Sheet, edit model: Model) {
  size = sheet.extent.lines(axis)
  ranges = List.filled_by(rng.below(4), _ => {
    start = rng.below(size + 1)
    Span(start, min(start + rng.below(3), size))
  })

  var singly = copy sheet
  for line in reverse 0..size {
    if ranges.any(range => range.has(line)) {
      singly.remove(axis, line, 1)
      model.remove(axis, line, 1)
    }
  }

  sheet.remove_ranges(axis, ranges)
  expect sheet == singly
}

// There are only five names, so a removed rule's is often used again.
fn edit_rules(edit rng: Rng, edit sheet: Sheet, edit model: Model) {
  name = "rule {rng.below(5)}"
  if not model.rule_names().has(name) {
    expect sheet.remove_rule(name) fails :no_such_rule(_)
    add_rule(edit rng, name, edit sheet, edit model)
  } else if rng.below(2) == 0 {
    sheet.remove_rule(name)
    model.remove_rule(name)
  } else {
    priority = rng.below(3)
    sheet.set_priority(name, priority)
    model.set_priority(name, priority)
  }
}

// Makes one of the calls that a dialog for managing rules would.
fn manage_rules(edit rng: Rng, edit sheet: Sheet, edit model: Model) {
  names = model.rule_names()
  name = rng.choice(names) else return
  part = random_area(edit rng, sheet.extent.rows, sheet.extent.columns)
  match rng.below(10) {
    0 => {
      sheet.clear(part)
      for one in names { model.clear_rule(one, part) }
    }
    1 => {
      sheet.clear_rule(name, part)
      model.clear_rule(name, part)
    }
    2..=4 => {
      axis = pick(edit rng, Axis.all)
      sheet.repair_rule(name, part, axis)
      model.repair_rule(name, part, axis)
    }
    else => change_rule(edit rng, name, edit sheet, edit model)
  }
}

fn change_rule(edit rng: Rng, name: Str, edit sheet: Sheet, edit model: Model) {
  rule = random_change(edit rng, sheet.rule(name), sheet)
  own_cell = rng.choice(model.cells().filter(cell => model.conditions(name, cell) is not none))
  any_cell = some(Cell { row: rng.below(8), column: rng.below(8) })
  like = pick(edit rng, [none, none, own_cell, own_cell, any_cell])
  if rule.name != name and model.rule_names().has(rule.name) {
    expect sheet.change_rule(name, rule, like) fails :name_in_use(_)
  } else if like is some(cell) and model.conditions(name, cell) is none {
    expect sheet.change_rule(name, rule, like) fails :not_in_rule(_)
  } else {
    sheet.change_rule(name, rule, like)
    model.change_rule(name, rule, like)
  }
}

// Any field may differ, and the old references often turn up in other conditions or on other sides.
fn random_change(edit rng: Rng, read: Rule, sheet: Sheet) -> Rule {
  other = random_rule(edit rng, pick(edit rng, [read.name, "rule {rng.below(3)}"]), sheet)
  sides = read.conditions.flat_map(condition => [condition.subject, condition.operand])
    + [random_operand(edit rng), random_operand(edit rng)]
  mixed = List.filled_by(1 + rng.below(3), _ => Condition {
    subject: pick(edit rng, sides),
    comparison: pick(edit rng, Comparison.all),
    operand: pick(edit rng, sides),
  })

  Rule {
    ..other,
    priority: pick(edit rng, [read.priority, other.priority]),
    areas: pick(edit rng, [read.areas, other.areas, read.areas + other.areas]),
    conditions: pick(edit rng, [read.conditions, other.conditions, mixed, mixed]),
  }
}

fn add_rule(edit rng: Rng, name: Str, edit sheet: Sheet, edit model: Model) {
  rule = random_rule(edit rng, name, sheet)
  sheet.add_rule(rule)
  model.add_rule(rule)
}

// Each cell is in just the fragment that the model says, and what could be joined has been.
fn expect_same_fragments(sheet: Sheet, model: Model, name: Str) {
  fragments = sheet.fragments(name)
  for cell in model.cells() {
    found = fragments.flat_map(fragment => {
      fragment.areas.filter(one => is_in(cell, one)).map(_ => copy fragment.conditions)
    })

    expect found.size <= 1 and found.first() == model.conditions(name, cell)
  }

  firsts = fragments.map(fragment => fragment.areas[0])
  expect firsts.map(first => (first.columns.start, first.columns.end, first.rows.start)).is_sorted()
  for fragment in fragments {
    expect fragments.count(other => other.conditions == fragment.conditions) == 1
    areas = model.cells()
      .filter(cell => fragment.areas.any(one => is_in(cell, one)))
      .map(cell => area(cell.row, cell.row + 1, cell.column, cell.column + 1))

    fresh = Rule { name, areas, conditions: fragment.conditions }
    expect sheet_of(sheet.extent.rows, sheet.extent.columns, [fresh]).fragments(name) == [fragment]
  }
}

// A rule reads as the model's does, with the rectangles of one fragment of all its cells.
fn expect_same_rule(sheet: Sheet, model: Model, name: Str) {
  expected = model.rule(name)
  fresh = sheet_of(sheet.extent.rows, sheet.extent.columns, [expected])
  areas = fresh.fragments(name).flat_map(fragment => fragment.areas)
  expect sheet.rule(name) == Rule { ..expected, areas }
}

// The sheets are equal in what they hide too, so no later edit can tell them apart.
fn expect_round_trip(sheet: Sheet, name: Str) {
  var given_back = copy sheet
  given_back.change_rule(name, sheet.rule(name))
  expect given_back == sheet
}

fn expect_same_outcomes(edit rng: Rng, sheet: Sheet, model: Model) {
  values = Map.of(model.cells(), cell => (cell, random_value(edit rng)))
  window = random_area(edit rng, sheet.extent.rows + 1, sheet.extent.columns + 1)
  expected = model.cells()
    .filter(cell => is_in(cell, window))
    .filter_map(cell => (cell, try model.outcome(cell, other => values[other])))

  expect sheet.resolve(window, cell => values[cell]) == Map.of_pairs(expected)

  property = pick(edit rng, ["fill", "bold", "lock"])
  settings =
    expected.filter_map(((cell, outcome)) => (cell, copy try outcome.properties.get(property)))
  expect sheet.resolve_property(window, property, cell => values[cell]) == Map.of_pairs(settings)
}

// Returns how often each cell is fetched when "lock" is asked for in each of `windows`.
fn fetch_counts(sheet: Sheet, windows: [Area], values: Map<Cell, Value>) -> Map<Cell, Int> {
  var counts = Map<Cell, Int>()
  for window in windows {
    _ = sheet.resolve_property(window, "lock", cell => {
      counts.increment(cell)
      values[cell]
    })
  }

  counts
}

// Each cell is asked about alone, so that another's tests can't excuse a fetch. The whole grid then
// has to cost just what its cells did.
fn expect_sparing(edit rng: Rng, sheet: Sheet, model: Model) {
  values = Map.of(model.cells(), cell => (cell, random_value(edit rng)))
  windows = model.cells().map(cell => area(cell.row, cell.row + 1, cell.column, cell.column + 1))
  for at, cell in model.cells() {
    worth = model.worth_fetching(cell, "lock", other => values[other])
    expect fetch_counts(sheet, [windows[at]], values).all((other, _) => worth.has(other))
  }

  expect fetch_counts(sheet, [sheet.extent.area()], values) == fetch_counts(sheet, windows, values)
}

type Unreadable { attempt: Int }

// Lists the locked cells, with a store that goes down after `working` fetches.
fn locks_until(
  sheet: Sheet,
  call: Call,
  values: Map<Cell, Value>,
  working: Int,
  edit attempts: Int,
) -> List<Cell> {
  attempts = 0
  call.cells_with(sheet, sheet.extent.area(), "lock", cell => {
    attempts += 1
    if attempts > working { fail Unreadable { attempt: attempts } }
    values[cell]
  })
}

// Whichever fetch is the first to fail, the call fails with it, and makes no other.
fn expect_failure_passed_on(edit rng: Rng, sheet: Sheet, model: Model) {
  values = Map.of(model.cells(), cell => (cell, random_value(edit rng)))
  for call in Call.all {
    var attempts = 0
    _ = locks_until(sheet, call, values, Int.max_value(), edit attempts)
    if attempts == 0 { continue }
    working = rng.below(attempts)
    expect locks_until(sheet, call, values, working, edit attempts) fails Unreadable { attempt }
      and attempt == working + 1
    expect attempts == working + 1
  }
}

fn expect_same(edit rng: Rng, sheet: Sheet, model: Model) {
  expect sheet.extent == model.extent() and sheet.rule_names() == model.rule_names()
  expect reopened(sheet) == sheet
  for name in sheet.rule_names() {
    expect_same_fragments(sheet, model, name)
    expect_same_rule(sheet, model, name)
    expect_round_trip(sheet, name)
  }

  window = random_area(edit rng, sheet.extent.rows + 1, sheet.extent.columns + 1)
  expect sheet.rule_names_in(window) == model.rule_names_in(window)
  expect_same_outcomes(edit rng, sheet, model)
}

test "a sheet agrees with the model after every edit" (seed: u64) {
  set_time_limit(120s)
  var rng = random.new(seed), sheet = Sheet(6, 5), model = Model(6, 5)
  for step in 0..36 {
    if step < 3 {
      add_rule(edit rng, "rule {step}", edit sheet, edit model)
    } else if rng.below(4) == 0 {
      edit_rules(edit rng, edit sheet, edit model)
    } else {
      edit_grid(edit rng, edit sheet, edit model)
    }

    expect_same(edit rng, sheet, model)
  }

  for name in model.rule_names() {
    sheet.remove_rule(name)
    model.remove_rule(name)
    expect_same(edit rng, sheet, model)
  }
}

// Every cell starts with references that cross both rows and columns, so they're often lost along
// one axis, moved or copied along the other, and then inherited.
test "a rule on the whole grid agrees with the model after every edit" (seed: u64) {
  set_time_limit(120s)
  var rng = random.new(seed), model = Model(5, 5)
  coordinates = [Coordinate.relative(-2), :relative(-1), :relative(1), :fixed(2)]
  sides = List.filled_by(2, _ => Operand.cell(Reference {
    row: pick(edit rng, coordinates),
    column: pick(edit rng, coordinates),
  }))

  rule = Rule {
    name: "a",
    areas: [area(0, 5, 0, 5)],
    conditions: [Condition { subject: sides[0], comparison: :not_equal, operand: sides[1] }],
  }

  var sheet = sheet_of(5, 5, [rule])
  model.add_rule(rule)
  for _ in 0..20 {
    edit_grid(edit rng, edit sheet, edit model)
    expect_same(edit rng, sheet, model)
  }
}

test "rules that are managed between edits agree with the model after every call" (seed: u64) {
  set_time_limit(120s)
  var rng = random.new(seed), sheet = Sheet(5, 5), model = Model(5, 5)
  for n in 0..2 { add_rule(edit rng, "rule {n}", edit sheet, edit model) }
  for _ in 0..30 {
    if rng.below(2) == 0 {
      manage_rules(edit rng, edit sheet, edit model)
    } else {
      edit_grid(edit rng, edit sheet, edit model)
    }

    expect_same(edit rng, sheet, model)
  }
}

// The rules overlap and stop others far more often than in the tests above.
test "asking for one property only fetches what could change its answer" (seed: u64) {
  set_time_limit(120s)
  var rng = random.new(seed), sheet = Sheet(4, 4), model = Model(4, 4)
  for n in 0..6 {
    var rule = random_rule(edit rng, "rule {n}", sheet)
    rule.stops = rng.below(4) > 0
    if rng.below(2) == 0 { rule.areas = [sheet.extent.area()] }
    sheet.add_rule(rule)
    model.add_rule(rule)
  }

  for _ in 0..4 {
    expect_sparing(edit rng, sheet, model)
    expect_failure_passed_on(edit rng, sheet, model)
    expect_same_outcomes(edit rng, sheet, model)
    edit_grid(edit rng, edit sheet, edit model)
  }
}
