// A slow sheet to compare the real one with. It has no rectangles and no offsets: each row and
// column has an identity, and each cell has its own conditions, pinned to those identities. So
// inserting and removing lines rewrites nothing.
import cellrules {
  Area, Axis, Cell, Comparison, Condition, Coordinate, Extent, Inherit, Needs, Operand, Outcome,
  Reference, Rule, Setting, Span, Value,
}

// How many lines beyond each edge have an identity, for references that point outside the grid.
const margin = 70

// The identities of one axis's lines, in order.
type Lines { ids: List<Int>, next_id: Int }

fn Lines.new(size: Int) -> Lines {
  Lines { ids: List.filled_by(size + 2 * margin, id => id), next_id: size + 2 * margin }
}

fn Lines.size(self) -> Int { @ids.size - 2 * margin }
fn Lines.id(self, line: Int) -> Int { @ids[line + margin] }
fn Lines.line(self, id: Int) -> Int? { (try @ids.find(id)) - margin }

// At an edge, the grid grows over the lines that were beyond it.
fn Lines.insert(edit self, at: Int, count: Int) {
  place = if at == @size() { @ids.size } else if at == 0 { 0 } else { at + margin }
  for _ in 0..count {
    @ids.insert(place, @next_id)
    @next_id += 1
  }
}

type Pin { id: Int, is_fixed: Bool }

fn Lines.pin(self, coordinate: Coordinate, from: Int) -> Pin {
  match coordinate {
    :fixed(line) => Pin { id: @id(line), is_fixed: true }
    :relative(offset) => Pin { id: @id(from + offset), is_fixed: false }
  }
}

fn Lines.coordinate(self, pin: Pin, from: Int) -> Coordinate? {
  line = try @line(pin.id)
  if pin.is_fixed { :fixed(line) } else { :relative(line - from) }
}

// The pin that line `to` gets by copying line `from` of the axis as it was `before`.
fn Lines.copied(self, pin: Pin, before: Lines, from: Int, to: Int) -> Pin {
  if before.coordinate(pin, from) is some(:relative(offset)) {
    @pin(:relative(offset), to)
  } else {
    pin
  }
}

type Side = constant(Value) | pinned(Pin, Pin) | lost
type PinnedCondition { subject: Side, comparison: Comparison, operand: Side }

// `anchors` has the given conditions as the first cell would pin them, for their fixed lines.
type ModelRule {
  given: Rule,
  anchors: List<PinnedCondition>,
  cells: Map<(Int, Int), List<PinnedCondition>>,
}

// The rules are in the order in which they got their priorities.
pub type Model { rows: Lines, columns: Lines, rules: List<ModelRule> }

pub fn Model.new(rows: Int, columns: Int) -> Model {
  Model { rows: Lines(rows), columns: Lines(columns), rules: [] }
}

pub fn Model.extent(self) -> Extent { Extent { rows: @rows.size(), columns: @columns.size() } }

pub fn Model.cells(self) -> List<Cell> {
  width = @columns.size()
  List.filled_by(@rows.size() * width, n => Cell { row: n / width, column: n % width })
}

fn Model.id(self, cell: Cell) -> (Int, Int) { (@rows.id(cell.row), @columns.id(cell.column)) }

fn Model.side(self, operand: Operand, cell: Cell) -> Side {
  match operand {
    :constant(value) => :constant(value)
    :cell(to) => :pinned(@rows.pin(to.row, cell.row), @columns.pin(to.column, cell.column))
    :lost => :lost
  }
}

fn Model.operand(self, side: Side, cell: Cell) -> Operand {
  match side {
    :constant(value) => :constant(value)
    :pinned(row, column) => :cell(Reference {
      row: @rows.coordinate(row, cell.row) else return :lost,
      column: @columns.coordinate(column, cell.column) else return :lost,
    })
    :lost => :lost
  }
}

fn Model.pinned(self, conditions: [Condition], cell: Cell) -> List<PinnedCondition> {
  conditions.map(condition => PinnedCondition {
    subject: @side(condition.subject, cell),
    comparison: condition.comparison,
    operand: @side(condition.operand, cell),
  })
}

pub fn Model.add_rule(edit self, rule: Rule) {
  var cells = Map<(Int, Int), List<PinnedCondition>>()
  for cell in @cells().filter(cell => rule.areas.any(area => is_in(cell, area))) {
    cells[@id(cell)] = @pinned(rule.conditions, cell)
  }

  anchors = @pinned(rule.conditions, Cell { row: 0, column: 0 })
  @rules.push(ModelRule { given: rule, anchors, cells })
}

fn Model.position(self, name: Str) -> Int {
  @rules.find_where(rule => rule.given.name == name) else panic("no rule")
}

// Reads a rule back, with an area for each of its cells.
pub fn Model.rule(self, name: Str) -> Rule {
  rule = @rules[@position(name)]
  Rule {
    ..rule.given,
    areas: @cells().filter(cell => rule.cells.has(@id(cell))).map(cell => Area {
      rows: Span(cell.row, cell.row + 1),
      columns: Span(cell.column, cell.column + 1),
    }),
    conditions: List.filled_by(rule.anchors.size, n => {
      given = rule.given.conditions[n]
      Condition {
        subject: @read_side(given.subject, rule.anchors[n].subject),
        comparison: given.comparison,
        operand: @read_side(given.operand, rule.anchors[n].operand),
      }
    }),
  }
}

fn Model.read_side(self, given: Operand, anchor: Side) -> Operand {
  (:cell(to), :pinned(row, column)) = (given, anchor) else return given
  :cell(Reference {
    row: if row.is_fixed { :fixed(@rows.line(row.id) else return :lost) } else { to.row },
    column: if column.is_fixed {
      :fixed(@columns.line(column.id) else return :lost)
    } else {
      to.column
    },
  })
}

pub fn Model.remove_rule(edit self, name: Str) { @rules.retain(rule => rule.given.name != name) }

pub fn Model.rule_names(self) -> List<Text> {
  @rules.sorted_by(rule => -rule.given.priority).map(rule => rule.given.name)
}

pub fn Model.rule_names_in(self, area: Area) -> List<Text> {
  cells = @cells().filter(cell => is_in(cell, area))
  @rule_names().filter(name => cells.any(cell => @conditions(name, cell) is not none))
}

pub fn Model.set_priority(edit self, name: Str, priority: Int) {
  var rule = @rules.remove(@position(name))
  rule.given.priority = priority
  @rules.push(rule)
}

// Adds the new rule beside the old one, hands over the kept references, and removes the old one.
pub fn Model.change_rule(edit self, name: Str, rule: Rule, like: Cell?) {
  at = @position(name)
  read = @rule(name).conditions
  @add_rule(rule)
  var changed = @rules.remove(@rules.size - 1)

  // To see what a gained cell gets, the named cell is copied onto it in a scratch model.
  var scratch = copy self
  for cell in @cells().filter(cell => changed.cells.has(@id(cell))) {
    id = @id(cell)
    if like is some(from) and not @rules[at].cells.has(id) { scratch.copy_cell(self, from, cell) }
    before = scratch.rules[at].cells.get(id) else continue
    given = changed.cells[id]
    changed.cells[id] = List.filled_by(given.size, n => PinnedCondition {
      subject: kept_side(rule.conditions[n].subject, read, before) else given[n].subject,
      comparison: given[n].comparison,
      operand: kept_side(rule.conditions[n].operand, read, before) else given[n].operand,
    })
  }

  place = if @rules[at].given.priority == rule.priority { at } else { @rules.size - 1 }
  _ = @rules.remove(at)
  @rules.insert(place, changed)
}

// What a cell had for the reference that read as `operand`. A sheet looks for the first of those,
// and this for the last.
fn kept_side(operand: Operand, read: [Condition], before: [PinnedCondition]) -> Side? {
  for n, condition in reverse read {
    if condition.operand == operand { return before[n].operand }
    if condition.subject == operand { return before[n].subject }
  }

  none
}

pub fn Model.clear_rule(edit self, name: Str, area: Area) {
  at = @position(name)
  for cell in @cells().filter(cell => is_in(cell, area)) {
    id = @id(cell)
    _ = @rules[at].cells.swap_remove(id)
  }
}

pub fn Model.insert(edit self, axis: Axis, at: Int, count: Int, inherit: Inherit) {
  before = copy self
  edit lines = if axis is :rows { @rows } else { @columns }
  size = lines.size()
  lines.insert(at, count)
  if inherit is :nothing or size == 0 { return }

  from = if at == size or (inherit is :previous and at > 0) { at - 1 } else { at }
  for cell in @cells().filter(cell => at <= cell.line(axis) < at + count) {
    neighbor = if axis is :rows {
      Cell { ..cell, row: from }
    } else {
      Cell { ..cell, column: from }
    }

    @copy_cell(before, neighbor, cell)
    for index in 0..@rules.size { @renew_cell(index, cell, axis) }
  }
}

// A duplicate has its original's rules, and looks as far along the axis as each was written to.
pub fn Model.duplicate(edit self, axis: Axis, from: Int, at: Int) {
  @insert(axis, at, 1, :nothing)
  all = @extent().area()
  original = if from < at { from } else { from + 1 }
  added = all.with_span(axis, Span(at, at + 1))
  @copy_cells(all.with_span(axis, Span(original, original + 1)), Cell {
    row: added.rows.start,
    column: added.columns.start,
  })

  for name in @rule_names() { @repair_rule(name, added, axis) }
}

pub fn Model.repair_rule(edit self, name: Str, area: Area, axis: Axis) {
  for cell in @cells().filter(cell => is_in(cell, area)) {
    @renew_cell(@position(name), cell, axis)
  }
}

// Pins a cell's relative rows, or columns, as one of its rules was written.
fn Model.renew_cell(edit self, index: Int, cell: Cell, axis: Axis) {
  id = @id(cell)
  conditions = @rules[index].cells.get(id) else return
  written = @rules[index].given.conditions
  @rules[index].cells[id] = List.filled_by(written.size, n => PinnedCondition {
    subject: @renewed(conditions[n].subject, written[n].subject, cell, axis),
    comparison: written[n].comparison,
    operand: @renewed(conditions[n].operand, written[n].operand, cell, axis),
  })
}

fn Model.renewed(self, side: Side, written: Operand, cell: Cell, axis: Axis) -> Side {
  :pinned(row, column) = side else return side
  if written is :lost { return side }  // It was given back after its fixed line was removed.
  :cell(to) = written else panic("only a reference is pinned")
  match axis {
    :rows if to.row is :relative(_) => :pinned(@rows.pin(to.row, cell.row), column)
    :columns if to.column is :relative(_) => :pinned(row, @columns.pin(to.column, cell.column))
    else => side
  }
}

pub fn Model.remove(edit self, axis: Axis, at: Int, count: Int) {
  edit lines = if axis is :rows { @rows } else { @columns }
  lines.ids.remove_range(at + margin, at + margin + count)
}

pub fn Model.copy_cells(edit self, source: Area, to: Cell) {
  before = copy self
  for from in @cells().filter(cell => is_in(cell, source)) {
    row = to.row + from.row - source.rows.start
    @copy_cell(before, from, Cell { row, column: to.column + from.column - source.columns.start })
  }
}

fn Model.copy_cell(edit self, before: Model, from: Cell, to: Cell) {
  id = @id(to)
  for index, rule in before.rules {
    _ = @rules[index].cells.swap_remove(id)
    conditions = rule.cells.get(before.id(from)) else continue
    @rules[index].cells[id] = conditions.map(condition => PinnedCondition {
      subject: @copied(condition.subject, before, from, to),
      comparison: condition.comparison,
      operand: @copied(condition.operand, before, from, to),
    })
  }
}

fn Model.copied(self, side: Side, before: Model, from: Cell, to: Cell) -> Side {
  :pinned(row, column) = side else return side
  :pinned(
    @rows.copied(row, before.rows, from.row, to.row),
    @columns.copied(column, before.columns, from.column, to.column),
  )
}

// The conditions that a rule has at a cell, or none if it doesn't cover the cell.
pub fn Model.conditions(self, name: Str, cell: Cell) -> List<Condition>? {
  rule = try @rules.first_where(rule => rule.given.name == name)
  (try rule.cells.get(@id(cell))).map(condition => Condition {
    subject: @operand(condition.subject, cell),
    comparison: condition.comparison,
    operand: @operand(condition.operand, cell),
  })
}

// Returns none if no rule matches.
pub fn Model.outcome(self, cell: Cell, value_at: fn(Cell) -> Value) -> Outcome? {
  var matching = @rules.filter(rule => @matches(rule, cell, value_at)).map(rule => rule.given)
  if matching.is_empty() { return none }
  matching.sort_by(rule => -rule.priority)
  stop = matching.find_where(rule => rule.stops)
  if stop is some(last) { matching.truncate(last + 1) }

  var outcome = Outcome { stopped_by: stop.map(last => copy matching[last].name) }
  for rule in reverse matching {
    for property, value in rule.sets {
      outcome.properties[property] = Setting { value, rule: rule.name }
    }
  }

  outcome
}

fn Model.matches(self, rule: ModelRule, cell: Cell, value_at: fn(Cell) -> Value) -> Bool {
  conditions = rule.cells.get(@id(cell)) else return false
  holding = conditions.count(condition => {
    a = @value(condition.subject, value_at) else return false
    b = @value(condition.operand, value_at) else return false
    true_comparisons(a, b).has(condition.comparison)
  })

  if rule.given.needs is :all { holding == conditions.size } else { holding > 0 }
}

fn Model.value(self, side: Side, value_at: fn(Cell) -> Value) -> Value? {
  if side is :constant(value) { return value }
  value_at(try @target(side))
}

fn Model.target(self, side: Side) -> Cell? {
  :pinned(row_pin, column_pin) = side else return none
  row = try @rows.line(row_pin.id)
  column = try @columns.line(column_pin.id)
  if not (0 <= row < @rows.size() and 0 <= column < @columns.size()) { return none }
  Cell { row, column }
}

// The cells that may be fetched to find one property of `cell`. A rule's are among them if, with
// the earlier rules' real results, some results for it and the later ones make it decide the
// answer.
pub fn Model.worth_fetching(
  self,
  cell: Cell,
  property: Str,
  value_at: fn(Cell) -> Value,
) -> Set<Cell> {
  id = @id(cell)
  rules = @rules.filter(rule => rule.cells.has(id)).sorted_by(rule => -rule.given.priority)
  real = rules.map(rule => @matches(rule, cell, value_at))
  possible = combinations(rules.map(rule => @possible_matches(rule.cells[id], rule.given.needs)))
  var worth = Set<Cell>()
  for at, rule in rules {
    matters = possible.any(results => {
      flipped = results[..at] + [not results[at]] + results[at + 1..]
      results[..at] == real[..at]
        and possible.has(flipped)
        and responsible(rules, results, property) != responsible(rules, flipped, property)
    })

    for condition in rule.cells[id] {
      if matters and @possible_results(condition).has(true) {
        worth.extend([condition.subject, condition.operand].filter_map(side => @target(side)))
      }
    }
  }

  worth
}

// Which rule gives `property`, if `results` says which ones match.
fn responsible(rules: [ModelRule], results: [Bool], property: Str) -> Int? {
  for at, rule in rules {
    if results[at] and rule.given.sets.has(property) { return at }
    if results[at] and rule.given.stops { return none }
  }

  none
}

fn Model.possible_matches(self, conditions: [PinnedCondition], needs: Needs) -> List<Bool> {
  results = combinations(conditions.map(condition => @possible_results(condition)))
  Set.of(results.map(held => if needs is :all { not held.has(false) } else { held.has(true) }))
    .keys()
}

// A condition on a cell's value could go either way.
fn Model.possible_results(self, condition: PinnedCondition) -> List<Bool> {
  a = @value(condition.subject, _ => :blank) else return [false]
  b = @value(condition.operand, _ => :blank) else return [false]
  if condition.subject is :pinned(_, _) or condition.operand is :pinned(_, _) {
    return [false, true]
  }

  [true_comparisons(a, b).has(condition.comparison)]
}

// Lists every way to take one item from each of `choices`.
fn combinations(choices: [List<Bool>]) -> List<List<Bool>> {
  var ways: List<List<Bool>> = [[]]
  for choice in choices {
    ways = ways.flat_map(way => choice.map(item => way + [item]))
  }

  ways
}

// Lists the comparisons that hold, in the order in which they're declared.
pub fn true_comparisons(left: Value, right: Value) -> List<Comparison> {
  match (left, right) {
    (:number(a), :number(b)) if not a.is_nan() and not b.is_nan() =>
      by_sign(Int(a > b) - Int(a < b))
    (:text(a), :text(b)) => {
      var holding = by_sign(first_difference(a.bytes, b.bytes))
      if is_part(b.bytes, a.bytes) { holding.push(:contains) }
      holding
    }
    (:boolean(a), :boolean(b)) if a == b => [:equal]
    (:blank, :blank) => [:equal]
    else => [:not_equal]
  }
}

fn by_sign(difference: Int) -> List<Comparison> {
  if difference < 0 { return [:not_equal, :less, :at_most] }
  if difference > 0 { return [:not_equal, :greater, :at_least] }
  [:equal, :at_most, :at_least]
}

fn first_difference(a: [u8], b: [u8]) -> Int {
  for at in 0..min(a.size, b.size) {
    if a[at] != b[at] { return Int(a[at]) - Int(b[at]) }
  }

  a.size - b.size
}

fn is_part(part: [u8], whole: [u8]) -> Bool {
  for at in 0..=whole.size - part.size {
    if whole[at..at + part.size] == part { return true }
  }

  false
}

pub fn is_in(cell: Cell, area: Area) -> Bool {
  area.rows.start <= cell.row < area.rows.end
    and area.columns.start <= cell.column < area.columns.end
}
