// Conditional rules over the cells of a grid, such as a planner's highlights and locks.
//
// A Sheet holds the rules and the grid's size. You keep the cells' values, and tell the Sheet about
// each row or column that you insert, remove or copy.

pub module

// That file defines the words in the claims below, such as `is_with_insertion`.
part words

// The stricter `must not panic` would also ask for a proof of each caller's `value_at`.
must only panic explicitly

// Without this, `stet add` doesn't use the proof that planning ends, and warns of that loop.
must terminate

import bytes
import ./core/conditions
import ./core/grid
import ./core/outcomes { is_source_of }
import ./core/pastes { Paste, is_pasted }
import ./core/pieces { covers }
import ./core/properties
import ./core/references
import ./core/rejoining { rejoined }
import ./core/rules { PlacedRule, differ_only_in_region }
import ./core/saving { Saved }
import ./core/shifts { Shift, one_range_is_a_block }
import ./core/splices { Splice }
import ./core/values

pub const max_lines = grid.max_lines

pub type Area = grid.Area
pub type Axis = grid.Axis
pub type Cell = grid.Cell
pub type Extent = grid.Extent
pub type Index = grid.Index
pub type Span = grid.Span

pub type Comparison = values.Comparison
pub type Condition = conditions.Condition
pub type Coordinate = references.Coordinate
pub type Needs = conditions.Needs
pub type Offset = references.Offset
pub type Operand = conditions.Operand
pub type Reference = references.Reference
pub type Value = values.Value

pub type Fragment = rules.Fragment
pub type Outcome = outcomes.Outcome
pub type Rule = rules.Rule
pub type Setting = outcomes.Setting

// Which neighbor inserted lines get their rules from. At an edge of the grid there's only one
// neighbor, and both `previous` and `next` mean that one.
pub type Inherit = previous | next | nothing

// Why a call was refused. A call that's refused changes nothing.
pub type Problem =
  | name_in_use(Text)
  | no_such_rule(Text)
  | not_a_sheet
  | not_in_rule(Cell)
  | outside_grid
  | too_many_lines

Problem is Shown {
  fn text(self) -> Text {
    match self {
      :name_in_use(name) => "there's already a rule called {name}"
      :no_such_rule(name) => "there's no rule called {name}"
      :not_a_sheet => "that data isn't a saved sheet, or has been damaged"
      :not_in_rule(cell) => "the cell at row {cell.row}, column {cell.column} isn't in the rule"
      :outside_grid => "those rows or columns aren't all inside the grid"
      :too_many_lines => "a grid can have at most {max_lines} rows, and as many columns"
    }
  }
}

// The rules are kept in the order in which they apply.
pub type Sheet { pub readonly extent: Extent, rules: List<PlacedRule> }
  claim every i, later in @rules {
    every earlier in @rules[..i] {
      earlier.priority >= later.priority and earlier.name != later.name
    }
  }
  claim every rule in @rules { rule.is_valid(@extent) }

pub fn Sheet.new(rows: Index, columns: Index) -> Sheet {
  Sheet { extent: Extent { rows, columns }, rules: [] }
}

// Returns the whole sheet as bytes, for `Sheet.load`. Saving what `rule` returns isn't a
// substitute, since that leaves out what the edits have made of each cell's references.
pub fn Sheet.save(self) -> List<u8> { bytes.encode(Saved { extent: @extent, rules: copy @rules }) }

// Returns the sheet that `save` made `data` of. Data that's cut short is refused, and so is any
// that breaks a rule that every sheet keeps.
pub fn Sheet.load(data: [u8]) -> Sheet fails Problem {
  saved = bytes.try_decode<Saved>(data) else fail :not_a_sheet
  if not saved.is_sheet() { fail :not_a_sheet }
  Sheet { extent: saved.extent, rules: take saved.rules }
}

// Adds a rule. Among rules of the same priority, it comes last.
pub fn Sheet.add_rule(edit self, take rule: Rule) fails Problem {
  claim succeeds
    == (not (old self).has_rule(old rule.name)
      and every area in old rule.areas { @extent.encloses(area) })
  claim if succeeds { @is_with_rule(old self, old rule) } else { identical(self, old self) }
  claim @extent == old @extent

  if @rules.any(other => other.name == rule.name) { fail :name_in_use(rule.name) }
  if not rule.areas.all(area => @extent.encloses(area)) { fail :outside_grid }
  @place(PlacedRule.of(rule))
}

pub fn Sheet.remove_rule(edit self, name: Str) fails Problem {
  claim succeeds == (old self).has_rule(name)
  claim if (old self).index_of(name) is some(at) {
    identical(@rules, (old @rules).without(at))
  } else {
    identical(self, old self)
  }

  claim @extent == old @extent

  _ = @rules.remove(@position(name))
}

// Gives a rule a new priority. Among rules of that priority, it comes last.
pub fn Sheet.set_priority(edit self, name: Str, priority: Int) fails Problem {
  claim succeeds == (old self).has_rule(name)
  claim if (old self).index_of(name) is some(at) {
    identical(@rules, with_rule((old @rules).without(at), PlacedRule {
      ..(old @rules)[at],
      priority,
    }))
  } else {
    identical(self, old self)
  }

  claim @extent == old @extent

  var rule = @rules.remove(@position(name))
  rule.priority = priority
  @place(rule)
}

// Replaces the rule that's called `name`. It keeps its place, unless its priority differs.
//
// A reference is kept if it equals one that `rule(name)` has. In the cells that stay in the rule,
// it remains what the edits have made of it. Any other reference is as given, and so are all of
// those in the cells that the rule gains. But if `like` is a cell of the old rule, gained cells get
// its kept references, as a copy of it would.
pub fn Sheet.change_rule(edit self, name: Str, take rule: Rule, like: Cell? = none) fails Problem {
  claim succeeds == (old self).accepts_change(name, old rule, like)
  claim if succeeds {
    @is_with_change(old self, name, old rule, like)
  } else {
    identical(self, old self)
  }

  claim @extent == old @extent

  at = @position(name)
  if rule.name != name and @rules.any(other => other.name == rule.name) {
    fail :name_in_use(rule.name)
  }

  if not rule.areas.all(area => @extent.encloses(area)) { fail :outside_grid }
  if like is some(cell) and @rules[at].links_at(cell) is none { fail :not_in_rule(cell) }

  changed = @rules[at].changed_to(rule, like)
  if changed.priority == @rules[at].priority {
    @rules[at] = changed
  } else {
    _ = @rules.remove(at)
    @place(changed)
  }
}

// Takes the cells of `area` out of one rule, which stays in the sheet even if it has no others.
pub fn Sheet.clear_rule(edit self, name: Str, area: Area) fails Problem {
  claim succeeds == ((old self).has_rule(name) and @extent.encloses(area))
  claim if fails { identical(self, old self) }
  claim if succeeds {
    @is_same_but_for(old self, name) and every i, rule in old @rules {
      if rule.name == name { @rules[i].is_cleared(rule, area) }
    }
  }

  at = @position(name)
  if not @extent.encloses(area) { fail :outside_grid }
  @rules[at].clear(area)
}

// Takes the cells of `area` out of every rule.
pub fn Sheet.clear(edit self, area: Area) fails Problem {
  claim succeeds == @extent.encloses(area)
  claim if fails { identical(self, old self) }
  claim @extent == old @extent and @rules.size == (old @rules).size
  claim if succeeds {
    every i, rule in old @rules { @rules[i].is_cleared(rule, area) }
  }

  if not @extent.encloses(area) { fail :outside_grid }
  for edit rule in @rules { rule.clear(area) }
}

// Gives each of a rule's cells in `area` the references that a new row would inherit from it, or a
// new column. So a relative coordinate along `axis` is as written again, even if it was lost.
pub fn Sheet.repair_rule(edit self, name: Str, area: Area, axis: Axis) fails Problem {
  claim succeeds == ((old self).has_rule(name) and @extent.encloses(area))
  claim if fails { identical(self, old self) }
  claim if succeeds {
    @is_same_but_for(old self, name) and every i, rule in old @rules {
      if rule.name == name { @rules[i].is_repaired(rule, area, axis) }
    }
  }

  at = @position(name)
  if not @extent.encloses(area) { fail :outside_grid }
  @rules[at].repair(area, axis)
}

// Lists the rules in the order in which they apply.
pub fn Sheet.rule_names(self) -> List<Text> { @rules.map(rule => rule.name) }

// Lists the rules that cover any cell of `area`, in the same order. It may reach past the grid.
pub fn Sheet.rule_names_in(self, area: Area) -> List<Text> {
  claim every name: Text {
    result.has(name) == any rule in @rules {
      rule.name == name and any cell: Cell { area.has(cell) and covers(rule.pieces, cell) }
    }
  }

  @rules.filter_map(rule => if rule.covers_any_of(area) { copy rule.name } else { none })
}

// Returns a rule in the form in which rules are added. Its offsets are as written, whatever the
// edits have made of them in its cells. Its fixed lines have followed the edits, and a side whose
// fixed line is gone is `:lost`. So it's no way to save a sheet, which is what `save` is for.
pub fn Sheet.rule(self, name: Str) -> Rule fails Problem {
  claim succeeds == @has_rule(name)
  claim if succeeds {
    result.name == name
      and (any rule in @rules { rule.reads_as(result) })
      and every area in result.areas { @extent.encloses(area) }
  }

  @rules[@position(name)].as_written()
}

// Returns a rule's region and conditions as the edits so far have left them. No two fragments have
// the same conditions, and no two areas overlap. A rule whose cells are all gone has no fragments.
pub fn Sheet.fragments(self, name: Str) -> List<Fragment> fails Problem {
  @rules[@position(name)].fragments()
}

// Returns the properties and responsible rules of each cell in `window` that some rule matches. The
// window may reach past the grid. `value_at` is asked about the cells that the tests refer to,
// which are always in the grid but may be outside the window. If it fails, so does this call, at
// once.
pub fn Sheet.resolve<E>(
  self,
  window: Area,
  value_at: fn(Cell) -> Value fails E,
) -> Map<Cell, Outcome> fails E {
  claim if succeeds {
    every cell: Cell {
      if window.has(cell) {
        outcomes.is_outcome(result.get(cell), @rules, cell, @extent, value_at)
      } else {
        not result.has(cell)
      }
    }
  }

  outcomes.resolve(@rules, window, @extent, value_at)
}

// Returns the value and responsible rule of each cell in `window` that has `property`, as `resolve`
// would. It only works on the cells that are covered by a rule that sets the property, and only
// asks `value_at` for a test that could change a cell's answer. If that fails, so does this call.
pub fn Sheet.resolve_property<E>(
  self,
  window: Area,
  property: Str,
  value_at: fn(Cell) -> Value fails E,
) -> Map<Cell, Setting> fails E {
  claim if succeeds {
    every cell: Cell {
      if window.has(cell) {
        properties.is_setting(result.get(cell), @rules, property, cell, @extent, value_at)
      } else {
        not result.has(cell)
      }
    }
  }

  properties.settings(@rules, window, property, @extent, value_at)
}

// Inserts `count` rows or columns, the first of which is then at `at`. Every existing cell keeps
// its rules, and its tests keep the cells that they refer to. A new row's references look as many
// rows away as their rule was written to, in the same columns as its neighbor's, and a new column's
// do the reverse.
pub fn Sheet.insert(edit self, axis: Axis, at: Index, count: Index, inherit: Inherit = :previous)
    fails Problem {
  claim succeeds == (at <= old @extent.lines(axis) and old @extent.lines(axis) + count <= max_lines)
  claim if succeeds {
    @is_with_insertion(old self, axis, at, count, inherit.line(at, old @extent.lines(axis)))
  } else {
    identical(self, old self)
  }

  @insert_like(axis, at, count, inherit.line(at, @extent.lines(axis)))
}

// Inserts one row or column, which is then at `at`, with the rules of the one that's at `from`
// before the call. Its references are those that a new line would inherit from that one.
pub fn Sheet.duplicate(edit self, axis: Axis, from: Index, at: Index) fails Problem {
  spec size = old @extent.lines(axis)

  claim succeeds == (from < size and at <= size and size < max_lines)
  claim if succeeds {
    @is_with_insertion(old self, axis, at, 1, from)
  } else {
    identical(self, old self)
  }

  if from >= @extent.lines(axis) { fail :outside_grid }
  @insert_like(axis, at, 1, from)
}

// The new lines inherit from the one that's at `model` before the call, if there is one.
fn Sheet.insert_like(edit self, axis: Axis, at: Index, count: Index, model: Index?) fails Problem {
  claim succeeds == (at <= old @extent.lines(axis) and old @extent.lines(axis) + count <= max_lines)
  claim if succeeds {
    @is_with_insertion(old self, axis, at, count, model)
  } else {
    identical(self, old self)
  }

  size = @extent.lines(axis)
  if at > size { fail :outside_grid }
  if count > max_lines - size { fail :too_many_lines }

  for edit rule in @rules { rule.insert(axis, Span(at, at + count), model, @extent) }
  @extent = @extent.with_lines(axis, size + count)
}

// Removes `count` rows or columns, starting with the one at `at`. A reference to a removed cell is
// lost, and every other one keeps its cell.
pub fn Sheet.remove(edit self, axis: Axis, at: Index, count: Index) fails Problem {
  claim succeeds == (at + count <= old @extent.lines(axis))
  claim if succeeds {
    (old self).is_with_more_lines(self, axis, at, count)
  } else {
    identical(self, old self)
  }

  claim if succeeds { @is_without_lines(old self, axis, [Span(at, at + count)]) }

  lines = @lines(axis, at, count)
  @remove_ranges(axis, [lines])
  proof one_range_is_a_block(axis, lines)
}

// Removes all the rows or columns that are in any of `ranges`, and leaves the sheet that removing
// them one at a time would. The ranges are positions from before the call. They may be in any
// order, and may touch, overlap or be empty.
pub fn Sheet.remove_ranges(edit self, axis: Axis, ranges: [Span]) fails Problem {
  claim succeeds == every range in ranges { range.end <= old @extent.lines(axis) }
  claim if succeeds { @is_without_lines(old self, axis, ranges) } else { identical(self, old self) }

  size = @extent.lines(axis)
  if ranges.any(range => range.end > size) { fail :outside_grid }

  splice = Splice.removal(axis, ranges)
  for edit rule in @rules { rule.remove(splice, @extent) }
  @extent = @extent.with_lines(axis, splice.removed.moved(size))
}

// Replaces the rules of `count` rows or columns, starting at `to`, with those of the ones starting
// at `from`. Don't insert a row and copy onto it to duplicate one, since the insertion can stretch
// the offsets that are then copied. Call `duplicate`.
pub fn Sheet.copy_lines(edit self, axis: Axis, from: Index, count: Index, to: Index) fails Problem {
  claim succeeds == (max(from, to) + count <= @extent.lines(axis))
  claim if fails { identical(self, old self) }
  claim if succeeds {
    match axis {
      :rows => @is_copied(
        old self,
        Area { rows: Span(from, from + count), columns: Span(0, @extent.columns) },
        Cell { row: to, column: 0 },
      )
      :columns => @is_copied(
        old self,
        Area { rows: Span(0, @extent.rows), columns: Span(from, from + count) },
        Cell { row: 0, column: to },
      )
    }
  }

  source = @extent.area().with_span(axis, @lines(axis, from, count))
  @copy_cells(
    source,
    if axis is :rows { Cell { row: to, column: 0 } } else { Cell { row: 0, column: to } },
  )
}

// Gives the rectangle that starts at `to` the rules of `source`, in place of its own. A relative
// reference keeps its offset, and a fixed one keeps its cell. The two rectangles may overlap.
pub fn Sheet.copy_cells(edit self, source: Area, to: Cell) fails Problem {
  claim succeeds
    == (@extent.encloses(source)
      and to.row + source.rows.size() <= @extent.rows
      and to.column + source.columns.size() <= @extent.columns)
  claim if succeeds { @is_copied(old self, source, to) } else { identical(self, old self) }

  paste = Paste.of(source, to, @extent) else fail :outside_grid
  for edit rule in @rules { rule.pieces = rejoined(paste.apply(rule.pieces)) }
}

fn Sheet.lines(self, axis: Axis, at: Index, count: Index) -> Span fails Problem {
  if at + count > @extent.lines(axis) { fail :outside_grid }
  Span(at, at + count)
}

// The line whose rules are inherited by lines that are inserted at `at`, among `size` others.
fn Inherit.line(self, at: Index, size: Index) -> Index? {
  if size == 0 { return none }
  match self {
    :previous => max(at - 1, 0)
    :next => min(at, size - 1)
    :nothing => none
  }
}

fn Sheet.position(self, name: Str) -> Size fails Problem {
  claim if succeeds { result < @rules.size }

  @rules.find_where(rule => rule.name == name) else fail :no_such_rule(name)
}

fn Sheet.place(edit self, take rule: PlacedRule) {
  proved require not @has_rule(rule.name), rule.is_valid(@extent)

  claim identical(@rules, with_rule(old @rules, old rule))
  claim @extent == old @extent

  at = @rules.find_where(other => other.priority < rule.priority) else @rules.size
  @rules.insert(at, rule)
}
