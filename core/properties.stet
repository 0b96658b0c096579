// What the rules give a window's cells for one property, from as few of their values as will do.
import ./cellsets { CellSet }
import ./conditions { Test }
import ./grid { Area, Cell, Extent }
import ./pieces { Piece, covers }
import ./references { Link }
import ./regions
import ./rules { PlacedRule, Setting }
import ./values { Value }

// Returns the setting of each cell in the window that has `property`. It goes a rule at a time, and
// a cell is open until a rule sets the property there or stops.
pub fn settings(
  rules: [PlacedRule],
  window: Area,
  property: Str,
  extent: Extent,
  value_at: fn(Cell) -> Value,
) -> Map<Cell, Setting> {
  proved require every rule in rules { rule.has_every_reference() }

  claim every cell: Cell {
    if window.has(cell) {
      is_setting(result.get(cell), rules, property, cell, extent, value_at)
    } else {
      not result.has(cell)
    }
  }

  candidates = Candidates.of(rules, window, property)
  var open = last_chances(rules, property, candidates, extent), found = Map<Cell, Setting>()
  spec chances = open
  for at, rule in rules {
    invariant every cell: Cell {
      if window.has(cell) {
        is_progress(
          found.get(cell),
          open.get(cell),
          chances.get(cell),
          rules,
          at,
          property,
          cell,
          extent,
          value_at,
        )
      } else {
        not found.has(cell) and not open.has(cell)
      }
    }

    spec was_open = open
    spec was_found = found
    if rule.sets.has(property) or rule.stops {
      matched = candidates.matching(rule, at, open, extent, value_at)
      close(matched, rule, property, edit open, edit found)
    }

    prove every cell: Cell {
      if window.has(cell) {
        is_progress(
          found.get(cell),
          open.get(cell),
          chances.get(cell),
          rules,
          at + 1,
          property,
          cell,
          extent,
          value_at,
        )
      }
    } by {
      one_more_rule(
        was_found.get(cell),
        found.get(cell),
        was_open.get(cell),
        open.get(cell),
        chances.get(cell),
        rules,
        at,
        property,
        cell,
        extent,
        value_at,
      )
    }
  }

  found
}

// Closes the cells that `rule` matched, and gives them its setting, if it has one.
fn close(
  matched: [Cell],
  rule: PlacedRule,
  property: Str,
  edit open: Map<Cell, Size>,
  edit found: Map<Cell, Setting>,
) {
  claim every cell: Cell {
    is_step(
      (old found).get(cell),
      found.get(cell),
      (old open).get(cell),
      open.get(cell),
      rule,
      property,
      matched.has(cell),
    )
  }

  for at, closed in matched {
    invariant every cell: Cell {
      is_step(
        (old found).get(cell),
        found.get(cell),
        (old open).get(cell),
        open.get(cell),
        rule,
        property,
        matched[..at].has(cell),
      )
    }

    open.swap_remove(closed)
    if rule.sets.get(property) is some(value) { found[closed] = Setting { value, rule: rule.name } }
  }
}

// Returns, for each cell that might get the property, the position of the last rule that might give
// it. After that rule there's nothing left to stop. No value is needed to find it.
fn last_chances(
  rules: [PlacedRule],
  property: Str,
  candidates: Candidates,
  extent: Extent,
) -> Map<Cell, Size> {
  proved require every rule in rules { rule.has_every_reference() }

  claim every cell: Cell {
    if candidates.has(cell) {
      is_last_chance(result.get(cell), rules, rules.size, property, cell, extent)
    } else {
      not result.has(cell)
    }
  }

  var last = Map<Cell, Size>(), barred = Set<Cell>()
  for at, rule in rules {
    invariant every cell: Cell {
      if candidates.has(cell) {
        is_last_chance(last.get(cell), rules, at, property, cell, extent)
          and barred.has(cell) == is_barred(rules, at, property, cell, extent)
      } else {
        not last.has(cell)
      }
    }

    if rule.sets.has(property) {
      put_all(
        candidates.able_to_match(rule, extent).filter(cell => not barred.has(cell)),
        at,
        edit last,
      )
    } else if rule.stops and rule.condition.must_pass() {
      barred.extend(candidates.able_to_match(rule, extent))
    }
  }

  last
}

fn put_all(cells: [Cell], position: Size, edit last: Map<Cell, Size>) {
  claim every cell: Cell {
    last.get(cell) == if cells.has(cell) { some(position) } else { (old last).get(cell) }
  }

  for cell in cells { last[cell] = position }
}

// Whether the cell is open, and the rule at `at` isn't past its last chance.
pub fn is_due(open: Map<Cell, Size>, cell: Cell, at: Size) -> Bool {
  open.get(cell) is some(last) and at <= last
}

// The cells of a window that are covered by a rule that sets the property. Other rules' cells are
// only ever looked for among these, since they may be far too many to list.
type Candidates { window: Area, cells: CellSet }

fn Candidates.of(rules: [PlacedRule], window: Area, property: Str) -> Candidates {
  claim result.window == window
  claim every cell: Cell {
    result.cells.has(cell) == (window.has(cell) and has_setter(rules, property, cell))
  }

  var cells = Set<Cell>()
  for at, rule in rules {
    invariant every cell: Cell {
      cells.has(cell) == (window.has(cell) and has_setter(rules[..at], property, cell))
    }

    if rule.sets.has(property) { cells.extend(visible_cells(rule.pieces, window)) }
  }

  Candidates { window, cells: CellSet.of(cells) }
}

fn visible_cells(pieces: [Piece], window: Area) -> List<Cell> {
  claim every cell: Cell {
    result.has(cell) == (window.has(cell) and covers(pieces, cell))
  }

  regions.inside(pieces, window).flat_map(piece => piece.area.cells())
}

// An area that's outside the window costs one comparison, and no search.
fn Candidates.inside(self, area: Area) -> List<Cell> {
  claim every cell: Cell { result.has(cell) == (@has(cell) and area.has(cell)) }

  @cells.inside(area.overlap(@window) else return [])
}

fn Candidates.able_to_match(self, rule: PlacedRule, extent: Extent) -> List<Cell> {
  proved require rule.has_every_reference()

  claim every cell: Cell {
    result.has(cell) == (@has(cell) and might_match(rule, cell, extent))
  }

  rule.pieces.flat_map(piece => {
    able_to_pass(@inside(piece.area), rule.condition, piece.references, extent)
  })
}

fn able_to_pass(cells: [Cell], condition: Test, references: [Link], extent: Extent) -> List<Cell> {
  proved require condition.fits(references)

  claim every cell: Cell {
    result.has(cell) == (cells.has(cell) and condition.is_possible(cell, references, extent))
  }

  cells.filter(cell => condition.can_pass(cell, references, extent))
}

// Tests `rule`, whose position is `at`, in the cells where it's due. Lists those that it matches.
fn Candidates.matching(
  self,
  rule: PlacedRule,
  at: Size,
  open: Map<Cell, Size>,
  extent: Extent,
  value_at: fn(Cell) -> Value,
) -> List<Cell> {
  proved require rule.has_every_reference()

  claim every cell: Cell {
    result.has(cell)
      == (@has(cell) and is_due(open, cell, at) and rule.matches(cell, extent, value_at))
  }

  claim before Test.passes_sparingly(_, cell, _, _, _) { is_due(open, cell, at) } except [value_at]

  var matched = List<Cell>()
  for index, piece in rule.pieces {
    invariant every cell: Cell {
      matched.has(cell)
        == (@has(cell) and is_due(open, cell, at) and any done in rule.pieces[..index] {
          done.area.has(cell) and rule.condition.is_met(cell, done.references, extent, value_at)
        })
    }

    due = @inside(piece.area).filter(cell => is_due(open, cell, at))
    matched.append(passing(due, rule.condition, piece.references, extent, value_at))
  }

  matched
}

fn passing(
  cells: [Cell],
  condition: Test,
  references: [Link],
  extent: Extent,
  value_at: fn(Cell) -> Value,
) -> List<Cell> {
  proved require condition.fits(references)

  claim every cell: Cell {
    result.has(cell) == (cells.has(cell) and condition.is_met(cell, references, extent, value_at))
  }

  var passed = List<Cell>()
  for tested in cells {
    if condition.passes_sparingly(tested, references, extent, value_at) { passed.push(tested) }
  }

  passed
}

// The rest of this file defines the words that the claims use, and proves them.

spec fn Candidates.has(self, cell: Cell) -> Bool { @window.has(cell) and @cells.has(cell) }

spec fn has_setter(rules: [PlacedRule], property: Str, cell: Cell) -> Bool {
  any rule in rules { rule.sets.has(property) and covers(rule.pieces, cell) }
}

// Whether `found` is from the first rule that matches `cell` and either sets `property` or stops.
pub spec fn is_setting(
  found: Setting?,
  rules: [PlacedRule],
  property: Str,
  cell: Cell,
  extent: Extent,
  value_at: fn(Cell) -> Value,
) -> Bool {
  first = rules.find_where(rule => decides(rule, property, cell, extent, value_at))
  if first is some(at) and rules[at].sets.has(property) {
    found is some(setting) and rules[at].is_source_of(property, setting)
  } else {
    found is none
  }
}

spec fn decides(
  rule: PlacedRule,
  property: Str,
  cell: Cell,
  extent: Extent,
  value_at: fn(Cell) -> Value,
) -> Bool {
  (rule.sets.has(property) or rule.stops) and rule.matches(cell, extent, value_at)
}

// Whether it could change the answer for `cell` if the rule at `at` matched there. No earlier rule
// has decided it, and this one might give the property, or would stop a later one that might.
pub spec fn is_worth_testing(
  rules: [PlacedRule],
  at: Size,
  property: Str,
  cell: Cell,
  extent: Extent,
  value_at: fn(Cell) -> Value,
) -> Bool {
  at < rules.size
    and (rules[at].sets.has(property) or rules[at].stops)
    and (every i in 0..at { not decides(rules[i], property, cell, extent, value_at) })
    and any i in at..rules.size { might_give(rules, i, property, cell, extent) }
}

spec fn might_match(rule: PlacedRule, cell: Cell, extent: Extent) -> Bool {
  any piece in rule.pieces {
    piece.area.has(cell) and rule.condition.is_possible(cell, piece.references, extent)
  }
}

// Whether one of the first `count` rules is sure to stop the others without setting the property.
spec fn is_barred(
  rules: [PlacedRule],
  count: Int,
  property: Str,
  cell: Cell,
  extent: Extent,
) -> Bool {
  any i, rule in rules {
    i < count
      and rule.stops
      and not rule.sets.has(property)
      and rule.condition.is_certain()
      and might_match(rule, cell, extent)
  }
}

spec fn might_give(
  rules: [PlacedRule],
  at: Int,
  property: Str,
  cell: Cell,
  extent: Extent,
) -> Bool {
  0 <= at < rules.size
    and rules[at].sets.has(property)
    and might_match(rules[at], cell, extent)
    and not is_barred(rules, at, property, cell, extent)
}

// Whether `last` is the last of the first `count` rules that might give `cell` the property.
spec fn is_last_chance(
  last: Size?,
  rules: [PlacedRule],
  count: Int,
  property: Str,
  cell: Cell,
  extent: Extent,
) -> Bool {
  (if last is some(at) { at < count and might_give(rules, at, property, cell, extent) })
    and every i in 0..count {
      if might_give(rules, i, property, cell, extent) { last is some(at) and i <= at }
    }
}

// What's true of a cell once the first `count` rules are done.
spec fn is_progress(
  found: Setting?,
  open: Size?,
  chance: Size?,
  rules: [PlacedRule],
  count: Int,
  property: Str,
  cell: Cell,
  extent: Extent,
  value_at: fn(Cell) -> Value,
) -> Bool {
  if open is some(last) {
    chance == open and found is none and every i, rule in rules {
      if i < count and i <= last { not decides(rule, property, cell, extent, value_at) }
    }
  } else if chance is none {
    found is none
  } else {
    is_setting(found, rules, property, cell, extent, value_at)
  }
}

spec fn is_step(
  was_found: Setting?,
  found: Setting?,
  was_open: Size?,
  open: Size?,
  rule: PlacedRule,
  property: Str,
  is_match: Bool,
) -> Bool {
  open == (if is_match { none } else { was_open })
    and if is_match and rule.sets.has(property) {
      found is some(setting) and rule.is_source_of(property, setting)
    } else {
      identical(found, was_found)
    }
}

proof fn one_more_rule(
  was_found: Setting?,
  found: Setting?,
  was_open: Size?,
  open: Size?,
  chance: Size?,
  rules: [PlacedRule],
  at: Size,
  property: Str,
  cell: Cell,
  extent: Extent,
  value_at: fn(Cell) -> Value,
) {
  require at < rules.size
  require is_progress(was_found, was_open, chance, rules, at, property, cell, extent, value_at)
  require is_step(
    was_found,
    found,
    was_open,
    open,
    rules[at],
    property,
    was_open is some(last) and at <= last and decides(rules[at], property, cell, extent, value_at),
  )

  claim is_progress(found, open, chance, rules, at + 1, property, cell, extent, value_at)
}
