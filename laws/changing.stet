// What changing a rule must never do to the cells that stay in it.
import ../cellrules { Area, Cell, Extent, Outcome, Rule, Sheet, Value }
import ../core/outcomes { is_outcome }
import ../core/pieces { covers, gives }
import ../core/rules { PlacedRule, are_carried_over }
import ../core/targets { refers }
import ./moving { Resolved, are_alike }

// A kept reference leads to the same cell as before, or still to none, wherever it is in the rule.
pub proof fn kept_references_keep_their_cells(
  before: Sheet,
  after: Sheet,
  name: Text,
  rule: Rule,
  like: Cell?,
) {
  require after.is_with_change(before, name, rule, like)

  claim every old_rule in before.placed() {
    every new_rule in after.placed() {
      if old_rule.name == name and new_rule.name == rule.name { keeps_targets(old_rule, new_rule) }
    }
  } by {
    carrying_on_keeps_targets(old_rule, new_rule, like)
  }
}

spec fn keeps_targets(before: PlacedRule, after: PlacedRule) -> Bool {
  every old_slot: Size, slot: Size, cell: Cell, target: Cell {
    if old_slot < before.written.size
        and slot < after.written.size
        and before.written[old_slot] == after.written[slot]
        and covers(before.pieces, cell)
        and covers(after.pieces, cell) {
      refers(after.pieces, cell, slot, target) == refers(before.pieces, cell, old_slot, target)
    }
  }
}

// A rule that's read can always be given back, and then each cell has the outcome that it had.
pub fn giving_back_keeps_outcomes(
  sheet: Sheet,
  name: Str,
  window: Area,
  value_at: fn(Cell) -> Value,
) -> Resolved {
  claim succeeds == sheet.has_rule(name)
  claim if succeeds {
    every cell: Cell { are_alike(result.before.get(cell), result.after.get(cell)) }
  }

  var changed = copy sheet
  rule = sheet.rule(name)
  changed.change_rule(name, copy rule)
  before = sheet.resolve(window, value_at)
  after = changed.resolve(window, value_at)
  prove is_given_back(sheet.placed(), changed.placed(), rule)

  prove every cell: Cell {
    if window.has(cell) { are_alike(before.get(cell), after.get(cell)) }
  } by {
    prove every i, old_rule in sheet.placed() {
      old_rule.matches(cell, sheet.extent, value_at)
        == changed.placed()[i].matches(cell, sheet.extent, value_at)
    } by {
      if old_rule.name == rule.name {
        same_match(old_rule, changed.placed()[i], rule, cell, sheet.extent, value_at)
      }
    }

    same_outcome(
      before.get(cell),
      after.get(cell),
      sheet.placed(),
      changed.placed(),
      rule,
      cell,
      sheet.extent,
      value_at,
    )
  }

  Resolved { before, after }
}

// The rest of this file is the proof.

proof fn carrying_on_keeps_targets(before: PlacedRule, after: PlacedRule, like: Cell?) {
  require after.carries_on(before, like)

  claim keeps_targets(before, after)

  prove every a in before.pieces {
    every b in after.pieces {
      every cell: Cell {
        if a.area.has(cell) and b.area.has(cell) {
          are_carried_over(b.links, after.written, a.links, before.written)
        }
      }
    }
  }
}

spec fn is_given_back(before: [PlacedRule], after: [PlacedRule], rule: Rule) -> Bool {
  after.size == before.size and every i, old_rule in before {
    if old_rule.name == rule.name {
      old_rule.reads_as(rule) and after[i].reads_as(rule) and after[i].carries_on(old_rule, none)
    } else {
      identical(after[i], old_rule)
    }
  }
}

proof fn same_match(
  before: PlacedRule,
  after: PlacedRule,
  rule: Rule,
  cell: Cell,
  extent: Extent,
  value_at: fn(Cell) -> Value,
) {
  require before.reads_as(rule), after.reads_as(rule), after.carries_on(before, none)

  claim before.matches(cell, extent, value_at) == after.matches(cell, extent, value_at)

  prove covers(before.pieces, cell) == covers(after.pieces, cell)
  prove every a in before.pieces {
    every b in after.pieces {
      if a.area.has(cell) and b.area.has(cell) {
        before.test.is_met(cell, a.links, extent, value_at)
          == after.test.is_met(cell, b.links, extent, value_at)
      }
    }
  } by {
    prove gives(before.pieces, cell, a.links) and gives(after.pieces, cell, b.links)
    prove are_carried_over(b.links, after.written, a.links, before.written)
  }
}

proof fn same_outcome(
  a: Outcome?,
  b: Outcome?,
  before: [PlacedRule],
  after: [PlacedRule],
  rule: Rule,
  cell: Cell,
  extent: Extent,
  value_at: fn(Cell) -> Value,
) {
  require is_given_back(before, after, rule)
  require is_outcome(a, before, cell, extent, value_at),
    is_outcome(b, after, cell, extent, value_at)
  require every i, old_rule in before {
    old_rule.matches(cell, extent, value_at) == after[i].matches(cell, extent, value_at)
  }

  claim are_alike(a, b)

  prove every i, old_rule in before {
    old_rule.name == after[i].name
      and old_rule.stops == after[i].stops
      and identical(old_rule.sets, after[i].sets)
  }
}
