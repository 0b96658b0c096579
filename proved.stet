// This file is only here for its proofs, and the package's users can't import it.
import ./cellrules {
  Area, Axis, Cell, Extent, Index, Inherit, Outcome, Rule, Setting, Sheet, Value,
}
import ./core/rejoining { rejoined }
import ./core/rules { PlacedRule }
import ./laws/asking
import ./laws/changing
import ./laws/fetching
import ./laws/moving { Resolved }
import ./laws/written

// A function that takes a closure is proved for the closures that it's given. This one can hold any
// values at all.
pub fn no_rule_is_overruled_from_below(
  sheet: Sheet,
  window: Area,
  values: Map<Cell, Value>,
) -> Map<Cell, Outcome> {
  claim every cell, outcome in result {
    every property, setting in outcome.properties {
      sheet.is_rightful(cell, property, setting, other => values.get(other) else :blank)
    }
  }

  sheet.resolve(window, other => values.get(other) else :blank)
}

// A cell's outcome depends on a rule's region only through whether the rule matches the cell.
pub proof fn rejoining_changes_no_match(
  rule: PlacedRule,
  cell: Cell,
  extent: Extent,
  values: Map<Cell, Value>,
) {
  claim PlacedRule { ..rule, pieces: rejoined(rule.pieces) }.matches(
    cell,
    extent,
    other => values.get(other) else :blank,
  ) == rule.matches(cell, extent, other => values.get(other) else :blank)
}

// The laws in laws/ take a closure too, so these calls have them proved for any values at all.
pub fn rules_resolve_as_written(
  extent: Extent,
  rules: [Rule],
  window: Area,
  values: Map<Cell, Value>,
) -> Map<Cell, Outcome> {
  written.rules_resolve_as_written(extent, rules, window, cell => values.get(cell) else :blank)
}

pub fn one_property_is_as_resolved(
  sheet: Sheet,
  window: Area,
  property: Text,
  values: Map<Cell, Value>,
) -> (Map<Cell, Setting>, Map<Cell, Outcome>) {
  asking.one_property_is_as_resolved(sheet, window, property, cell => values.get(cell) else :blank)
}

pub fn no_test_is_wasted(
  sheet: Sheet,
  window: Area,
  property: Text,
  values: Map<Cell, Value>,
) -> Map<Cell, Setting> {
  asking.no_test_is_wasted(sheet, window, property, cell => values.get(cell) else :blank)
}

// However the rules cross, the grid is only cut into so many blocks.
pub fn asking_ends(
  sheet: Sheet,
  window: Area,
  property: Text,
  values: Map<Cell, Value>,
) -> Map<Cell, Setting> {
  claim terminates

  sheet.resolve_property(window, property, cell => values.get(cell) else :blank)
}

pub fn insertion_keeps_outcomes(
  sheet: Sheet,
  axis: Axis,
  at: Index,
  count: Index,
  inherit: Inherit,
  old_window: Area,
  new_window: Area,
  old_values: Map<Cell, Value>,
  new_values: Map<Cell, Value>,
) -> Resolved {
  moving.insertion_keeps_outcomes(
    sheet,
    axis,
    at,
    count,
    inherit,
    old_window,
    new_window,
    cell => old_values.get(cell) else :blank,
    cell => new_values.get(cell) else :blank,
  )
}

pub fn removal_keeps_outcomes(
  sheet: Sheet,
  axis: Axis,
  at: Index,
  count: Index,
  old_window: Area,
  new_window: Area,
  old_values: Map<Cell, Value>,
  new_values: Map<Cell, Value>,
) -> Resolved {
  moving.removal_keeps_outcomes(
    sheet,
    axis,
    at,
    count,
    old_window,
    new_window,
    cell => old_values.get(cell) else :blank,
    cell => new_values.get(cell) else :blank,
  )
}

pub fn giving_back_keeps_outcomes(
  sheet: Sheet,
  name: Str,
  window: Area,
  values: Map<Cell, Value>,
) -> Resolved {
  changing.giving_back_keeps_outcomes(sheet, name, window, cell => values.get(cell) else :blank)
}

// A rule matches if any of its pieces does, so a cell in two of them would get two chances.
pub proof fn no_cell_is_in_two_pieces(sheet: Sheet, cell: Cell) {
  claim every rule in sheet.placed() {
    every i, piece in rule.pieces {
      every j, other in rule.pieces {
        if piece.area.has(cell) and other.area.has(cell) { i == j }
      }
    }
  }
}

// A sheet that's loaded is the one that was saved, in all that it hides too.
pub proof fn loading_gives_what_was_saved(sheet: Sheet) {
  claim if Sheet.load(sheet.save()) returns loaded { identical(loaded, sheet) }

  maps_go_by_entries()
  if Sheet.load(sheet.save()) returns loaded {
    prove loaded.placed().size == sheet.placed().size
    prove every i, rule in sheet.placed() { identical(loaded.placed()[i].pieces, rule.pieces) }
    prove every i, rule in sheet.placed() { identical(loaded.placed()[i].test, rule.test) }

    prove every i, rule in sheet.placed() {
      identical(loaded.placed()[i].sets.entry_list(), rule.sets.entry_list())
    }

    prove every i, rule in sheet.placed() { identical(loaded.placed()[i].sets, rule.sets) }
    prove every i, rule in sheet.placed() { identical(loaded.placed()[i], rule) }
  }
}
