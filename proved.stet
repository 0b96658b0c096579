// This file is only here for its proofs, and the package's users can't import it.
import ./cellrules { Area, Cell, Outcome, Extent, Sheet, Value }
import ./core/pieces { rejoined }
import ./core/rules { PlacedRule }

// A function that takes a closure is proved for the closures that it's given. This one can hold any
// values at all.
pub fn no_rule_is_overruled_from_below(
  sheet: Sheet,
  window: Area,
  values: Map<Cell, Value>,
) -> Map<Cell, Outcome> {
  claim every cell, outcome in result {
    every property, setting in outcome.properties {
      sheet.is_rightful(cell, property, setting, other => values.get(other) else :blank)
    }
  }

  sheet.resolve(window, other => values.get(other) else :blank)
}

// A cell's outcome depends on a rule's region only through whether the rule matches the cell.
pub proof fn rejoining_changes_no_match(
  rule: PlacedRule,
  cell: Cell,
  extent: Extent,
  values: Map<Cell, Value>,
) {
  claim PlacedRule { ..rule, pieces: rejoined(rule.pieces) }.matches(
    cell,
    extent,
    other => values.get(other) else :blank,
  ) == rule.matches(cell, extent, other => values.get(other) else :blank)
}
