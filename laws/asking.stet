// Joins asking for one property to resolving them all.
import ../cellrules { Area, Cell, Extent, Outcome, Setting, Sheet, Value }
import ../core/outcomes { is_outcome }
import ../core/properties { is_setting, is_worth_testing }
import ../core/rules { PlacedRule }

// Asks for one property of a window, and then for all of them.
pub fn one_property_is_as_resolved(
  sheet: Sheet,
  window: Area,
  property: Text,
  value_at: fn(Cell) -> Value,
) -> (Map<Cell, Setting>, Map<Cell, Outcome>) {
  claim every cell: Cell {
    identical(result.0.get(cell), result.1.get(cell)?.properties.get(property))
  }

  one = sheet.resolve_property(window, property, value_at)
  all = sheet.resolve(window, value_at)
  prove every cell: Cell {
    if window.has(cell) {
      identical(one.get(cell), all.get(cell)?.properties.get(property))
    }
  } by {
    is_part_of_outcome(
      one.get(cell),
      all.get(cell),
      sheet.placed(),
      property,
      cell,
      sheet.extent,
      value_at,
    )
  }

  (one, all)
}

// This can't be a claim of `resolve_property`, since a caller's `value_at` may keep state.
pub fn no_test_is_wasted(
  sheet: Sheet,
  window: Area,
  property: Text,
  value_at: fn(Cell) -> Value,
) -> Map<Cell, Setting> {
  claim before properties.matching(rule, layer, area, decided, _, _) {
    at = layer.position
    at < sheet.placed().size and identical(rule, sheet.placed()[at]) and every cell: Cell {
      if area.has(cell) and not decided.has(cell) {
        window.has(cell)
          and is_worth_testing(sheet.placed(), at, property, cell, sheet.extent, value_at)
      }
    }
  } except [value_at]

  sheet.resolve_property(window, property, value_at)
}

proof fn is_part_of_outcome(
  found: Setting?,
  outcome: Outcome?,
  rules: [PlacedRule],
  property: Text,
  cell: Cell,
  extent: Extent,
  value_at: fn(Cell) -> Value,
) {
  require is_setting(found, rules, property, cell, extent, value_at)
  require is_outcome(outcome, rules, cell, extent, value_at)

  claim identical(found, outcome?.properties.get(property))
}
