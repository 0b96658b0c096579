// Rules, and what they do to the cells of a window.
import ./conditions { Condition, Needs, Test }
import ./grid { Area, Cell, Extent }
import ./pieces { Piece, rejoined }
import ./references { Reference }
import ./values { Value }

pub data Rule {
  name: Text,
  priority: Int = 0,  // The higher one wins.
  areas: List<Area>,
  conditions: List<Condition> = [],
  needs: Needs = :all,
  sets: Map<Text, Value> = Map(),
  stops: Bool = false,  // Whether a match keeps every later rule from the cell.
}

// A rule as a sheet keeps it.
pub data PlacedRule {
  name: Text,
  priority: Int,
  condition: Test,
  sets: Map<Text, Value>,
  stops: Bool,
  pieces: List<Piece>,
}

pub fn PlacedRule.of(take rule: Rule) -> PlacedRule {
  Rule { name, priority, areas, conditions, needs, sets, stops } = take rule
  (condition, references) = Test.of(conditions, needs)
  pieces = rejoined(areas.map(area => Piece { area, references }))
  PlacedRule { name, priority, condition, sets, stops, pieces }
}

// The part of a rule's region in which its conditions read the same.
pub data Fragment { areas: List<Area>, conditions: List<Condition> }

pub fn PlacedRule.fragments(self) -> List<Fragment> {
  var groups = Map<List<Reference?>, List<Area>>()
  for piece in @pieces { groups.get_or_insert(piece.references, []).push(piece.area) }
  groups.map((references, areas) => Fragment {
    areas,
    conditions: @condition.conditions(references),
  })
}

// A property's value, and the name of the rule that's responsible for it.
pub data Setting { value: Value, rule: Text }

// What the rules give one cell.
pub data Outcome { properties: Map<Text, Setting> = Map(), stopped_by: Text? = none }

// Takes in a matching rule, which has to come after all those that were taken in before.
fn Outcome.apply(edit self, rule: PlacedRule) {
  if @stopped_by is not none { return }
  for property, value in rule.sets {
    if not @properties.has(property) { @properties[property] = Setting { value, rule: rule.name } }
  }

  if rule.stops { @stopped_by = rule.name }
}

// Returns the outcome of each cell in the window that some rule matches. It goes a rule at a time,
// so that a piece outside the window costs one comparison, and not one for each cell.
pub fn outcomes(
  rules: [PlacedRule],
  window: Area,
  extent: Extent,
  value_at: fn(Cell) -> Value,
) -> Map<Cell, Outcome> {
  var found = Map<Cell, Outcome>()
  for rule in rules {
    for cell in rule.matching_cells(window, extent, value_at) {
      found.get_or_insert(cell, Outcome {}).apply(rule)
    }
  }

  found
}

fn PlacedRule.matching_cells(
  self,
  window: Area,
  extent: Extent,
  value_at: fn(Cell) -> Value,
) -> List<Cell> {
  var cells = List<Cell>()
  for piece in @pieces {
    visible = piece.area.overlap(window) else continue
    for row in visible.rows.start..visible.rows.end {
      for column in visible.columns.start..visible.columns.end {
        cell = Cell { row, column }
        if @condition.passes(cell, piece.references, extent, value_at) { cells.push(cell) }
      }
    }
  }

  cells
}
