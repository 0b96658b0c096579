// What all the rules give the cells of a window, which is the work of `resolve`.
import ./grid { Area, Cell, Extent }
import ./rules { PlacedRule }
import ./values { Value }

// A property's value, and the name of the rule that's responsible for it.
pub data Setting { value: Value, rule: Text }

// What the rules give one cell.
pub data Outcome { properties: Map<Text, Setting> = Map(), stopped_by: Text? = none }

// Takes in a matching rule, which has to come after all those that were taken in before.
fn Outcome.apply(edit self, rule: PlacedRule) {
  claim @follows(old self, rule)

  if @stopped_by is not none { return }
  for property, value in rule.sets {
    if not @properties.has(property) { @properties[property] = Setting { value, rule: rule.name } }
  }

  if rule.stops { @stopped_by = rule.name }
}

// Returns the outcome of each cell in the window that some rule matches. It goes a rule at a time,
// so that a piece outside the window costs one comparison, and not one for each cell.
pub fn resolve<E>(
  rules: [PlacedRule],
  window: Area,
  extent: Extent,
  value_at: fn(Cell) -> Value fails E,
) -> Map<Cell, Outcome> fails E {
  proved require every rule in rules { rule.has_every_link() }

  claim if succeeds {
    every cell: Cell {
      if window.has(cell) {
        is_outcome(result.get(cell), rules, cell, extent, value_at)
      } else {
        not result.has(cell)
      }
    }
  }

  var found = Map<Cell, Outcome>()
  for at, rule in rules {
    invariant every cell: Cell {
      if window.has(cell) {
        is_outcome(found.get(cell), rules[..at], cell, extent, value_at)
      } else {
        not found.has(cell)
      }
    }

    spec before = found
    apply_to_all(rule, matching_cells(rule, window, extent, value_at), edit found)
    prove every cell: Cell {
      if window.has(cell) {
        is_outcome(found.get(cell), rules[..at + 1], cell, extent, value_at)
      }
    } by {
      one_more_rule(before.get(cell), found.get(cell), rules, at, cell, extent, value_at)
    }
  }

  found
}

fn apply_to_all(rule: PlacedRule, cells: [Cell], edit found: Map<Cell, Outcome>) {
  claim every cell: Cell {
    is_next_outcome((old found).get(cell), found.get(cell), rule, cells.has(cell))
  }

  for at, matched in cells {
    invariant every cell: Cell {
      is_next_outcome((old found).get(cell), found.get(cell), rule, cells[..at].has(cell))
    }

    found.get_or_insert(matched, Outcome {}).apply(rule)
  }
}

fn matching_cells<E>(
  rule: PlacedRule,
  window: Area,
  extent: Extent,
  value_at: fn(Cell) -> Value fails E,
) -> List<Cell> fails E {
  proved require rule.has_every_link()

  claim if succeeds {
    every cell: Cell {
      result.has(cell) == (window.has(cell) and rule.matches(cell, extent, value_at))
    }
  }

  var cells = List<Cell>()
  for at, piece in rule.pieces {
    invariant every cell: Cell {
      cells.has(cell)
        == (window.has(cell) and any done in rule.pieces[..at] {
          done.area.has(cell) and rule.test.is_met(cell, done.links, extent, value_at)
        })
    }

    visible = piece.area.overlap(window) else continue
    cells.append(rule.test.passing(visible, piece.links, extent, value_at))
  }

  cells
}

// The rest of this file defines the words that the claims use, and proves them.

// Whether this is what `before` becomes when `rule` matches.
spec fn Outcome.follows(self, before: Outcome, rule: PlacedRule) -> Bool {
  is_open = before.stopped_by is none
  @stopped_by == (if is_open and rule.stops { some(rule.name) } else { before.stopped_by })
    and every property: Text {
      if is_open and not before.properties.has(property) and rule.sets.has(property) {
        @properties.get(property) is some(setting) and is_source_of(rule, property, setting)
      } else {
        identical(@properties.get(property), before.properties.get(property))
      }
    }
}

pub spec fn is_source_of(rule: PlacedRule, property: Text, setting: Setting) -> Bool {
  setting.rule == rule.name and identical(rule.sets.get(property), some(setting.value))
}

spec fn is_next_outcome(
  before: Outcome?,
  after: Outcome?,
  rule: PlacedRule,
  is_match: Bool,
) -> Bool {
  if is_match {
    after is some(outcome) and outcome.follows(before else Outcome {}, rule)
  } else {
    identical(after, before)
  }
}

// Whether `found` is what `rules` give `cell`, if the earlier ones take precedence.
pub spec fn is_outcome<E>(
  found: Outcome?,
  rules: [PlacedRule],
  cell: Cell,
  extent: Extent,
  value_at: fn(Cell) -> Value fails E,
) -> Bool {
  outcome = found else return every rule in rules { not rule.matches(cell, extent, value_at) }
  stopper = rules.find_where(rule => rule.matches(cell, extent, value_at) and rule.stops)
  (any rule in rules { rule.matches(cell, extent, value_at) })
    and outcome.stopped_by == (if stopper is some(at) { some(rules[at].name) } else { none })
    and every property: Text {
      first =
        rules.find_where(rule => rule.matches(cell, extent, value_at) and rule.sets.has(property))
      if first is some(at) and not (stopper is some(stop) and stop < at) {
        outcome.properties.get(property) is some(setting)
          and is_source_of(rules[at], property, setting)
      } else {
        not outcome.properties.has(property)
      }
    }
}

proof fn one_more_rule<E>(
  before: Outcome?,
  after: Outcome?,
  rules: [PlacedRule],
  at: Size,
  cell: Cell,
  extent: Extent,
  value_at: fn(Cell) -> Value fails E,
) {
  require at < rules.size, is_outcome(before, rules[..at], cell, extent, value_at)
  require is_next_outcome(before, after, rules[at], rules[at].matches(cell, extent, value_at))

  claim is_outcome(after, rules[..at + 1], cell, extent, value_at)

  is_match = rules[at].matches(cell, extent, value_at)
  stopper = rules[..at].find_where(rule => rule.matches(cell, extent, value_at) and rule.stops)
  prove rules[..at + 1].find_where(rule => rule.matches(cell, extent, value_at) and rule.stops)
    == if stopper is none and is_match and rules[at].stops { some(at) } else { stopper }

  prove every property: Text {
    first = rules[..at].find_where(
      rule => rule.matches(cell, extent, value_at) and rule.sets.has(property)
    )
    rules[..at + 1].find_where(
      rule => rule.matches(cell, extent, value_at) and rule.sets.has(property)
    ) == if first is none and is_match and rules[at].sets.has(property) { some(at) } else { first }
  }
}
