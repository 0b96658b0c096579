// Joins the rules that a caller writes to what `resolve` returns.
import ../cellrules { Area, Cell, Extent, Outcome, Rule, Setting, Sheet, Value }
import ../core/outcomes { is_outcome }
import ../core/rules { PlacedRule }

// Adds some rules to a new sheet, and resolves a window. The claims only speak of the rules as they
// were written, and not of how a sheet keeps them.
pub fn rules_resolve_as_written(
  extent: Extent,
  written: [Rule],
  window: Area,
  value_at: fn(Cell) -> Value,
) -> Map<Cell, Outcome> {
  claim succeeds == are_acceptable(written, extent)
  claim if succeeds {
    every cell: Cell {
      if window.has(cell) {
        is_as_written(result.get(cell), written, cell, extent, value_at)
      }
    }
  }

  var sheet = Sheet(extent.rows, extent.columns)
  spec var order: [Int] = []
  for at, rule in written {
    invariant sheet.extent == extent and are_acceptable(written[..at], extent)

    // The sheet has the rules that have been added so far, by rank.
    invariant are_added(written, at, sheet.placed(), order)

    spec before = sheet.placed()
    spec place = before.find_where(other => other.priority < rule.priority) else before.size
    sheet.add_rule(rule)
    proof one_more_added(written, at, before, sheet.placed(), order, place)
    spec order = order[..place] + [at] + order[place..]
  }

  found = sheet.resolve(window, value_at)
  prove every cell: Cell {
    if window.has(cell) {
      is_as_written(found.get(cell), written, cell, extent, value_at)
    }
  } by {
    outcome_as_written(found.get(cell), written, sheet.placed(), order, cell, extent, value_at)
  }

  found
}

spec fn are_acceptable(rules: [Rule], extent: Extent) -> Bool {
  every i, rule in rules {
    (every area in rule.areas { extent.encloses(area) })
      and every j in 0..i { rules[j].name != rule.name }
  }
}

// Whether `found` is what the spec says that `rules` give `cell`, if they were added in that order.
spec fn is_as_written(
  found: Outcome?,
  rules: [Rule],
  cell: Cell,
  extent: Extent,
  value_at: fn(Cell) -> Value,
) -> Bool {
  outcome = found else return every rule in rules { not rule.matches(cell, extent, value_at) }
  (any rule in rules { rule.matches(cell, extent, value_at) })
    and is_stopper(outcome.stopped_by, rules, cell, extent, value_at)
    and every property: Text {
      is_from_highest_setter(
        outcome.properties.get(property),
        property,
        rules,
        cell,
        extent,
        value_at,
      )
    }
}

// Whether `found` names the rule that stops the others, or is none because no rule does.
spec fn is_stopper(
  found: Text?,
  rules: [Rule],
  cell: Cell,
  extent: Extent,
  value_at: fn(Cell) -> Value,
) -> Bool {
  name = found
    else return every rule in rules { not (rule.matches(cell, extent, value_at) and rule.stops) }
  any i, rule in rules {
    applies(rules, i, cell, extent, value_at) and rule.stops and rule.name == name
  }
}

// Whether `found` is from the highest rule that applies and sets `property`, or is none because
// there's no such rule.
spec fn is_from_highest_setter(
  found: Setting?,
  property: Text,
  rules: [Rule],
  cell: Cell,
  extent: Extent,
  value_at: fn(Cell) -> Value,
) -> Bool {
  setting = found else return every i, rule in rules {
    not (applies(rules, i, cell, extent, value_at) and rule.sets.has(property))
  }

  any i, rule in rules {
    applies(rules, i, cell, extent, value_at)
      and rule.name == setting.rule
      and identical(rule.sets.get(property), some(setting.value))
      and every j, other in rules {
        if outranks(rules, j, i) and other.matches(cell, extent, value_at) {
          not other.sets.has(property)
        }
      }
  }
}

// Whether rule `i` matches `cell` and isn't stopped.
spec fn applies(
  rules: [Rule],
  i: Int,
  cell: Cell,
  extent: Extent,
  value_at: fn(Cell) -> Value,
) -> Bool {
  0 <= i < rules.size and rules[i].matches(cell, extent, value_at) and every j, other in rules {
    if outranks(rules, j, i) and other.matches(cell, extent, value_at) { not other.stops }
  }
}

// Whether rule `i` has a higher priority than rule `j`, or the same one and was added first.
spec fn outranks(rules: [Rule], i: Int, j: Int) -> Bool {
  0 <= i < rules.size
    and 0 <= j < rules.size
    and (rules[i].priority > rules[j].priority
      or (rules[i].priority == rules[j].priority and i < j))
}

// The rest of this file is the proof.

// Whether `placed` has the first `count` of the written rules, by rank. `order` says where each of
// them is in `written`.
spec fn are_added(written: [Rule], count: Int, placed: [PlacedRule], order: [Int]) -> Bool {
  0 <= count <= written.size
    and placed.size == count
    and order.size == count
    and (every k in 0..count {
      0 <= order[k] < count and placed[k].stands_for(written[order[k]])
    })
    and (every i in 0..count { order.has(i) })
    and every k in 0..count {
      every l in k + 1..count { outranks(written, order[k], order[l]) }
    }
}

proof fn one_more_added(
  written: [Rule],
  at: Int,
  before: [PlacedRule],
  after: [PlacedRule],
  order: [Int],
  place: Int,
) {
  require 0 <= at < written.size, are_added(written, at, before, order)
  require place
    == (before.find_where(other => other.priority < written[at].priority) else before.size)
  require after.size == at + 1, after[place].stands_for(written[at])
  require identical(after, before[..place] + [after[place]] + before[place..])

  claim are_added(written, at + 1, after, order[..place] + [at] + order[place..])
}

proof fn outcome_as_written(
  found: Outcome?,
  written: [Rule],
  placed: [PlacedRule],
  order: [Int],
  cell: Cell,
  extent: Extent,
  value_at: fn(Cell) -> Value,
) {
  require are_added(written, written.size, placed, order)
  require is_outcome(found, placed, cell, extent, value_at)

  claim is_as_written(found, written, cell, extent, value_at)

  prove every k, rule in placed {
    rule.matches(cell, extent, value_at) == written[order[k]].matches(cell, extent, value_at)
  } by {
    rule.matches_as_written(written[order[k]], cell, extent, value_at)
  }

  prove every k in 0..order.size {
    every l in 0..order.size { outranks(written, order[k], order[l]) == (k < l) }
  }

  stopper = placed.find_where(rule => rule.matches(cell, extent, value_at) and rule.stops)
  prove every k, rule in placed {
    applies(written, order[k], cell, extent, value_at)
      == (rule.matches(cell, extent, value_at) and not (stopper is some(stop) and stop < k))
  }

  outcome = found else return
  prove is_stopper(outcome.stopped_by, written, cell, extent, value_at) by {
    if stopper is some(k) { prove applies(written, order[k], cell, extent, value_at) }
  }

  prove every property: Text {
    is_from_highest_setter(
      outcome.properties.get(property),
      property,
      written,
      cell,
      extent,
      value_at,
    )
  } by {
    first =
      placed.find_where(rule => rule.matches(cell, extent, value_at) and rule.sets.has(property))
    if first is some(k) and not (stopper is some(stop) and stop < k) {
      prove applies(written, order[k], cell, extent, value_at)
      prove every j, other in written {
        if outranks(written, j, order[k]) and other.matches(cell, extent, value_at) {
          not other.sets.has(property)
        }
      }
    }
  }
}
