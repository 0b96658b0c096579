// What the rules give a window's cells for one property, from as few of their values as will do.
//
// A cell is *decided* by the first rule that matches it and either sets the property or stops. A
// rule is only *needed* in a cell if it might match there, and if it or a later rule might then
// give the cell the property. Nothing can do that from behind a rule that always stops. Where a
// rule is needed is known without any value, so the work has three steps:
//
// 1. `layers_of` lists the rectangles in which each rule that could decide a cell might match. Each
//    of those is a *layer*.
// 2. A `Plan`, in layers.stet, divides the grid into *blocks*, which are rectangles with their own
//    lists of layers. A block is *ready* once each of those is needed wherever it's in the block.
// 3. `settle` tests a block's layers in order, in the cells that aren't decided yet. Only this step
//    fetches values, or works cell by cell.
//
// Say that a lock covers column 1, behind a rule that always stops from row 2 on. Those are two
// layers, and the plan has one block: rows 0 and 1 of that column, with just the lock.
part properties/words, properties/lemmas

import ./conditions { Test }
import ./grid { Area, Cell, Extent }
import ./layers {
  Block, Layer, Plan, Role, are_in_rule_order, is_any_needed, is_behind_sure_stop, is_needed,
}
import ./outcomes { Setting, is_source_of }
import ./references { Link }
import ./rules { PlacedRule }
import ./values { Value }

// Returns the setting of each cell in the window that has `property`. A cell that no rule matches
// costs nothing but its tests.
pub fn settings<E>(
  rules: [PlacedRule],
  window: Area,
  property: Str,
  extent: Extent,
  value_at: fn(Cell) -> Value fails E,
) -> Map<Cell, Setting> fails E {
  proved require every rule in rules { rule.has_every_link() }

  claim if succeeds {
    every cell: Cell {
      if window.has(cell) {
        is_setting(result.get(cell), rules, property, cell, extent, value_at)
      } else {
        not result.has(cell)
      }
    }
  }

  claim if succeeds { conditions.Term.value never failed } except [value_at]

  var plan = Plan.of(layers_of(rules, window, property, extent)), found = Map<Cell, Setting>()
  spec all = plan.layers
  prove every cell: Cell {
    if window.has(cell) {
      is_any_needed(all, cell) or is_setting(none, rules, property, cell, extent, value_at)
    }
  } by {
    layers_are_needed_as_their_rules_are(all, cell, rules, window, property, extent)
    the_source_might_give(cell, rules, property, extent, value_at)
  }

  while not plan.is_done() {
    decreases plan.steps_left()
    invariant plan.layers == all
    invariant conditions.Term.value never failed
    invariant every cell: Cell {
      if window.has(cell) {
        is_setting(found.get(cell), rules, property, cell, extent, value_at)
          or (not found.has(cell) and plan.has(cell) and is_any_needed(all, cell))
      } else {
        not found.has(cell)
      }
    }

    block = plan.step() else continue
    proof is_planned(block, all, rules, window, property, extent)
    settle(block, rules, window, property, extent, value_at, edit found)
  }

  found
}

// Lists where in the window each rule that sets the property, or stops, might match.
fn layers_of(rules: [PlacedRule], window: Area, property: Str, extent: Extent) -> List<Layer> {
  proved require every rule in rules { rule.has_every_link() }

  claim are_in_rule_order(result)
  claim every layer in result { is_layer_of(layer, rules, window, property, extent) }
  claim leave_nothing_out(result, rules, window, property, extent)

  var found = List<Layer>()
  for position, rule in rules {
    invariant are_in_rule_order(found) and every layer in found { layer.position < position }

    role = role_of(rule, property) else continue
    found.append(rule_layers(rule, role, position, window, extent))
  }

  found
}

fn role_of(rule: PlacedRule, property: Str) -> Role? {
  if rule.sets.has(property) { return :sets }
  if not rule.stops { return none }
  if rule.test.must_pass() { :always_stops } else { :may_stop }
}

fn rule_layers(
  rule: PlacedRule,
  role: Role,
  position: Size,
  window: Area,
  extent: Extent,
) -> List<Layer> {
  proved require rule.has_every_link()

  claim every layer in result {
    layer.role == role and layer.position == position and layer.piece < rule.pieces.size
  }

  claim every piece: Size, cell: Cell {
    (any layer in result { layer.piece == piece and layer.area.has(cell) })
      == (window.has(cell) and might_match_in(rule, piece, cell, extent))
  }

  var found = List<Layer>()
  for at, part in rule.pieces {
    invariant every piece: Size, cell: Cell {
      (any layer in found { layer.piece == piece and layer.area.has(cell) })
        == (piece < at and window.has(cell) and might_match_in(rule, piece, cell, extent))
    }

    visible = part.area.overlap(window) else continue
    areas = rule.test.possible_parts(visible, part.links, extent)
    found.append(areas.map(area => Layer { area, role, position, piece: at }))
  }

  found
}

// Finds the settings of a block's cells, a layer at a time.
fn settle<E>(
  block: Block,
  rules: [PlacedRule],
  window: Area,
  property: Str,
  extent: Extent,
  value_at: fn(Cell) -> Value fails E,
  edit found: Map<Cell, Setting>,
) fails E {
  proved require every rule in rules { rule.has_every_link() }
  proved require is_plan(block, rules, window, property, extent)

  claim if succeeds {
    every cell: Cell {
      if window.has(cell) and block.area.has(cell) {
        if not (old found).has(cell)
            or is_setting((old found).get(cell), rules, property, cell, extent, value_at) {
          is_setting(found.get(cell), rules, property, cell, extent, value_at)
        }
      } else {
        identical(found.get(cell), (old found).get(cell))
      }
    }
  }

  claim if succeeds { conditions.Term.value never failed } except [value_at]

  var decided = Set<Cell>()
  for at, layer in block.layers {
    invariant conditions.Term.value never failed
    invariant every cell: Cell {
      decided.has(cell)
        == (block.area.has(cell)
          and any done in block.layers[..at] { hits(done, cell, rules, extent, value_at) })
    }

    invariant every cell: Cell {
      if decided.has(cell) {
        if not (old found).has(cell)
            or is_setting((old found).get(cell), rules, property, cell, extent, value_at) {
          is_setting(found.get(cell), rules, property, cell, extent, value_at)
        }
      } else {
        identical(found.get(cell), (old found).get(cell))
      }
    }

    rule = rule_of(layer, rules)
    area = layer.area.overlap(block.area) else continue
    prove every cell: Cell {
      if area.has(cell) and not decided.has(cell) {
        is_worth_testing(rules, layer.position, property, cell, extent, value_at)
      }
    } by {
      prove window.has(cell) and is_plan_at(block.layers, cell, rules, property, extent)
      deciders_hit(block.layers, cell, rules, property, extent, value_at)
      prove might_give_from(rules, layer.position, property, cell, extent)
    }

    matched = matching(rule, layer, area, decided, extent, value_at)
    prove every cell in matched {
      every setting: Setting? {
        is_setting(setting, rules, property, cell, extent, value_at)
          == is_next_setting(none, setting, rule, property, true)
      }
    } by {
      first_decider_settles(rules, layer.position, cell, property, extent, value_at)
    }

    record_matches(matched, rule, property, edit decided, edit found)
  }

  prove every cell: Cell {
    if window.has(cell) and block.area.has(cell) and not decided.has(cell) {
      is_setting(none, rules, property, cell, extent, value_at)
    }
  } by {
    deciders_hit(block.layers, cell, rules, property, extent, value_at)
    the_source_might_give(cell, rules, property, extent, value_at)
  }
}

// Marks the cells that `rule` matched as decided, and gives them its setting, if it has one.
fn record_matches(
  matched: [Cell],
  rule: PlacedRule,
  property: Str,
  edit decided: Set<Cell>,
  edit found: Map<Cell, Setting>,
) {
  claim every cell: Cell {
    decided.has(cell) == ((old decided).has(cell) or matched.has(cell))
  }

  claim every cell: Cell {
    is_next_setting((old found).get(cell), found.get(cell), rule, property, matched.has(cell))
  }

  decided.extend(matched)
  for at, given in matched {
    invariant every cell: Cell {
      is_next_setting(
        (old found).get(cell),
        found.get(cell),
        rule,
        property,
        matched[..at].has(cell),
      )
    }

    if rule.sets.get(property) is some(value) { found[given] = Setting { value, rule: rule.name } }
  }
}

// Tests a layer's rule in the cells of `area` that aren't decided. Lists those that it matches.
fn matching<E>(
  rule: PlacedRule,
  layer: Layer,
  area: Area,
  decided: Set<Cell>,
  extent: Extent,
  value_at: fn(Cell) -> Value fails E,
) -> List<Cell> fails E {
  proved require rule.has_every_link(), layer.piece < rule.pieces.size
  proved require every cell: Cell {
    if area.has(cell) { might_match_in(rule, layer.piece, cell, extent) }
  }

  claim if succeeds {
    every cell: Cell {
      result.has(cell)
        == (area.has(cell)
          and not decided.has(cell)
          and rule.test.is_met(cell, rule.pieces[layer.piece].links, extent, value_at))
    }
  }

  claim before Test.passes_sparingly(_, cell, _, _, _) {
    area.has(cell) and not decided.has(cell)
  } except [value_at]

  claim if succeeds { conditions.Term.value never failed } except [value_at]

  links = links_of(layer, rule)
  var matched = List<Cell>()
  for row in area.rows.start..area.rows.end {
    for column in area.columns.start..area.columns.end {
      invariant every cell: Cell {
        matched.has(cell)
          == (area.has(cell)
            and (cell.row < row or (cell.row == row and cell.column < column))
            and not decided.has(cell)
            and rule.test.is_met(cell, links, extent, value_at))
      }

      tested = Cell { row, column }
      if not decided.has(tested) and rule.test.passes_sparingly(tested, links, extent, value_at) {
        matched.push(tested)
      }
    }
  }

  matched
}

// These two take no closure, so that each index is proved once, and not for each caller's
// `value_at`.
fn rule_of(layer: Layer, rules: [PlacedRule]) -> read PlacedRule {
  proved require layer.position < rules.size

  rules[layer.position]
}

fn links_of(layer: Layer, rule: PlacedRule) -> [Link] {
  proved require layer.piece < rule.pieces.size

  rule.pieces[layer.piece].links
}
