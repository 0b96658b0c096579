// Why following the plan gives each cell the setting of the rule that decides it.
part of properties

proof fn is_planned(
  block: Block,
  all: [Layer],
  rules: [PlacedRule],
  window: Area,
  property: Str,
  extent: Extent,
) {
  require are_layers_of(all, rules, window, property, extent),
    block.stands_for(all),
    block.is_ready()

  claim is_plan(block, rules, window, property, extent)

  prove every cell: Cell {
    if window.has(cell) and block.area.has(cell) {
      is_plan_at(block.layers, cell, rules, property, extent)
    }
  } by {
    layers_are_needed_as_their_rules_are(all, cell, rules, window, property, extent)
    prove every layer in all {
      if layer.area.has(cell) { block.layers.has(layer) == is_needed(all, layer, cell) }
    }
  }
}

proof fn layers_are_needed_as_their_rules_are(
  all: [Layer],
  cell: Cell,
  rules: [PlacedRule],
  window: Area,
  property: Str,
  extent: Extent,
) {
  require are_layers_of(all, rules, window, property, extent), window.has(cell)

  claim every layer in all {
    if layer.area.has(cell) {
      is_needed(all, layer, cell) == might_give_from(rules, layer.position, property, cell, extent)
    }
  }

  claim if might_give_from(rules, 0, property, cell, extent) { is_any_needed(all, cell) }

  prove every position: Int {
    is_behind_sure_stop(all, position, cell)
      == is_surely_stopped(rules, position, property, cell, extent)
  }
}

// A rule that decides a cell, and is needed there, has a layer that hits it.
proof fn deciders_hit<E>(
  own: [Layer],
  cell: Cell,
  rules: [PlacedRule],
  property: Str,
  extent: Extent,
  value_at: fn(Cell) -> Value fails E,
) {
  require is_plan_at(own, cell, rules, property, extent)

  claim every position, rule in rules {
    if decides(rule, property, cell, extent, value_at)
        and might_give_from(rules, position, property, cell, extent) {
      any layer in own {
        layer.position == position and hits(layer, cell, rules, extent, value_at)
      }
    }
  } by {
    if rule.pieces.find_where(
      part => part.area.has(cell) and rule.test.is_met(cell, part.links, extent, value_at)
    ) is some(piece) {
      prove might_match_in(rule, piece, cell, extent)
    }
  }
}

// If a cell has the property, the rule that gave it is one of those that might.
proof fn the_source_might_give<E>(
  cell: Cell,
  rules: [PlacedRule],
  property: Str,
  extent: Extent,
  value_at: fn(Cell) -> Value fails E,
) {
  claim is_setting(none, rules, property, cell, extent, value_at) or any at, rule in rules {
    decides(rule, property, cell, extent, value_at)
      and might_give(rules, at, property, cell, extent)
  }

  if rules.find_where(rule => decides(rule, property, cell, extent, value_at)) is some(first) {
    prove might_match(rules[first], cell, extent)
    prove every i, rule in rules {
      if rule.test.is_certain() and might_match(rule, cell, extent) {
        rule.matches(cell, extent, value_at)
      }
    }

    prove not is_surely_stopped(rules, first, property, cell, extent)
  }
}

proof fn first_decider_settles<E>(
  rules: [PlacedRule],
  at: Size,
  cell: Cell,
  property: Str,
  extent: Extent,
  value_at: fn(Cell) -> Value fails E,
) {
  require is_worth_testing(rules, at, property, cell, extent, value_at)
  require decides(rules[at], property, cell, extent, value_at)

  claim every setting: Setting? {
    is_setting(setting, rules, property, cell, extent, value_at)
      == is_next_setting(none, setting, rules[at], property, true)
  }

  // A user's release may miss that the search finds anything.
  prove any rule in rules { decides(rule, property, cell, extent, value_at) }

  if rules.find_where(rule => decides(rule, property, cell, extent, value_at)) is some(first) {
    prove decides(rules[first], property, cell, extent, value_at)
    prove first >= at
    prove first == at
  }
}
