// The words that the claims about one property use. None of this is compiled.
part of properties

// Whether `found` is from the first rule that matches `cell` and either sets `property` or stops.
pub spec fn is_setting<E>(
  found: Setting?,
  rules: [PlacedRule],
  property: Str,
  cell: Cell,
  extent: Extent,
  value_at: fn(Cell) -> Value fails E,
) -> Bool {
  first = rules.find_where(rule => decides(rule, property, cell, extent, value_at))
  if first is some(at) and rules[at].sets.has(property) {
    found is some(setting) and is_source_of(rules[at], property, setting)
  } else {
    found is none
  }
}

spec fn decides<E>(
  rule: PlacedRule,
  property: Str,
  cell: Cell,
  extent: Extent,
  value_at: fn(Cell) -> Value fails E,
) -> Bool {
  (rule.sets.has(property) or rule.stops) and rule.matches(cell, extent, value_at)
}

// Whether it could change the answer for `cell` if the rule at `at` matched there. No earlier rule
// has decided it, and this one might give the property, or would stop a later one that might.
pub spec fn is_worth_testing<E>(
  rules: [PlacedRule],
  at: Size,
  property: Str,
  cell: Cell,
  extent: Extent,
  value_at: fn(Cell) -> Value fails E,
) -> Bool {
  at < rules.size
    and (rules[at].sets.has(property) or rules[at].stops)
    and (every i in 0..at { not decides(rules[i], property, cell, extent, value_at) })
    and might_give_from(rules, at, property, cell, extent)
}

// Whether the rule at `at`, or a later one, might give `cell` the property.
spec fn might_give_from(
  rules: [PlacedRule],
  at: Int,
  property: Str,
  cell: Cell,
  extent: Extent,
) -> Bool {
  any i in at..rules.size { might_give(rules, i, property, cell, extent) }
}

spec fn might_match(rule: PlacedRule, cell: Cell, extent: Extent) -> Bool {
  any piece in rule.pieces {
    piece.area.has(cell) and rule.test.is_possible(cell, piece.links, extent)
  }
}

// Whether one of the first `count` rules is sure to stop the others without setting the property.
spec fn is_surely_stopped(
  rules: [PlacedRule],
  count: Int,
  property: Str,
  cell: Cell,
  extent: Extent,
) -> Bool {
  any i, rule in rules {
    i < count
      and rule.stops
      and not rule.sets.has(property)
      and rule.test.is_certain()
      and might_match(rule, cell, extent)
  }
}

spec fn might_give(
  rules: [PlacedRule],
  at: Int,
  property: Str,
  cell: Cell,
  extent: Extent,
) -> Bool {
  0 <= at < rules.size
    and rules[at].sets.has(property)
    and might_match(rules[at], cell, extent)
    and not is_surely_stopped(rules, at, property, cell, extent)
}

spec fn is_next_setting(
  before: Setting?,
  after: Setting?,
  rule: PlacedRule,
  property: Str,
  is_match: Bool,
) -> Bool {
  if is_match and rule.sets.has(property) {
    after is some(setting) and is_source_of(rule, property, setting)
  } else {
    identical(after, before)
  }
}

spec fn might_match_in(rule: PlacedRule, piece: Size, cell: Cell, extent: Extent) -> Bool {
  piece < rule.pieces.size
    and rule.pieces[piece].area.has(cell)
    and rule.test.is_possible(cell, rule.pieces[piece].links, extent)
}

// Whether the layer has its rule's role, and only cells of the window in which that might match.
spec fn is_layer_of(
  layer: Layer,
  rules: [PlacedRule],
  window: Area,
  property: Str,
  extent: Extent,
) -> Bool {
  layer.position < rules.size
    and layer.piece < rules[layer.position].pieces.size
    and has_role(rules[layer.position], property, layer.role)
    and every cell: Cell {
      if layer.area.has(cell) {
        window.has(cell) and might_match_in(rules[layer.position], layer.piece, cell, extent)
      }
    }
}

// This doesn't call `role_of`, since a user's release can't then prove that `property` fits it.
spec fn has_role(rule: PlacedRule, property: Str, role: Role) -> Bool {
  if rule.sets.has(property) { return role is :sets }
  rule.stops and if rule.test.is_certain() { role is :always_stops } else { role is :may_stop }
}

spec fn has_layer(all: [Layer], position: Int, piece: Int, cell: Cell) -> Bool {
  any layer in all {
    layer.position == position and layer.piece == piece and layer.area.has(cell)
  }
}

// Whether there's a layer wherever in the window a rule that sets the property, or stops, might
// match.
spec fn leave_nothing_out(
  all: [Layer],
  rules: [PlacedRule],
  window: Area,
  property: Str,
  extent: Extent,
) -> Bool {
  every position, rule in rules {
    every piece: Size, cell: Cell {
      if (rule.sets.has(property) or rule.stops)
          and window.has(cell)
          and might_match_in(rule, piece, cell, extent) {
        has_layer(all, position, piece, cell)
      }
    }
  }
}

// Whether the block has a layer in just those cells where its rule is needed.
spec fn is_plan(
  block: Block,
  rules: [PlacedRule],
  window: Area,
  property: Str,
  extent: Extent,
) -> Bool {
  are_in_rule_order(block.layers)
    and (every layer in block.layers { is_layer_of(layer, rules, window, property, extent) })
    and every cell: Cell {
      if window.has(cell) and block.area.has(cell) {
        is_plan_at(block.layers, cell, rules, property, extent)
      }
    }
}

spec fn is_plan_at(
  own: [Layer],
  cell: Cell,
  rules: [PlacedRule],
  property: Str,
  extent: Extent,
) -> Bool {
  (every layer in own {
    if layer.area.has(cell) {
      might_give_from(rules, layer.position, property, cell, extent)
    }
  })
    and every position, rule in rules {
      every piece: Size {
        if (rule.sets.has(property) or rule.stops)
            and might_match_in(rule, piece, cell, extent)
            and might_give_from(rules, position, property, cell, extent) {
          has_layer(own, position, piece, cell)
        }
      }
    }
}

spec fn are_layers_of(
  all: [Layer],
  rules: [PlacedRule],
  window: Area,
  property: Str,
  extent: Extent,
) -> Bool {
  (every layer in all { is_layer_of(layer, rules, window, property, extent) })
    and leave_nothing_out(all, rules, window, property, extent)
}

// Whether the layer has `cell`, and its rule's test is met there.
spec fn hits<E>(
  layer: Layer,
  cell: Cell,
  rules: [PlacedRule],
  extent: Extent,
  value_at: fn(Cell) -> Value fails E,
) -> Bool {
  rule = rules.get(layer.position) else return false
  part = rule.pieces.get(layer.piece) else return false
  layer.area.has(cell) and rule.test.is_met(cell, part.links, extent, value_at)
}
