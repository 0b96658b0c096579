// What the rules give a window's cells for one property, from as few of their values as will do.
import ./conditions { Test }
import ./grid { Area, Cell, Extent }
import ./layers { Block, Layer, Plan, Role, are_in_rule_order, is_any_due, is_behind_bar, is_due }
import ./outcomes { Setting, is_source_of }
import ./references { Link }
import ./rules { PlacedRule }
import ./values { Value }

// Returns the setting of each cell in the window that has `property`. Where each rule could matter
// is worked out by rectangles, so a cell that no rule matches costs nothing but its tests.
pub fn settings<E>(
  rules: [PlacedRule],
  window: Area,
  property: Str,
  extent: Extent,
  value_at: fn(Cell) -> Value fails E,
) -> Map<Cell, Setting> fails E {
  proved require every rule in rules { rule.has_every_link() }

  claim if succeeds {
    every cell: Cell {
      if window.has(cell) {
        is_setting(result.get(cell), rules, property, cell, extent, value_at)
      } else {
        not result.has(cell)
      }
    }
  }

  claim if succeeds { conditions.Term.value never failed } except [value_at]

  var plan = Plan.of(layers_of(rules, window, property, extent)), found = Map<Cell, Setting>()
  spec all = plan.layers
  prove every cell: Cell {
    if window.has(cell) {
      is_any_due(all, cell) or is_setting(none, rules, property, cell, extent, value_at)
    }
  } by {
    due_is_a_chance(all, cell, rules, window, property, extent)
    setter_had_a_chance(cell, rules, property, extent, value_at)
  }

  while plan.next() is some(block) {
    invariant plan.layers == all
    invariant conditions.Term.value never failed
    invariant every cell: Cell {
      if window.has(cell) {
        is_setting(found.get(cell), rules, property, cell, extent, value_at)
          or (not found.has(cell) and plan.has(cell) and is_any_due(all, cell))
      } else {
        not found.has(cell)
      }
    }

    proof is_planned(block, all, rules, window, property, extent)
    settle(block, rules, window, property, extent, value_at, edit found)
  }

  found
}

// Lists where in the window each rule that sets the property, or stops, might match.
fn layers_of(rules: [PlacedRule], window: Area, property: Str, extent: Extent) -> List<Layer> {
  proved require every rule in rules { rule.has_every_link() }

  claim are_in_rule_order(result)
  claim every layer in result { is_layer_of(layer, rules, window, property, extent) }
  claim leave_nothing_out(result, rules, window, property, extent)

  var found = List<Layer>()
  for position, rule in rules {
    invariant are_in_rule_order(found) and every layer in found { layer.position < position }
    invariant every layer in found { is_layer_of(layer, rules, window, property, extent) }
    invariant leave_nothing_out(found, rules[..position], window, property, extent)

    role = role_of(rule, property) else continue
    found.append(rule_layers(rule, role, position, window, extent))
  }

  found
}

fn role_of(rule: PlacedRule, property: Str) -> Role? {
  if rule.sets.has(property) { return :sets }
  if not rule.stops { return none }
  if rule.test.must_pass() { :bars } else { :stops }
}

fn rule_layers(
  rule: PlacedRule,
  role: Role,
  position: Size,
  window: Area,
  extent: Extent,
) -> List<Layer> {
  proved require rule.has_every_link()

  claim every layer in result {
    layer.role == role and layer.position == position and layer.piece < rule.pieces.size
  }

  claim every piece: Size, cell: Cell {
    (any layer in result { layer.piece == piece and layer.area.has(cell) })
      == (window.has(cell) and might_match_in(rule, piece, cell, extent))
  }

  var found = List<Layer>()
  for at, part in rule.pieces {
    invariant every piece: Size, cell: Cell {
      (any layer in found { layer.piece == piece and layer.area.has(cell) })
        == (piece < at and window.has(cell) and might_match_in(rule, piece, cell, extent))
    }

    visible = part.area.overlap(window) else continue
    areas = rule.test.possible_parts(visible, part.links, extent)
    found.append(areas.map(area => Layer { area, role, position, piece: at }))
  }

  found
}

// Finds the settings of a block's cells. It goes a layer at a time, and a cell is closed once a
// rule sets the property there or stops.
fn settle<E>(
  block: Block,
  rules: [PlacedRule],
  window: Area,
  property: Str,
  extent: Extent,
  value_at: fn(Cell) -> Value fails E,
  edit found: Map<Cell, Setting>,
) fails E {
  proved require every rule in rules { rule.has_every_link() }
  proved require is_plan(block, rules, window, property, extent)

  claim if succeeds {
    every cell: Cell {
      if window.has(cell) and block.area.has(cell) {
        if not (old found).has(cell)
            or is_setting((old found).get(cell), rules, property, cell, extent, value_at) {
          is_setting(found.get(cell), rules, property, cell, extent, value_at)
        }
      } else {
        identical(found.get(cell), (old found).get(cell))
      }
    }
  }

  claim if succeeds { conditions.Term.value never failed } except [value_at]

  var closed = Set<Cell>()
  for at, layer in block.layers {
    invariant conditions.Term.value never failed
    invariant every cell: Cell {
      closed.has(cell)
        == (block.area.has(cell)
          and any done in block.layers[..at] { hits(done, cell, rules, extent, value_at) })
    }

    invariant every cell: Cell {
      if closed.has(cell) {
        if not (old found).has(cell)
            or is_setting((old found).get(cell), rules, property, cell, extent, value_at) {
          is_setting(found.get(cell), rules, property, cell, extent, value_at)
        }
      } else {
        identical(found.get(cell), (old found).get(cell))
      }
    }

    rule = rule_of(layer, rules)
    area = layer.area.overlap(block.area) else continue
    prove every cell: Cell {
      if area.has(cell) and not closed.has(cell) {
        is_worth_testing(rules, layer.position, property, cell, extent, value_at)
      }
    } by {
      prove window.has(cell) and is_plan_at(block.layers, cell, rules, property, extent)
      deciders_hit(block.layers, cell, rules, property, extent, value_at)
      prove has_chance(rules, layer.position, property, cell, extent)
    }

    matched = matching(rule, layer, area, closed, extent, value_at)
    prove every cell in matched {
      every setting: Setting? {
        is_setting(setting, rules, property, cell, extent, value_at)
          == is_next_setting(none, setting, rule, property, true)
      }
    } by {
      first_decider_settles(rules, layer.position, cell, property, extent, value_at)
    }

    close(matched, rule, property, edit closed, edit found)
  }

  prove every cell: Cell {
    if window.has(cell) and block.area.has(cell) and not closed.has(cell) {
      is_setting(none, rules, property, cell, extent, value_at)
    }
  } by {
    deciders_hit(block.layers, cell, rules, property, extent, value_at)
    setter_had_a_chance(cell, rules, property, extent, value_at)
  }
}

// Closes the cells that `rule` matched, and gives them its setting, if it has one.
fn close(
  matched: [Cell],
  rule: PlacedRule,
  property: Str,
  edit closed: Set<Cell>,
  edit found: Map<Cell, Setting>,
) {
  claim every cell: Cell {
    closed.has(cell) == ((old closed).has(cell) or matched.has(cell))
  }

  claim every cell: Cell {
    is_next_setting((old found).get(cell), found.get(cell), rule, property, matched.has(cell))
  }

  closed.extend(matched)
  for at, given in matched {
    invariant every cell: Cell {
      is_next_setting(
        (old found).get(cell),
        found.get(cell),
        rule,
        property,
        matched[..at].has(cell),
      )
    }

    if rule.sets.get(property) is some(value) { found[given] = Setting { value, rule: rule.name } }
  }
}

// Tests a layer's rule in the cells of `area` that aren't closed. Lists those that it matches.
fn matching<E>(
  rule: PlacedRule,
  layer: Layer,
  area: Area,
  closed: Set<Cell>,
  extent: Extent,
  value_at: fn(Cell) -> Value fails E,
) -> List<Cell> fails E {
  proved require rule.has_every_link(), layer.piece < rule.pieces.size
  proved require every cell: Cell {
    if area.has(cell) { might_match_in(rule, layer.piece, cell, extent) }
  }

  claim if succeeds {
    every cell: Cell {
      result.has(cell)
        == (area.has(cell)
          and not closed.has(cell)
          and rule.test.is_met(cell, rule.pieces[layer.piece].links, extent, value_at))
    }
  }

  claim before Test.passes_sparingly(_, cell, _, _, _) {
    area.has(cell) and not closed.has(cell)
  } except [value_at]

  claim if succeeds { conditions.Term.value never failed } except [value_at]

  links = links_of(layer, rule)
  var matched = List<Cell>()
  for row in area.rows.start..area.rows.end {
    for column in area.columns.start..area.columns.end {
      invariant every cell: Cell {
        matched.has(cell)
          == (area.has(cell)
            and (cell.row < row or (cell.row == row and cell.column < column))
            and not closed.has(cell)
            and rule.test.is_met(cell, links, extent, value_at))
      }

      tested = Cell { row, column }
      if not closed.has(tested) and rule.test.passes_sparingly(tested, links, extent, value_at) {
        matched.push(tested)
      }
    }
  }

  matched
}

// These two take no closure, so that each index is proved once, and not for each caller's
// `value_at`.
fn rule_of(layer: Layer, rules: [PlacedRule]) -> read PlacedRule {
  proved require layer.position < rules.size

  rules[layer.position]
}

fn links_of(layer: Layer, rule: PlacedRule) -> [Link] {
  proved require layer.piece < rule.pieces.size

  rule.pieces[layer.piece].links
}

// The rest of this file defines the words that the claims use, and proves them.

// Whether `found` is from the first rule that matches `cell` and either sets `property` or stops.
pub spec fn is_setting<E>(
  found: Setting?,
  rules: [PlacedRule],
  property: Str,
  cell: Cell,
  extent: Extent,
  value_at: fn(Cell) -> Value fails E,
) -> Bool {
  first = rules.find_where(rule => decides(rule, property, cell, extent, value_at))
  if first is some(at) and rules[at].sets.has(property) {
    found is some(setting) and is_source_of(rules[at], property, setting)
  } else {
    found is none
  }
}

spec fn decides<E>(
  rule: PlacedRule,
  property: Str,
  cell: Cell,
  extent: Extent,
  value_at: fn(Cell) -> Value fails E,
) -> Bool {
  (rule.sets.has(property) or rule.stops) and rule.matches(cell, extent, value_at)
}

// Whether it could change the answer for `cell` if the rule at `at` matched there. No earlier rule
// has decided it, and this one might give the property, or would stop a later one that might.
pub spec fn is_worth_testing<E>(
  rules: [PlacedRule],
  at: Size,
  property: Str,
  cell: Cell,
  extent: Extent,
  value_at: fn(Cell) -> Value fails E,
) -> Bool {
  at < rules.size
    and (rules[at].sets.has(property) or rules[at].stops)
    and (every i in 0..at { not decides(rules[i], property, cell, extent, value_at) })
    and has_chance(rules, at, property, cell, extent)
}

// Whether the rule at `at`, or a later one, might give `cell` the property.
spec fn has_chance(
  rules: [PlacedRule],
  at: Int,
  property: Str,
  cell: Cell,
  extent: Extent,
) -> Bool {
  any i in at..rules.size { might_give(rules, i, property, cell, extent) }
}

spec fn might_match(rule: PlacedRule, cell: Cell, extent: Extent) -> Bool {
  any piece in rule.pieces {
    piece.area.has(cell) and rule.test.is_possible(cell, piece.links, extent)
  }
}

// Whether one of the first `count` rules is sure to stop the others without setting the property.
spec fn is_barred(
  rules: [PlacedRule],
  count: Int,
  property: Str,
  cell: Cell,
  extent: Extent,
) -> Bool {
  any i, rule in rules {
    i < count
      and rule.stops
      and not rule.sets.has(property)
      and rule.test.is_certain()
      and might_match(rule, cell, extent)
  }
}

spec fn might_give(
  rules: [PlacedRule],
  at: Int,
  property: Str,
  cell: Cell,
  extent: Extent,
) -> Bool {
  0 <= at < rules.size
    and rules[at].sets.has(property)
    and might_match(rules[at], cell, extent)
    and not is_barred(rules, at, property, cell, extent)
}

spec fn is_next_setting(
  before: Setting?,
  after: Setting?,
  rule: PlacedRule,
  property: Str,
  is_match: Bool,
) -> Bool {
  if is_match and rule.sets.has(property) {
    after is some(setting) and is_source_of(rule, property, setting)
  } else {
    identical(after, before)
  }
}

spec fn might_match_in(rule: PlacedRule, piece: Size, cell: Cell, extent: Extent) -> Bool {
  piece < rule.pieces.size
    and rule.pieces[piece].area.has(cell)
    and rule.test.is_possible(cell, rule.pieces[piece].links, extent)
}

// Whether the layer has its rule's role, and only cells of the window in which that might match.
spec fn is_layer_of(
  layer: Layer,
  rules: [PlacedRule],
  window: Area,
  property: Str,
  extent: Extent,
) -> Bool {
  layer.position < rules.size
    and layer.piece < rules[layer.position].pieces.size
    and has_role(rules[layer.position], property, layer.role)
    and every cell: Cell {
      if layer.area.has(cell) {
        window.has(cell) and might_match_in(rules[layer.position], layer.piece, cell, extent)
      }
    }
}

// This doesn't call `role_of`, since a user's release can't then prove that `property` fits it.
spec fn has_role(rule: PlacedRule, property: Str, role: Role) -> Bool {
  if rule.sets.has(property) { return role is :sets }
  rule.stops and if rule.test.is_certain() { role is :bars } else { role is :stops }
}

spec fn has_layer(all: [Layer], position: Int, piece: Int, cell: Cell) -> Bool {
  any layer in all {
    layer.position == position and layer.piece == piece and layer.area.has(cell)
  }
}

// Whether there's a layer wherever in the window a rule that sets the property, or stops, might
// match.
spec fn leave_nothing_out(
  all: [Layer],
  rules: [PlacedRule],
  window: Area,
  property: Str,
  extent: Extent,
) -> Bool {
  every position, rule in rules {
    every piece: Size, cell: Cell {
      if (rule.sets.has(property) or rule.stops)
          and window.has(cell)
          and might_match_in(rule, piece, cell, extent) {
        has_layer(all, position, piece, cell)
      }
    }
  }
}

// Whether the block has a layer in just those cells where its rule might match, and has a chance to
// matter.
spec fn is_plan(
  block: Block,
  rules: [PlacedRule],
  window: Area,
  property: Str,
  extent: Extent,
) -> Bool {
  are_in_rule_order(block.layers)
    and (every layer in block.layers { is_layer_of(layer, rules, window, property, extent) })
    and every cell: Cell {
      if window.has(cell) and block.area.has(cell) {
        is_plan_at(block.layers, cell, rules, property, extent)
      }
    }
}

spec fn is_plan_at(
  own: [Layer],
  cell: Cell,
  rules: [PlacedRule],
  property: Str,
  extent: Extent,
) -> Bool {
  (every layer in own {
    if layer.area.has(cell) { has_chance(rules, layer.position, property, cell, extent) }
  })
    and every position, rule in rules {
      every piece: Size {
        if (rule.sets.has(property) or rule.stops)
            and might_match_in(rule, piece, cell, extent)
            and has_chance(rules, position, property, cell, extent) {
          has_layer(own, position, piece, cell)
        }
      }
    }
}

spec fn are_layers_of(
  all: [Layer],
  rules: [PlacedRule],
  window: Area,
  property: Str,
  extent: Extent,
) -> Bool {
  (every layer in all { is_layer_of(layer, rules, window, property, extent) })
    and leave_nothing_out(all, rules, window, property, extent)
}

proof fn is_planned(
  block: Block,
  all: [Layer],
  rules: [PlacedRule],
  window: Area,
  property: Str,
  extent: Extent,
) {
  require are_layers_of(all, rules, window, property, extent),
    block.stands_for(all),
    block.is_plain()

  claim is_plan(block, rules, window, property, extent)

  prove every cell: Cell {
    if window.has(cell) and block.area.has(cell) {
      is_plan_at(block.layers, cell, rules, property, extent)
    }
  } by {
    due_is_a_chance(all, cell, rules, window, property, extent)
    prove every layer in all {
      if layer.area.has(cell) { block.layers.has(layer) == is_due(all, layer, cell) }
    }
  }
}

proof fn due_is_a_chance(
  all: [Layer],
  cell: Cell,
  rules: [PlacedRule],
  window: Area,
  property: Str,
  extent: Extent,
) {
  require are_layers_of(all, rules, window, property, extent), window.has(cell)

  claim every layer in all {
    if layer.area.has(cell) {
      is_due(all, layer, cell) == has_chance(rules, layer.position, property, cell, extent)
    }
  }

  claim if has_chance(rules, 0, property, cell, extent) { is_any_due(all, cell) }

  prove every position, rule in rules {
    if rule.sets.has(property) or rule.stops {
      might_match(rule, cell, extent)
        == any layer in all { layer.position == position and layer.area.has(cell) }
    }
  }

  prove every position: Int {
    is_behind_bar(all, position, cell) == is_barred(rules, position, property, cell, extent)
  }
}

// Whether the layer has `cell`, and its rule's test is met there.
spec fn hits<E>(
  layer: Layer,
  cell: Cell,
  rules: [PlacedRule],
  extent: Extent,
  value_at: fn(Cell) -> Value fails E,
) -> Bool {
  rule = rules.get(layer.position) else return false
  part = rule.pieces.get(layer.piece) else return false
  layer.area.has(cell) and rule.test.is_met(cell, part.links, extent, value_at)
}

// A rule that decides a cell, and has a chance to matter there, has a layer that hits it.
proof fn deciders_hit<E>(
  own: [Layer],
  cell: Cell,
  rules: [PlacedRule],
  property: Str,
  extent: Extent,
  value_at: fn(Cell) -> Value fails E,
) {
  require is_plan_at(own, cell, rules, property, extent)

  claim every position, rule in rules {
    if decides(rule, property, cell, extent, value_at)
        and has_chance(rules, position, property, cell, extent) {
      any layer in own {
        layer.position == position and hits(layer, cell, rules, extent, value_at)
      }
    }
  } by {
    if rule.pieces.find_where(
      part => part.area.has(cell) and rule.test.is_met(cell, part.links, extent, value_at)
    ) is some(piece) {
      prove might_match_in(rule, piece, cell, extent)
    }
  }
}

// If a cell has the property, the rule that gave it had a chance to.
proof fn setter_had_a_chance<E>(
  cell: Cell,
  rules: [PlacedRule],
  property: Str,
  extent: Extent,
  value_at: fn(Cell) -> Value fails E,
) {
  claim is_setting(none, rules, property, cell, extent, value_at) or any at, rule in rules {
    decides(rule, property, cell, extent, value_at)
      and might_give(rules, at, property, cell, extent)
  }

  if rules.find_where(rule => decides(rule, property, cell, extent, value_at)) is some(first) {
    prove might_match(rules[first], cell, extent)
    prove every i, rule in rules {
      if rule.test.is_certain() and might_match(rule, cell, extent) {
        rule.matches(cell, extent, value_at)
      }
    }

    prove not is_barred(rules, first, property, cell, extent)
  }
}

proof fn first_decider_settles<E>(
  rules: [PlacedRule],
  at: Size,
  cell: Cell,
  property: Str,
  extent: Extent,
  value_at: fn(Cell) -> Value fails E,
) {
  require is_worth_testing(rules, at, property, cell, extent, value_at)
  require decides(rules[at], property, cell, extent, value_at)

  claim every setting: Setting? {
    is_setting(setting, rules, property, cell, extent, value_at)
      == is_next_setting(none, setting, rules[at], property, true)
  }

  // A user's release may miss that the search finds anything.
  prove any rule in rules { decides(rule, property, cell, extent, value_at) }

  if rules.find_where(rule => decides(rule, property, cell, extent, value_at)) is some(first) {
    prove decides(rules[first], property, cell, extent, value_at)
    prove first >= at
    prove first == at
  }
}
