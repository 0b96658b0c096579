// A rule as a user writes it, and as a sheet keeps it.
part rules/changing, rules/fragments, rules/moving

import bytes { Bytes }
import ./conditions { Condition, Needs, Test, are_met }
import ./grid { Area, Axis, Cell, Extent, Index, Span, max_lines }
import ./pieces { Piece, agree, all_stem_from, are_apart, covers, gives, lie_in }
import ./references { Link, are_written, lost_link, stem_from }
import ./regions { inside, outside, reshaped }
import ./rejoining { outline, rejoined }
import ./shifts {
  Shift, filling_changes_no_other_cell, have_same_tests, revives_nothing, sees_only_past_edge,
}
import ./splices { Splice, inherits }
import ./values { Value }

pub data Rule {
  name: Text,
  priority: Int = 0,  // The higher one wins.
  areas: List<Area>,
  conditions: List<Condition> = [],
  needs: Needs = :all,
  sets: Map<Text, Value> = Map(),
  stops: Bool = false,  // Whether a match keeps every later rule from the cell.
}

// A rule as a sheet keeps it.
pub data PlacedRule {
  name: Text,
  priority: Int,
  test: Test,
  written: List<Link>,  // The references that it was given. Edits only move their fixed lines.
  sets: Map<Text, Value>,
  stops: Bool,
  pieces: List<Piece>,
}

// Bytes have a hash of each field's name, and those of `name` and `pieces` are the same. Users'
// saved sheets have `condition` for `test`.
pub PlacedRule is Bytes {
  pieces as "region"
  test as "condition"
}

pub fn PlacedRule.of(take rule: Rule) -> PlacedRule {
  claim result.stands_for(old rule)
  claim every extent: Extent {
    if every area in old rule.areas { extent.encloses(area) } { result.is_valid(extent) }
  }

  Rule { name, priority, areas, conditions, needs, sets, stops } = take rule
  (test, links) = Test.of(conditions, needs)
  pieces = rejoined(areas.map(area => Piece { area, links }))
  PlacedRule { name, priority, test, written: links, sets, stops, pieces }
}

pub fn PlacedRule.as_written(self) -> Rule {
  proved require @is_consistent()

  claim @reads_as(result)
  claim every extent: Extent {
    if lie_in(@pieces, extent) {
      every area in result.areas { extent.encloses(area) }
    }
  }

  Rule {
    name: @name,
    priority: @priority,
    areas: outline(@pieces),
    conditions: @test.conditions(@written),
    needs: @test.needs,
    sets: @sets,
    stops: @stops,
  }
}

pub fn PlacedRule.covers_any_of(self, area: Area) -> Bool {
  claim result == any cell: Cell { area.has(cell) and covers(@pieces, cell) }

  prove every piece in @pieces {
    (piece.area.overlap(area) is not none) == piece.area.meets(area)
  }

  @pieces.any(piece => piece.area.overlap(area) is not none)
}

// Returns none if the rule doesn't cover `cell`.
pub fn PlacedRule.links_at(self, cell: Cell) -> [Link]? {
  (try @pieces.first_where(piece => piece.area.has(cell))).links
}

// The rest of this file defines the words that the claims use, and proves them.

// What's true of every rule in a grid of that size.
pub spec fn PlacedRule.is_valid(self, extent: Extent) -> Bool {
  lie_in(@pieces, extent) and @is_consistent()
}

pub spec fn PlacedRule.is_consistent(self) -> Bool {
  are_apart(@pieces)
    and @has_every_link()
    and are_written(@written)
    and all_stem_from(@pieces, @written)
}

pub spec fn PlacedRule.has_every_link(self) -> Bool {
  @test.fits(@written) and every piece in @pieces {
    @test.fits(piece.links) and piece.links.size == @written.size
  }
}

pub spec fn differ_only_in_region(a: PlacedRule, b: PlacedRule) -> Bool {
  identical(a, PlacedRule { ..b, pieces: a.pieces })
}

// Whether this is `rule` as it was given.
pub spec fn PlacedRule.stands_for(self, rule: Rule) -> Bool {
  @reads_as(rule)
    and every piece in @pieces { @test.stands_for(rule.conditions, rule.needs, piece.links) }
}

// The same, whatever the edits have made of the references in its cells.
pub spec fn PlacedRule.reads_as(self, rule: Rule) -> Bool {
  @name == rule.name
    and @priority == rule.priority
    and @stops == rule.stops
    and identical(@sets, rule.sets)
    and @test.stands_for(rule.conditions, rule.needs, @written)
    and every cell: Cell {
      covers(@pieces, cell) == any area in rule.areas { area.has(cell) }
    }
}

// Whether the rule covers `cell`, and the cell passes its test.
pub spec fn PlacedRule.matches<E>(
  self,
  cell: Cell,
  extent: Extent,
  value_at: fn(Cell) -> Value fails E,
) -> Bool {
  any piece in @pieces {
    piece.area.has(cell) and @test.is_met(cell, piece.links, extent, value_at)
  }
}

// Whether the rule, as a caller wrote it, covers `cell` and has its conditions met there.
pub spec fn Rule.matches(self, cell: Cell, extent: Extent, value_at: fn(Cell) -> Value) -> Bool {
  (any area in @areas { area.has(cell) }) and are_met(@conditions, @needs, cell, extent, value_at)
}

pub proof fn PlacedRule.matches_as_written(
  self,
  rule: Rule,
  cell: Cell,
  extent: Extent,
  value_at: fn(Cell) -> Value,
) {
  require @stands_for(rule)

  claim @matches(cell, extent, value_at) == rule.matches(cell, extent, value_at)

  prove every piece in @pieces {
    @test.is_met(cell, piece.links, extent, value_at)
      == are_met(rule.conditions, rule.needs, cell, extent, value_at)
  }
}
