// Rules, and what they do to the cells of a window.
import bytes { Bytes }
import ./conditions { Condition, Needs, Test, are_met }
import ./grid { Area, Axis, Cell, Extent }
import ./pieces { Piece, agree, all_stem_from, are_apart, covers, gives, lie_in }
import ./references { Link, are_written, lost_link, stem_from }
import ./regions { inside, outside, reshaped }
import ./rejoining { outline, rejoined }
import ./values { Value }

pub data Rule {
  name: Text,
  priority: Int = 0,  // The higher one wins.
  areas: List<Area>,
  conditions: List<Condition> = [],
  needs: Needs = :all,
  sets: Map<Text, Value> = Map(),
  stops: Bool = false,  // Whether a match keeps every later rule from the cell.
}

// A rule as a sheet keeps it.
pub data PlacedRule {
  name: Text,
  priority: Int,
  test: Test,
  written: List<Link>,  // The references that it was given. Edits only move their fixed lines.
  sets: Map<Text, Value>,
  stops: Bool,
  pieces: List<Piece>,
}

// Bytes have a hash of each field's name, and those of `name` and `pieces` are the same. Users'
// saved sheets have `condition` for `test`.
pub PlacedRule is Bytes {
  pieces as "region"
  test as "condition"
}

pub fn PlacedRule.of(take rule: Rule) -> PlacedRule {
  claim result.stands_for(old rule)
  claim every extent: Extent {
    if every area in old rule.areas { extent.encloses(area) } { result.is_valid(extent) }
  }

  Rule { name, priority, areas, conditions, needs, sets, stops } = take rule
  (test, links) = Test.of(conditions, needs)
  pieces = rejoined(areas.map(area => Piece { area, links }))
  PlacedRule { name, priority, test, written: links, sets, stops, pieces }
}

pub fn PlacedRule.as_written(self) -> Rule {
  proved require @is_consistent()

  claim @reads_as(result)
  claim every extent: Extent {
    if lie_in(@pieces, extent) {
      every area in result.areas { extent.encloses(area) }
    }
  }

  Rule {
    name: @name,
    priority: @priority,
    areas: outline(@pieces),
    conditions: @test.conditions(@written),
    needs: @test.needs,
    sets: @sets,
    stops: @stops,
  }
}

// Returns `rule` as this one's replacement, with what the edits have made of the kept references.
pub fn PlacedRule.changed_to(self, take rule: Rule, like: Cell?) -> PlacedRule {
  proved require @is_consistent()

  claim result.reads_as(old rule) and result.carries_on(self, like)
  claim result.is_consistent()
  claim every extent: Extent {
    if every area in old rule.areas { extent.encloses(area) } { lie_in(result.pieces, extent) }
  }

  Rule { name, priority, areas, conditions, needs, sets, stops } = take rule
  (test, written) = Test.of(conditions, needs)
  old_slots = written.map(link => @written.find(link))
  rewritten = @pieces.map(piece => Piece {
    area: piece.area,
    links: carried_over(piece.links, written, old_slots),
  })

  gained = if like is some(cell) and @links_at(cell) is some(links) {
    carried_over(links, written, old_slots)
  } else {
    written
  }

  prove all_stem_from(rewritten, written)
  prove stem_from(gained, written) and gained.size == written.size
  prove every piece in rewritten { piece.links.size == written.size }
  pieces = reshaped(rewritten, areas, gained)
  prove every piece in pieces {
    stem_from(piece.links, written) and piece.links.size == written.size
  }

  PlacedRule { name, priority, test, written, sets, stops, pieces }
}

// Returns a cell's references after a change. Each that's kept has the slot where it used to be. If
// it was in several, any will do, since the edits treat equal references alike.
fn carried_over(before: [Link], written: [Link], old_slots: [Int?]) -> List<Link> {
  proved require old_slots.size == written.size
  proved require every found in old_slots {
    if found is some(old_slot) { 0 <= old_slot < before.size }
  }

  List.filled_by(written.size, slot => {
    if old_slots[slot] is some(old_slot) { before[old_slot] } else { written[slot] }
  })
}

pub fn PlacedRule.clear(edit self, area: Area) {
  claim @is_cleared(old self, area)
  claim every extent: Extent {
    if (old self).is_valid(extent) { @is_valid(extent) }
  }

  @pieces = rejoined(outside(@pieces, area))
}

pub fn PlacedRule.repair(edit self, area: Area, axis: Axis) {
  proved require @is_consistent()

  claim @is_repaired(old self, area, axis)
  claim every extent: Extent {
    if (old self).is_valid(extent) { @is_valid(extent) }
  }

  @pieces = rejoined(outside(@pieces, area) + repaired_parts(@pieces, @written, area, axis))
}

// Returns the parts of the pieces that are in `area`, with their references repaired.
fn repaired_parts(pieces: [Piece], written: [Link], area: Area, axis: Axis) -> List<Piece> {
  proved require agree(pieces), all_stem_from(pieces, written)

  claim agree(result) and all_stem_from(result, written)
  claim every part in result {
    area.encloses(part.area)
      and part.links.size == written.size
      and any piece in pieces { piece.area.encloses(part.area) }
  }

  claim every cell: Cell {
    covers(result, cell) == (covers(pieces, cell) and area.has(cell))
  }

  claim every cell: Cell, links: List<Link>, old_links: List<Link> {
    if gives(result, cell, links) and gives(pieces, cell, old_links) {
      are_repaired(links, old_links, written, axis)
    }
  }

  inside(pieces, area)
    .map(piece => Piece { area: piece.area, links: all_repaired(piece.links, written, axis) })
}

fn all_repaired(links: [Link], written: [Link], axis: Axis) -> List<Link> {
  proved require links.size == written.size

  claim are_repaired(result, links, written, axis)
  claim if stem_from(links, written) { stem_from(result, written) }

  List.filled_by(written.size, slot => links[slot].repaired(written[slot], axis))
}

// What's true of every rule in a grid of that size.
pub spec fn PlacedRule.is_valid(self, extent: Extent) -> Bool {
  lie_in(@pieces, extent) and @is_consistent()
}

pub spec fn PlacedRule.is_consistent(self) -> Bool {
  are_apart(@pieces)
    and @has_every_link()
    and are_written(@written)
    and all_stem_from(@pieces, @written)
}

pub spec fn PlacedRule.has_every_link(self) -> Bool {
  @test.fits(@written) and every piece in @pieces {
    @test.fits(piece.links) and piece.links.size == @written.size
  }
}

pub spec fn differ_only_in_region(a: PlacedRule, b: PlacedRule) -> Bool {
  identical(a, PlacedRule { ..b, pieces: a.pieces })
}

// Whether this is `rule` as it was given.
pub spec fn PlacedRule.stands_for(self, rule: Rule) -> Bool {
  @reads_as(rule)
    and every piece in @pieces { @test.stands_for(rule.conditions, rule.needs, piece.links) }
}

// The same, whatever the edits have made of the references in its cells.
pub spec fn PlacedRule.reads_as(self, rule: Rule) -> Bool {
  @name == rule.name
    and @priority == rule.priority
    and @stops == rule.stops
    and identical(@sets, rule.sets)
    and @test.stands_for(rule.conditions, rule.needs, @written)
    and every cell: Cell {
      covers(@pieces, cell) == any area in rule.areas { area.has(cell) }
    }
}

// Whether each cell has the references that it should, if this rule replaced `before`. A cell takes
// after itself if it was in that rule, and otherwise after `like`, if there is one.
pub spec fn PlacedRule.carries_on(self, before: PlacedRule, like: Cell?) -> Bool {
  every cell: Cell, links: List<Link> {
    if gives(@pieces, cell, links) {
      model = if covers(before.pieces, cell) { some(cell) } else { like }
      if model is some(origin) {
        every old_links: List<Link> {
          if gives(before.pieces, origin, old_links) {
            are_carried_over(links, @written, old_links, before.written)
          }
        }
      } else {
        links == @written
      }
    }
  }
}

// Whether each reference that's written as it was before is what it was, and any other is as
// written.
pub spec fn are_carried_over(
  links: [Link],
  written: [Link],
  old_links: [Link],
  old_written: [Link],
) -> Bool {
  links.size == written.size and old_links.size == old_written.size and every slot, link in links {
    (old_written.has(written[slot]) or link == written[slot])
      and every old_slot, old_link in old_links {
        if old_written[old_slot] == written[slot] { link == old_link }
      }
  }
}

pub spec fn PlacedRule.is_cleared(self, before: PlacedRule, area: Area) -> Bool {
  differ_only_in_region(before, self) and every cell: Cell, links: List<Link> {
    gives(@pieces, cell, links) == (gives(before.pieces, cell, links) and not area.has(cell))
  }
}

pub spec fn PlacedRule.is_repaired(self, before: PlacedRule, area: Area, axis: Axis) -> Bool {
  differ_only_in_region(before, self)
    and (every cell: Cell { covers(@pieces, cell) == covers(before.pieces, cell) })
    and every cell: Cell, links: List<Link>, old_links: List<Link> {
      if gives(@pieces, cell, links) and gives(before.pieces, cell, old_links) {
        if area.has(cell) {
          are_repaired(links, old_links, @written, axis)
        } else {
          links == old_links
        }
      }
    }
}

// For rows, whether each row that was written as relative is as written, and all else is as it was.
spec fn are_repaired(links: [Link], old_links: [Link], written: [Link], axis: Axis) -> Bool {
  links.size == written.size and old_links.size == written.size and every slot, link in links {
    source = if written[slot].coordinate(axis) is some(:relative(_)) {
      written[slot]
    } else {
      old_links[slot]
    }

    link.coordinate(axis) == source.coordinate(axis)
      and link.coordinate(axis.other()) == old_links[slot].coordinate(axis.other())
  }
}

// Whether the rule, as a caller wrote it, covers `cell` and has its conditions met there.
pub spec fn Rule.matches(self, cell: Cell, extent: Extent, value_at: fn(Cell) -> Value) -> Bool {
  (any area in @areas { area.has(cell) }) and are_met(@conditions, @needs, cell, extent, value_at)
}

pub proof fn PlacedRule.matches_as_written(
  self,
  rule: Rule,
  cell: Cell,
  extent: Extent,
  value_at: fn(Cell) -> Value,
) {
  require @stands_for(rule)

  claim @matches(cell, extent, value_at) == rule.matches(cell, extent, value_at)

  prove every piece in @pieces {
    @test.is_met(cell, piece.links, extent, value_at)
      == are_met(rule.conditions, rule.needs, cell, extent, value_at)
  }
}

pub fn PlacedRule.covers_any_of(self, area: Area) -> Bool {
  claim result == any cell: Cell { area.has(cell) and covers(@pieces, cell) }

  prove every piece in @pieces {
    (piece.area.overlap(area) is not none) == piece.area.meets(area)
  }

  @pieces.any(piece => piece.area.overlap(area) is not none)
}

// Returns none if the rule doesn't cover `cell`.
pub fn PlacedRule.links_at(self, cell: Cell) -> [Link]? {
  (try @pieces.first_where(piece => piece.area.has(cell))).links
}

// The part of a rule's region in which its conditions read the same.
pub data Fragment { areas: List<Area>, conditions: List<Condition> }

pub fn PlacedRule.fragments(self) -> List<Fragment> {
  proved require @has_every_link()

  // What's left of a lost reference can keep pieces apart, but mustn't show in a fragment. So it's
  // dropped, and the pieces with lost references are rejoined.
  has_remains = @pieces.any(piece => piece.links.any(link => link.is_lost() and link != lost_link))
  var groups = Map<List<Link>, List<Area>>(), with_losses = List<Piece>()
  for piece in @pieces {
    invariant @can_show(groups) and every other in with_losses { @test.fits(other.links) }

    if has_remains and piece.links.any(link => link.is_lost()) {
      links = piece.links.map(link => if link.is_lost() { lost_link } else { link })
      with_losses.push(Piece { area: piece.area, links })
    } else {
      groups.get_or_insert(piece.links, []).push(piece.area)
    }
  }

  for piece in rejoined(with_losses) {
    invariant @can_show(groups)

    groups.get_or_insert(piece.links, []).push(piece.area)
  }

  // With `groups.map`, a user's release can't prove that each key is the references of a piece.
  var fragments = List<Fragment>()
  for links, areas in groups {
    fragments.push(Fragment { areas, conditions: @test.conditions(links) })
  }

  // Rejoining all the pieces would give this order too, but take 20 times as long.
  fragments.sort_by(fragment => fragment.areas[0].sort_key(:rows))
  fragments
}

spec fn PlacedRule.can_show(self, groups: Map<List<Link>, List<Area>>) -> Bool {
  every links, areas in groups { @test.fits(links) and areas.size > 0 }
}

// A property's value, and the name of the rule that's responsible for it.
pub data Setting { value: Value, rule: Text }

// What the rules give one cell.
pub data Outcome { properties: Map<Text, Setting> = Map(), stopped_by: Text? = none }

// Takes in a matching rule, which has to come after all those that were taken in before.
fn Outcome.apply(edit self, rule: PlacedRule) {
  claim @follows(old self, rule)

  if @stopped_by is not none { return }
  for property, value in rule.sets {
    if not @properties.has(property) { @properties[property] = Setting { value, rule: rule.name } }
  }

  if rule.stops { @stopped_by = rule.name }
}

// Whether this is what `before` becomes when `rule` matches.
spec fn Outcome.follows(self, before: Outcome, rule: PlacedRule) -> Bool {
  is_open = before.stopped_by is none
  @stopped_by == (if is_open and rule.stops { some(rule.name) } else { before.stopped_by })
    and every property: Text {
      if is_open and not before.properties.has(property) and rule.sets.has(property) {
        @properties.get(property) is some(setting) and rule.is_source_of(property, setting)
      } else {
        identical(@properties.get(property), before.properties.get(property))
      }
    }
}

pub spec fn PlacedRule.is_source_of(self, property: Text, setting: Setting) -> Bool {
  setting.rule == @name and identical(@sets.get(property), some(setting.value))
}

// Returns the outcome of each cell in the window that some rule matches. It goes a rule at a time,
// so that a piece outside the window costs one comparison, and not one for each cell.
pub fn outcomes<E>(
  rules: [PlacedRule],
  window: Area,
  extent: Extent,
  value_at: fn(Cell) -> Value fails E,
) -> Map<Cell, Outcome> fails E {
  proved require every rule in rules { rule.has_every_link() }

  claim if succeeds {
    every cell: Cell {
      if window.has(cell) {
        is_outcome(result.get(cell), rules, cell, extent, value_at)
      } else {
        not result.has(cell)
      }
    }
  }

  var found = Map<Cell, Outcome>()
  for at, rule in rules {
    invariant every cell: Cell {
      if window.has(cell) {
        is_outcome(found.get(cell), rules[..at], cell, extent, value_at)
      } else {
        not found.has(cell)
      }
    }

    spec before = found
    rule.apply_to(rule.matching_cells(window, extent, value_at), edit found)
    prove every cell: Cell {
      if window.has(cell) {
        is_outcome(found.get(cell), rules[..at + 1], cell, extent, value_at)
      }
    } by {
      one_more_rule(before.get(cell), found.get(cell), rules, at, cell, extent, value_at)
    }
  }

  found
}

fn PlacedRule.apply_to(self, cells: [Cell], edit found: Map<Cell, Outcome>) {
  claim every cell: Cell {
    is_next_outcome((old found).get(cell), found.get(cell), self, cells.has(cell))
  }

  for at, matched in cells {
    invariant every cell: Cell {
      is_next_outcome((old found).get(cell), found.get(cell), self, cells[..at].has(cell))
    }

    found.get_or_insert(matched, Outcome {}).apply(self)
  }
}

spec fn is_next_outcome(
  before: Outcome?,
  after: Outcome?,
  rule: PlacedRule,
  is_match: Bool,
) -> Bool {
  if is_match {
    after is some(outcome) and outcome.follows(before else Outcome {}, rule)
  } else {
    identical(after, before)
  }
}

// Whether `found` is what `rules` give `cell`, if the earlier ones take precedence.
pub spec fn is_outcome<E>(
  found: Outcome?,
  rules: [PlacedRule],
  cell: Cell,
  extent: Extent,
  value_at: fn(Cell) -> Value fails E,
) -> Bool {
  outcome = found else return every rule in rules { not rule.matches(cell, extent, value_at) }
  stopper = rules.find_where(rule => rule.matches(cell, extent, value_at) and rule.stops)
  (any rule in rules { rule.matches(cell, extent, value_at) })
    and outcome.stopped_by == (if stopper is some(at) { some(rules[at].name) } else { none })
    and every property: Text {
      first =
        rules.find_where(rule => rule.matches(cell, extent, value_at) and rule.sets.has(property))
      if first is some(at) and not (stopper is some(stop) and stop < at) {
        outcome.properties.get(property) is some(setting)
          and rules[at].is_source_of(property, setting)
      } else {
        not outcome.properties.has(property)
      }
    }
}

proof fn one_more_rule<E>(
  before: Outcome?,
  after: Outcome?,
  rules: [PlacedRule],
  at: Size,
  cell: Cell,
  extent: Extent,
  value_at: fn(Cell) -> Value fails E,
) {
  require at < rules.size, is_outcome(before, rules[..at], cell, extent, value_at)
  require is_next_outcome(before, after, rules[at], rules[at].matches(cell, extent, value_at))

  claim is_outcome(after, rules[..at + 1], cell, extent, value_at)

  is_match = rules[at].matches(cell, extent, value_at)
  stopper = rules[..at].find_where(rule => rule.matches(cell, extent, value_at) and rule.stops)
  prove rules[..at + 1].find_where(rule => rule.matches(cell, extent, value_at) and rule.stops)
    == if stopper is none and is_match and rules[at].stops { some(at) } else { stopper }

  prove every property: Text {
    first = rules[..at].find_where(
      rule => rule.matches(cell, extent, value_at) and rule.sets.has(property)
    )
    rules[..at + 1].find_where(
      rule => rule.matches(cell, extent, value_at) and rule.sets.has(property)
    ) == if first is none and is_match and rules[at].sets.has(property) { some(at) } else { first }
  }
}

fn PlacedRule.matching_cells<E>(
  self,
  window: Area,
  extent: Extent,
  value_at: fn(Cell) -> Value fails E,
) -> List<Cell> fails E {
  proved require @has_every_link()

  claim if succeeds {
    every cell: Cell {
      result.has(cell) == (window.has(cell) and @matches(cell, extent, value_at))
    }
  }

  var cells = List<Cell>()
  for at, piece in @pieces {
    invariant every cell: Cell {
      cells.has(cell)
        == (window.has(cell) and any done in @pieces[..at] {
          done.area.has(cell) and @test.is_met(cell, done.links, extent, value_at)
        })
    }

    visible = piece.area.overlap(window) else continue
    cells.append(@test.passing(visible, piece.links, extent, value_at))
  }

  cells
}

// Whether the rule covers `cell`, and the cell passes its test.
pub spec fn PlacedRule.matches<E>(
  self,
  cell: Cell,
  extent: Extent,
  value_at: fn(Cell) -> Value fails E,
) -> Bool {
  any piece in @pieces {
    piece.area.has(cell) and @test.is_met(cell, piece.links, extent, value_at)
  }
}
