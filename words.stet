// The words that a Sheet's claims use. None of this is compiled.
part of cellrules

// The rules in the order in which they apply, for the laws in proved.stet.
internal spec fn Sheet.placed(self) -> [PlacedRule] { @rules }

pub spec fn Sheet.has_rule(self, name: Str) -> Bool {
  any rule in @rules { rule.name == name }
}

pub spec fn Sheet.index_of(self, name: Str) -> Int? { @rules.find_where(rule => rule.name == name) }

pub spec fn Sheet.is_with_rule(self, before: Sheet, rule: Rule) -> Bool {
  any placed in @rules {
    placed.stands_for(rule) and identical(@rules, with_rule(before.rules, placed))
  }
}

pub spec fn Sheet.accepts_change(self, name: Str, rule: Rule, like: Cell?) -> Bool {
  at = @index_of(name) else return false
  (rule.name == name or not @has_rule(rule.name))
    and (every area in rule.areas { @extent.encloses(area) })
    and if like is some(cell) { covers(@rules[at].pieces, cell) }
}

// Whether this sheet is `before` with `rule` in place of the one called `name`.
pub spec fn Sheet.is_with_change(self, before: Sheet, name: Str, rule: Rule, like: Cell?) -> Bool {
  at = before.index_of(name) else return false
  replaced = before.rules[at]
  any changed in @rules {
    changed.reads_as(rule)
      and changed.carries_on(replaced, like)
      and if rule.priority == replaced.priority {
        identical(@rules, before.rules[..at] + [changed] + before.rules[at + 1..])
      } else {
        identical(@rules, with_rule(before.rules.without(at), changed))
      }
  }
}

// Whether the grid's size and every rule but the one called `name` are as they were.
pub spec fn Sheet.is_same_but_for(self, before: Sheet, name: Str) -> Bool {
  @extent == before.extent
    and @rules.size == before.rules.size
    and every i, rule in before.rules { rule.name == name or identical(@rules[i], rule) }
}

// Puts `rule` after those of its own priority or higher.
spec fn with_rule(others: [PlacedRule], rule: PlacedRule) -> [PlacedRule] {
  at = others.find_where(other => other.priority < rule.priority) else others.size
  others[..at] + [rule] + others[at..]
}

// Whether `setting` is from a rule that matches `cell`, and no matching rule of a higher priority
// sets that property or stops.
pub spec fn Sheet.is_rightful(
  self,
  cell: Cell,
  property: Text,
  setting: Setting,
  value_at: fn(Cell) -> Value,
) -> Bool {
  any source in @rules {
    is_source_of(source, property, setting)
      and source.matches(cell, @extent, value_at)
      and every other in @rules {
        if other.priority > source.priority and other.matches(cell, @extent, value_at) {
          not other.stops and not other.sets.has(property)
        }
      }
  }
}

// Whether this sheet is `smaller` with `count` more lines at `at`, whatever rules those lines have.
pub spec fn Sheet.is_with_more_lines(
  self,
  smaller: Sheet,
  axis: Axis,
  at: Int,
  count: Int,
) -> Bool {
  @extent.lines(axis) == smaller.extent.lines(axis) + count
    and @extent.lines(axis.other()) == smaller.extent.lines(axis.other())
    and @rules.size == smaller.rules.size
    and every i, rule in smaller.rules {
      differ_only_in_region(rule, PlacedRule { ..@rules[i], written: rule.written })
        and have_same_tests(rule.pieces, @rules[i].pieces, smaller.extent, axis, at, count)
    }
}

// The same, where those lines were inserted, and inherit from the one that was at `model`.
pub spec fn Sheet.is_with_insertion(
  self,
  before: Sheet,
  axis: Axis,
  at: Int,
  count: Int,
  model: Index?,
) -> Bool {
  // A fixed line that's past the end stays put when lines are added there.
  added = if at == before.extent.lines(axis) { 0 } else { count }
  @is_with_more_lines(before, axis, at, count) and every i, rule in before.rules {
    sees_only_past_edge(rule.pieces, @rules[i].pieces, before.extent, axis, at, count)
      and revives_nothing(rule.pieces, @rules[i].pieces, axis, at, count)
      and are_followed(rule.written, @rules[i].written, axis, at, 0, added)
      and if model is some(line) {
        inherits(rule.pieces, @rules[i].pieces, rule.written, axis, line, at, at + count)
      }
  }
}

// Whether this sheet is `before` without the lines of `ranges`.
pub spec fn Sheet.is_without_lines(self, before: Sheet, axis: Axis, ranges: [Span]) -> Bool {
  @extent.lines(axis) == place_of(ranges, before.extent.lines(axis))
    and @extent.lines(axis.other()) == before.extent.lines(axis.other())
    and @rules.size == before.rules.size
    and every i, rule in before.rules {
      differ_only_in_region(rule, PlacedRule { ..@rules[i], written: rule.written })
        and removals.keeps(rule.pieces, @rules[i].pieces, axis, ranges)
        and removals.have_followed(rule.written, @rules[i].written, axis, ranges)
    }
}

// Whether this sheet is `before` with the rules of `source` copied to `corner`.
pub spec fn Sheet.is_copied(self, before: Sheet, source: Area, corner: Cell) -> Bool {
  @extent == before.extent and @rules.size == before.rules.size and every i, rule in before.rules {
    differ_only_in_region(rule, @rules[i])
      and is_pasted(rule.pieces, @rules[i].pieces, source, corner)
  }
}

// Whether the references that a rule was written with are as they should be once `removed` lines at
// `at` have made way for `added` others. Only a fixed line of that axis changes.
spec fn are_followed(
  before: [Link],
  after: [Link],
  axis: Axis,
  at: Int,
  removed: Int,
  added: Int,
) -> Bool {
  after.size == before.size and every slot, link in before {
    if link.coordinate(axis) is some(:fixed(line)) and line >= at {
      moved = line - removed + added
      if line < at + removed or moved > max_lines {
        after[slot].is_lost()
      } else {
        after[slot].coordinate(axis) is some(:fixed(now))
          and now == moved
          and after[slot].coordinate(axis.other()) == link.coordinate(axis.other())
      }
    } else {
      after[slot] == link
    }
  }
}

// Whether each cell of the smaller grid, whose size is `extent`, is covered in both regions or in
// neither, and refers to the same ones of that grid's cells in both.
spec fn have_same_tests(
  smaller: [Piece],
  larger: [Piece],
  extent: Extent,
  axis: Axis,
  at: Int,
  count: Int,
) -> Bool {
  every cell: Cell, pushed: Cell {
    if extent.has(cell) and is_pushed(cell, pushed, axis, at, count) {
      covers(smaller, cell) == covers(larger, pushed)
        and every slot: Size, target: Cell, pushed_target: Cell {
          if extent.has(target) and is_pushed(target, pushed_target, axis, at, count) {
            refers(smaller, cell, slot, target) == refers(larger, pushed, slot, pushed_target)
          }
        }
    }
  }
}

// Whether a cell of the smaller grid only refers to one of the new cells if those are at an edge,
// and it used to look past that edge.
spec fn sees_only_past_edge(
  smaller: [Piece],
  larger: [Piece],
  extent: Extent,
  axis: Axis,
  at: Int,
  count: Int,
) -> Bool {
  every cell: Cell, pushed: Cell, slot: Size, target: Cell {
    if extent.has(cell)
        and is_pushed(cell, pushed, axis, at, count)
        and refers(larger, pushed, slot, target)
        and at <= target.line(axis) < at + count {
      looks_past(smaller, cell, extent, axis, at)
    }
  }
}

// Whether each reference that's lost in the smaller grid is lost in the larger one too.
spec fn revives_nothing(
  smaller: [Piece],
  larger: [Piece],
  axis: Axis,
  at: Int,
  count: Int,
) -> Bool {
  every cell: Cell, pushed: Cell, slot: Size {
    if is_pushed(cell, pushed, axis, at, count) and has_lost(smaller, cell, slot) {
      has_lost(larger, pushed, slot)
    }
  }
}

// Whether `cell` is at `pushed` once there are `count` more lines at `at`.
internal spec fn is_pushed(cell: Cell, pushed: Cell, axis: Axis, at: Int, count: Int) -> Bool {
  match axis {
    :rows => pushed.column == cell.column
      and pushed.row == cell.row + if cell.row < at { 0 } else { count }
    :columns => pushed.row == cell.row
      and pushed.column == cell.column + if cell.column < at { 0 } else { count }
  }
}
