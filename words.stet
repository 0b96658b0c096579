// The words that a Sheet's claims use. None of this is compiled.
part of cellrules

// The rules in the order in which they apply, for the laws in proved.stet.
internal spec fn Sheet.placed(self) -> [PlacedRule] { @rules }

pub spec fn Sheet.has_rule(self, name: Str) -> Bool {
  any rule in @rules { rule.name == name }
}

pub spec fn Sheet.index_of(self, name: Str) -> Int? { @rules.find_where(rule => rule.name == name) }

pub spec fn Sheet.is_with_rule(self, before: Sheet, rule: Rule) -> Bool {
  any placed in @rules {
    placed.stands_for(rule) and identical(@rules, with_rule(before.rules, placed))
  }
}

pub spec fn Sheet.accepts_change(self, name: Str, rule: Rule, like: Cell?) -> Bool {
  at = @index_of(name) else return false
  (rule.name == name or not @has_rule(rule.name))
    and (every area in rule.areas { @extent.encloses(area) })
    and if like is some(cell) { covers(@rules[at].pieces, cell) }
}

// Whether this sheet is `before` with `rule` in place of the one called `name`.
pub spec fn Sheet.is_with_change(self, before: Sheet, name: Str, rule: Rule, like: Cell?) -> Bool {
  at = before.index_of(name) else return false
  replaced = before.rules[at]
  any changed in @rules {
    changed.reads_as(rule)
      and changed.carries_on(replaced, like)
      and if rule.priority == replaced.priority {
        identical(@rules, before.rules[..at] + [changed] + before.rules[at + 1..])
      } else {
        identical(@rules, with_rule(before.rules.without(at), changed))
      }
  }
}

// Whether the grid's size and every rule but the one called `name` are as they were.
pub spec fn Sheet.is_same_but_for(self, before: Sheet, name: Str) -> Bool {
  @extent == before.extent
    and @rules.size == before.rules.size
    and every i, rule in before.rules { rule.name == name or identical(@rules[i], rule) }
}

// Puts `rule` after those of its own priority or higher.
spec fn with_rule(others: [PlacedRule], rule: PlacedRule) -> [PlacedRule] {
  at = others.find_where(other => other.priority < rule.priority) else others.size
  others[..at] + [rule] + others[at..]
}

// Whether `setting` is from a rule that matches `cell`, and no matching rule of a higher priority
// sets that property or stops.
pub spec fn Sheet.is_rightful(
  self,
  cell: Cell,
  property: Text,
  setting: Setting,
  value_at: fn(Cell) -> Value,
) -> Bool {
  any source in @rules {
    is_source_of(source, property, setting)
      and source.matches(cell, @extent, value_at)
      and every other in @rules {
        if other.priority > source.priority and other.matches(cell, @extent, value_at) {
          not other.stops and not other.sets.has(property)
        }
      }
  }
}

// Whether this sheet is `smaller` with `count` more lines at `at`, whatever rules those lines have.
pub spec fn Sheet.is_with_more_lines(
  self,
  smaller: Sheet,
  axis: Axis,
  at: Int,
  count: Int,
) -> Bool {
  @extent.lines(axis) == smaller.extent.lines(axis) + count
    and @extent.lines(axis.other()) == smaller.extent.lines(axis.other())
    and @rules.size == smaller.rules.size
    and every i, rule in smaller.rules {
      @rules[i].has_more_lines(rule, smaller.extent, axis, at, count)
    }
}

// The same, where those lines were inserted, and inherit from the one that was at `model`.
pub spec fn Sheet.is_with_insertion(
  self,
  before: Sheet,
  axis: Axis,
  at: Int,
  count: Int,
  model: Index?,
) -> Bool {
  @is_with_more_lines(before, axis, at, count) and every i, rule in before.rules {
    @rules[i].has_insertion(rule, before.extent, axis, at, count, model)
  }
}

// Whether this sheet is `before` without the lines of `ranges`.
pub spec fn Sheet.is_without_lines(self, before: Sheet, axis: Axis, ranges: [Span]) -> Bool {
  shift = Shift { axis, removed: ranges }
  shift.resizes(before.extent, @extent)
    and @rules.size == before.rules.size
    and every i, rule in before.rules { @rules[i].is_shifted(rule, shift) }
}

// Whether this sheet is `before` with the rules of `source` copied to `corner`.
pub spec fn Sheet.is_copied(self, before: Sheet, source: Area, corner: Cell) -> Bool {
  @extent == before.extent and @rules.size == before.rules.size and every i, rule in before.rules {
    differ_only_in_region(rule, @rules[i])
      and is_pasted(rule.pieces, @rules[i].pieces, source, corner)
  }
}
