// What inserting and removing lines do to what `resolve` returns, if the values move with their
// cells.
import ../cellrules { Area, Axis, Cell, Extent, Index, Inherit, Outcome, Sheet, Value }
import ../core/conditions { slot_target, slot_value }
import ../core/outcomes { is_outcome }
import ../core/pieces { Piece, are_apart, covers }
import ../core/rules { PlacedRule }
import ../core/shifts { is_pushed }
import ../core/targets { leads, looks_past, refers }

// What `resolve` returned on each side of an edit.
pub data Resolved { before: Map<Cell, Outcome>, after: Map<Cell, Outcome> }

// An existing cell keeps its outcome, whatever the new cells hold. The one exception is for lines
// that are inserted at an edge, where a test of that cell looked past that edge.
pub fn insertion_keeps_outcomes(
  sheet: Sheet,
  axis: Axis,
  at: Index,
  count: Index,
  inherit: Inherit,
  old_window: Area,
  new_window: Area,
  old_value: fn(Cell) -> Value,
  new_value: fn(Cell) -> Value,
) -> Resolved {
  claim if succeeds and have_moved(old_value, new_value, sheet.extent, axis, at, count) {
    every cell: Cell, pushed: Cell {
      if sheet.extent.has(cell)
          and is_pushed(cell, pushed, axis, at, count)
          and old_window.has(cell)
          and new_window.has(pushed)
          and not any rule in sheet.placed() {
            looks_past(rule.pieces, cell, sheet.extent, axis, at)
          } {
        are_alike(result.before.get(cell), result.after.get(pushed))
      }
    }
  }

  var larger = copy sheet
  larger.insert(axis, at, count, inherit)
  (before, after) =
    resolve_both(sheet, larger, axis, at, count, old_window, new_window, old_value, new_value)
  Resolved { before, after }
}

// A cell that remains keeps its outcome, unless one of its tests referred to a removed cell.
pub fn removal_keeps_outcomes(
  sheet: Sheet,
  axis: Axis,
  at: Index,
  count: Index,
  old_window: Area,
  new_window: Area,
  old_value: fn(Cell) -> Value,
  new_value: fn(Cell) -> Value,
) -> Resolved {
  claim if succeeds {
    remaining = sheet.extent.with_lines(axis, sheet.extent.lines(axis) - count)
    if have_moved(new_value, old_value, remaining, axis, at, count) {
      every cell: Cell, pulled: Cell {
        if remaining.has(pulled)
            and is_pushed(pulled, cell, axis, at, count)
            and old_window.has(cell)
            and new_window.has(pulled)
            and not any rule in sheet.placed() {
              looks_into(rule, cell, sheet.extent, axis, at, count)
            } {
          are_alike(result.after.get(pulled), result.before.get(cell))
        }
      }
    }
  }

  var smaller = copy sheet
  smaller.remove(axis, at, count)
  (after, before) =
    resolve_both(smaller, sheet, axis, at, count, new_window, old_window, new_value, old_value)
  Resolved { before, after }
}

// Whether each cell of the smaller grid, whose size is `extent`, has the same value in the larger.
spec fn have_moved(
  smaller: fn(Cell) -> Value,
  larger: fn(Cell) -> Value,
  extent: Extent,
  axis: Axis,
  at: Int,
  count: Int,
) -> Bool {
  every cell: Cell, pushed: Cell {
    if extent.has(cell) and is_pushed(cell, pushed, axis, at, count) {
      identical(smaller(cell), larger(pushed))
    }
  }
}

// Whether the rule's test of `cell` refers to a cell in the `count` lines that start at `at`.
spec fn looks_into(
  rule: PlacedRule,
  cell: Cell,
  extent: Extent,
  axis: Axis,
  at: Int,
  count: Int,
) -> Bool {
  any slot: Size, target: Cell {
    refers(rule.pieces, cell, slot, target)
      and extent.has(target)
      and at <= target.line(axis) < at + count
  }
}

// Whether two outcomes have the same properties from the same rules, and the same rule that stops.
pub spec fn are_alike(a: Outcome?, b: Outcome?) -> Bool {
  first = a else return b is none
  b is some(second) and first.stopped_by == second.stopped_by and every property: Text {
    if first.properties.get(property) is some(setting) {
      second.properties.get(property) is some(other)
        and setting.rule == other.rule
        and identical(setting.value, other.value)
    } else {
      not second.properties.has(property)
    }
  }
}

// The rest of this file is the proof. A removal is an insertion seen backward, so it serves both.

fn resolve_both(
  smaller: Sheet,
  larger: Sheet,
  axis: Axis,
  at: Index,
  count: Index,
  small_window: Area,
  large_window: Area,
  small_value: fn(Cell) -> Value,
  large_value: fn(Cell) -> Value,
) -> (Map<Cell, Outcome>, Map<Cell, Outcome>) {
  proved require larger.is_with_more_lines(smaller, axis, at, count),
    at <= smaller.extent.lines(axis)

  claim every cell: Cell, pushed: Cell {
    if have_moved(small_value, large_value, smaller.extent, axis, at, count)
        and smaller.extent.has(cell)
        and is_pushed(cell, pushed, axis, at, count)
        and small_window.has(cell)
        and large_window.has(pushed)
        and not any rule in larger.placed() {
          looks_into(rule, pushed, larger.extent, axis, at, count)
        } {
      are_alike(result.0.get(cell), result.1.get(pushed))
    }
  } by {
    prove every i, rule in smaller.placed() {
      rule.matches(cell, smaller.extent, small_value)
        == larger.placed()[i].matches(pushed, larger.extent, large_value)
    } by {
      same_match(smaller, larger, i, axis, at, count, cell, pushed, small_value, large_value)
    }

    same_outcome(
      result.0.get(cell),
      result.1.get(pushed),
      smaller,
      larger,
      axis,
      at,
      count,
      cell,
      pushed,
      small_value,
      large_value,
    )
  }

  (smaller.resolve(small_window, small_value), larger.resolve(large_window, large_value))
}

proof fn same_match(
  smaller: Sheet,
  larger: Sheet,
  i: Int,
  axis: Axis,
  at: Index,
  count: Index,
  cell: Cell,
  pushed: Cell,
  small_value: fn(Cell) -> Value,
  large_value: fn(Cell) -> Value,
) {
  require larger.is_with_more_lines(smaller, axis, at, count), at <= smaller.extent.lines(axis)
  require 0 <= i < smaller.placed().size
  require have_moved(small_value, large_value, smaller.extent, axis, at, count)
  require smaller.extent.has(cell), is_pushed(cell, pushed, axis, at, count)
  require not looks_into(larger.placed()[i], pushed, larger.extent, axis, at, count)

  claim smaller.placed()[i].matches(cell, smaller.extent, small_value)
    == larger.placed()[i].matches(pushed, larger.extent, large_value)

  small = smaller.placed()[i]
  large = larger.placed()[i]
  prove covers(small.pieces, cell) == covers(large.pieces, pushed)
  a = small.pieces.first_where(piece => piece.area.has(cell)) else return
  b = large.pieces.first_where(piece => piece.area.has(pushed)) else return
  only_piece(small.pieces, a, cell)
  only_piece(large.pieces, b, pushed)
  prove every slot: Size, target: Cell, pushed_target: Cell {
    if smaller.extent.has(target) and is_pushed(target, pushed_target, axis, at, count) {
      leads(a.links, cell, slot, target) == leads(b.links, pushed, slot, pushed_target)
    }
  } by {
    prove refers(small.pieces, cell, slot, target)
      == refers(large.pieces, pushed, slot, pushed_target)
  }

  prove every slot: Size {
    identical(
      slot_value(a.links, slot, cell, smaller.extent, small_value),
      slot_value(b.links, slot, pushed, larger.extent, large_value),
    )
  } by {
    if slot_target(a.links, slot, cell, smaller.extent) is some(target) {
      moved = shifted(target, axis, at, count)
      prove is_pushed(target, moved, axis, at, count)
      prove leads(a.links, cell, slot, target) and leads(b.links, pushed, slot, moved)
    } else if slot_target(b.links, slot, pushed, larger.extent) is some(moved) {
      prove refers(large.pieces, pushed, slot, moved)
      target = shifted(moved, axis, at, -count)
      prove is_pushed(target, moved, axis, at, count) and smaller.extent.has(target)
    }
  }

  prove small.test.is_met(cell, a.links, smaller.extent, small_value)
    == small.test.is_met(pushed, b.links, larger.extent, large_value)
}

// Moves a cell by `distance` along `axis`, unless it's before `at`.
spec fn shifted(cell: Cell, axis: Axis, at: Int, distance: Int) -> Cell {
  line = Index.of(cell.line(axis) + if cell.line(axis) < at { 0 } else { distance }) else 0
  if axis is :rows { Cell { ..cell, row: line } } else { Cell { ..cell, column: line } }
}

proof fn only_piece(pieces: [Piece], found: Piece, cell: Cell) {
  require are_apart(pieces), pieces.has(found), found.area.has(cell)

  claim every piece in pieces {
    if piece.area.has(cell) { piece == found }
  }
}

proof fn same_outcome(
  a: Outcome?,
  b: Outcome?,
  smaller: Sheet,
  larger: Sheet,
  axis: Axis,
  at: Index,
  count: Index,
  cell: Cell,
  pushed: Cell,
  small_value: fn(Cell) -> Value,
  large_value: fn(Cell) -> Value,
) {
  require larger.is_with_more_lines(smaller, axis, at, count)
  require is_outcome(a, smaller.placed(), cell, smaller.extent, small_value)
  require is_outcome(b, larger.placed(), pushed, larger.extent, large_value)
  require every i, rule in smaller.placed() {
    rule.matches(cell, smaller.extent, small_value)
      == larger.placed()[i].matches(pushed, larger.extent, large_value)
  }

  claim are_alike(a, b)
}
