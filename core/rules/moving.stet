// What inserting and removing lines do to one rule.
part of rules

// Inserts `lines` in a grid of size `extent`. They inherit from the one that's at `model` before
// the call, if there is one.
pub fn PlacedRule.insert(edit self, axis: Axis, lines: Span, model: Index?, extent: Extent) {
  spec size = extent.lines(axis)

  proved require @is_valid(extent), lines.start <= size, size + lines.size() <= max_lines

  claim @is_valid(extent.with_lines(axis, size + lines.size()))
  claim @has_more_lines(old self, extent, axis, lines.start, lines.size())
  claim @has_insertion(old self, extent, axis, lines.start, lines.size(), model)

  splice = Splice.insertion(axis, lines, extent.lines(axis))
  var pieces = splice.apply(@pieces)

  // The moved pieces leave the new lines free, so the inherited ones overlap none of them.
  spec moved = pieces
  proof splice.shift().makes_room(@pieces, moved, lines, extent)

  inherited = if model is some(line) {
    splice.inherited(@pieces, @written, line, lines)
  } else {
    []
  }

  spec added = inherited
  pieces.append(inherited)
  @pieces = rejoined(pieces)
  proof filling_changes_no_other_cell(moved, added, @pieces, axis, lines)
  proof splice.shift().insertion_keeps_tests(old @pieces, moved, @pieces, lines, extent)

  @written = splice.with_fixed_lines_moved(@written)
  proof splice.shift().keeps_stems(old @pieces, moved, old @written, @written)
}

// Removes the lines that `splice` does from a grid of size `extent`.
pub fn PlacedRule.remove(edit self, splice: Splice, extent: Extent) {
  spec shift = splice.shift()

  proved require @is_valid(extent), splice.added == 0

  claim every smaller: Extent {
    if shift.resizes(extent, smaller) { @is_valid(smaller) }
  }

  claim @is_shifted(old self, shift)

  moved = splice.apply(@pieces)
  proof shift.keeps_tests(@pieces, moved)
  proof shift.keeps_bounds(@pieces, moved, extent)
  @written = splice.with_fixed_lines_moved(@written)
  proof shift.keeps_stems(@pieces, moved, old @written, @written)
  @pieces = rejoined(moved)
}

// The rest of this file defines the words that the claims use.

// Whether this is `smaller`, in a grid of size `extent`, with `count` more lines at `at`, whatever
// it has in those.
pub spec fn PlacedRule.has_more_lines(
  self,
  smaller: PlacedRule,
  extent: Extent,
  axis: Axis,
  at: Int,
  count: Int,
) -> Bool {
  differ_only_in_region(smaller, PlacedRule { ..self, written: smaller.written })
    and have_same_tests(smaller.pieces, @pieces, extent, axis, at, count)
}

// What else holds if those lines were inserted, and inherit from the one that was at `model`.
pub spec fn PlacedRule.has_insertion(
  self,
  before: PlacedRule,
  extent: Extent,
  axis: Axis,
  at: Int,
  count: Int,
  model: Index?,
) -> Bool {
  // A fixed line that's past the end stays put when lines are added there.
  shift = Shift { axis, first_pushed: at, added: if at == extent.lines(axis) { 0 } else { count } }
  sees_only_past_edge(before.pieces, @pieces, extent, axis, at, count)
    and revives_nothing(before.pieces, @pieces, axis, at, count)
    and shift.moves_fixed_lines(before.written, @written)
    and if model is some(line) {
      inherits(before.pieces, @pieces, before.written, axis, line, at, at + count)
    }
}

// Whether this is `before`, with its cells and the lines that they refer to where `shift` puts
// them.
pub spec fn PlacedRule.is_shifted(self, before: PlacedRule, shift: Shift) -> Bool {
  differ_only_in_region(before, PlacedRule { ..self, written: before.written })
    and shift.keeps(before.pieces, @pieces)
    and shift.moves_fixed_lines(before.written, @written)
}
