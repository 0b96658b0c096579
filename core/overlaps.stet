// Checks that no two of many rectangles overlap, without trying every pair.
import ./grid { Area, Cell, Index, Span, max_lines }

// Whether no cell is in two of the areas. They have to have cells, and be in order of their first
// columns, or the answer may be false though they're apart.
pub fn have_no_overlap(areas: [Area]) -> Bool {
  claim if result { are_apart_in(areas, Span(0, max_lines)) }

  have_no_overlap_in(areas, 0, max_level)
}

// Halving the largest grid's rows this often leaves one.
const max_level = 60

type Level = Int where 0 <= it <= max_level

// Looks at the 2^level rows from `top`, in which each of the areas has cells. One that reaches
// through them all can share no column with another. The rest are checked half of the rows at a
// time, so an area is looked at no more than four times for each level.
fn have_no_overlap_in(areas: [Area], top: Index, level: Level) -> Bool {
  proved require top + (1 << level) <= max_lines
  decreases level

  claim if result { are_apart_in(areas, Span(top, top + (1 << level))) }

  if areas.size <= 1 { return true }
  rows = Span(top, top + (1 << level))
  if not have_own_columns(areas, rows) { return false }
  if level == 0 { return true }

  middle = top + (1 << (level - 1))
  above = areas.filter(area => not area.rows.takes_in(rows) and area.rows.start < middle)
  below = areas.filter(area => not area.rows.takes_in(rows) and area.rows.end > middle)
  have_no_overlap_in(above, top, level - 1) and have_no_overlap_in(below, middle, level - 1)
}

// Whether each area that reaches through `rows` is right of all earlier ones, and left of the rest.
fn have_own_columns(areas: [Area], rows: Span) -> Bool {
  claim if result { are_side_by_side(areas, rows) }

  var end = 0, tall_end = 0
  for at, area in areas {
    invariant are_side_by_side(areas[..at], rows)
    invariant every earlier in areas[..at] {
      earlier.columns.end <= if earlier.rows.encloses(rows) { tall_end } else { end }
    }

    is_tall = area.rows.takes_in(rows)
    if area.columns.start < if is_tall { end } else { tall_end } { return false }
    end = max(end, area.columns.end)
    if is_tall { tall_end = end }
  }

  true
}

spec fn are_side_by_side(areas: [Area], rows: Span) -> Bool {
  every i, later in areas {
    every j in 0..i {
      if areas[j].rows.encloses(rows) or later.rows.encloses(rows) {
        areas[j].columns.end <= later.columns.start
      }
    }
  }
}

// Whether no cell of `rows` is in two of the areas.
pub spec fn are_apart_in(areas: [Area], rows: Span) -> Bool {
  every i, later in areas {
    every j in 0..i {
      every cell: Cell {
        not (rows.has(cell.row) and areas[j].has(cell) and later.has(cell))
      }
    }
  }
}
