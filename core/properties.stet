// What the rules give a window's cells for one property, from as few of their values as will do.
import ./cellsets { CellSet }
import ./grid { Area, Cell, Extent }
import ./rules { PlacedRule, Setting }
import ./values { Value }

// Returns the setting of each cell in the window that has `property`. It goes a rule at a time, and
// a cell is open until a rule sets the property there or stops.
pub fn settings(
  rules: [PlacedRule],
  window: Area,
  property: Str,
  extent: Extent,
  value_at: fn(Cell) -> Value,
) -> Map<Cell, Setting> {
  candidates = Candidates.of(rules, window, property)
  var open = last_chances(rules, property, candidates, extent), found = Map<Cell, Setting>()
  for at, rule in rules {
    if not (rule.sets.has(property) or rule.stops) { continue }
    for piece in rule.pieces {
      for cell in candidates.inside(piece.area) {
        if not (open.get(cell) is some(last) and at <= last) { continue }
        if not rule.condition.passes_sparingly(cell, piece.references, extent, value_at) {
          continue
        }

        open.swap_remove(cell)
        if rule.sets.get(property) is some(value) {
          found[cell] = Setting { value, rule: rule.name }
        }
      }
    }
  }

  found
}

// Returns, for each cell that might get the property, the position of the last rule that might give
// it. After that rule there's nothing left to stop. No value is needed to find it.
fn last_chances(
  rules: [PlacedRule],
  property: Str,
  candidates: Candidates,
  extent: Extent,
) -> Map<Cell, Size> {
  var last = Map<Cell, Size>(), barred = Set<Cell>()
  for at, rule in rules {
    if rule.sets.has(property) {
      for cell in candidates.able_to_match(rule, extent) {
        if not barred.has(cell) { last[cell] = at }
      }
    } else if rule.stops and rule.condition.must_pass() {
      barred.extend(candidates.able_to_match(rule, extent))
    }
  }

  last
}

// The cells of a window that are covered by a rule that sets the property. Other rules' cells are
// only ever looked for among these, since they may be far too many to list.
type Candidates { window: Area, cells: CellSet }

fn Candidates.of(rules: [PlacedRule], window: Area, property: Str) -> Candidates {
  var cells = Set<Cell>()
  for rule in rules {
    if not rule.sets.has(property) { continue }
    for piece in rule.pieces {
      if piece.area.overlap(window) is some(visible) { cells.extend(visible.cells()) }
    }
  }

  Candidates { window, cells: CellSet.of(cells) }
}

// An area that's outside the window costs one comparison, and no search.
fn Candidates.inside(self, area: Area) -> List<Cell> {
  @cells.inside(area.overlap(@window) else return [])
}

fn Candidates.able_to_match(self, rule: PlacedRule, extent: Extent) -> List<Cell> {
  rule.pieces.flat_map(piece => {
    @inside(piece.area).filter(cell => rule.condition.can_pass(cell, piece.references, extent))
  })
}
