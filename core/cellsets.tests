import random { Rng }
import ./grid { max_lines }

const size = 12

fn random_span(edit rng: Rng) -> Span {
  start = rng.below(size + 1)
  Span(start, start + rng.below(size))
}

test "an area has just the cells that a search of them all finds, once each" (seed: u64) {
  var rng = random.new(seed)
  drawn = List.filled_by(rng.below(60), _ => Cell { row: rng.below(size), column: rng.below(size) })
  cells = Set.of(drawn)
  area = Area { rows: random_span(edit rng), columns: random_span(edit rng) }
  found = CellSet.of(cells).inside(area)
  expected = cells.filter(cell => area.has(cell))
  expect found.size == expected.size and Set.of(found) == expected
}

test "an area can be as large as the largest grid" {
  corners = [Cell { row: 0, column: max_lines - 1 }, Cell { row: max_lines - 1, column: 0 }]
  all = Span(0, max_lines)
  expect CellSet.of(Set.of(corners)).inside(Area { rows: all, columns: all }) == corners
}
