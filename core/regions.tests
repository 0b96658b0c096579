import random { Rng }
import ./references { Link, Reference, lost_link }

const size = 24

// Short and long spans, which sometimes have no lines.
fn random_span(edit rng: Rng) -> Span {
  start = rng.below(size)
  Span(start, min(size, start + rng.below(if rng.below(3) == 0 { size } else { 4 })))
}

fn random_area(edit rng: Rng) -> Area {
  Area { rows: random_span(edit rng), columns: random_span(edit rng) }
}

test "taking out many holes leaves just the cells that are in none of them" (seed: u64) {
  var rng = random.new(seed)
  pieces = List.filled_by(12, _ => Piece {
    area: random_area(edit rng),
    links: if rng.below(2) == 0 { [lost_link] } else { [Link.of(Reference {})] },
  })

  holes = List.filled_by(rng.below(60), _ => random_area(edit rng))
  left = outside_all(pieces, holes, halvings: if rng.below(4) == 0 { 1 } else { max_halvings })
  expected = pieces.flat_map(piece => {
    piece.area.cells()
      .filter(cell => not holes.any(hole => hole.has(cell)))
      .map(cell => (cell, piece.links))
  })

  found = left.flat_map(piece => piece.area.cells().map(cell => (cell, piece.links)))
  expect found.size == expected.size and Set.of(found) == Set.of(expected)
}
