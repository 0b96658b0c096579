import random { Rng }
import ../tests/builders { area }
import ./references { Reference, lost_link }

fn piece(top: Int, bottom: Int, left: Int, right: Int) -> Piece {
  Piece { area: area(top, bottom, left, right), links: [] }
}

test "a pinwheel becomes one square, though no two of its pieces make a rectangle" {
  arms = [piece(0, 1, 0, 2), piece(0, 2, 2, 3), piece(2, 3, 1, 3), piece(1, 3, 0, 1)]
  expect rejoined(arms + [piece(1, 2, 1, 2)]) == [piece(0, 3, 0, 3)]
}

test "neighbors with different references stay apart" {
  other = Piece { ..each(piece(1, 2, 0, 1), piece(0, 1, 1, 2)), links: [Link.of(Reference {})] }

  first = Piece { ..piece(0, 1, 0, 1), links: [lost_link] }
  expect rejoined([other, first]) == [first, other]
}

test "a piece isn't left in bands by one that it doesn't touch" {
  apart = [piece(0, 9, 0, 1), piece(3, 4, 2, 3)]
  expect rejoined(apart) == apart
}

type Line = Int where 0 <= it <= 6

test "the form depends only on the cells" (corners: List<(Line, Line, Line, Line)>) {
  given = corners.map(((a, b, c, d)) => piece(min(a, b), max(a, b), min(c, d), max(c, d)))
  joined = rejoined(given)
  var single_cells = List<Piece>()
  for row in 0..7 {
    for column in 0..7 {
      cell = Cell { row, column }
      is_covered = given.any(one => one.area.has(cell))
      expect joined.count(one => one.area.has(cell)) == Int(is_covered)
      if is_covered { single_cells.push(piece(row, row + 1, column, column + 1)) }
    }
  }

  expect rejoined(single_cells) == joined
}

// Thin bars, many of them next to each other or overlapping, in stripes of two sets of references.
fn random_bars(edit rng: Rng) -> List<Piece> {
  List.filled_by(40, _ => {
    left = rng.below(48)
    right = min(left + 1 + rng.below(2), left / 8 * 8 + 8)
    top = pick_row(edit rng)
    bottom = pick_row(edit rng)
    Piece {
      ..piece(min(top, bottom), max(top, bottom), left, right),
      links: if left / 8 % 2 == 0 { [lost_link] } else { [Link.of(Reference {})] },
    }
  })
}

fn pick_row(edit rng: Rng) -> Int { (rng.below(40) - 8).clamp(0, 24) }

// Single cells are never too many to cut into bands, so they take the other way to the same form.
test "tall pieces that are rejoined by halves get the same form as their cells" (seed: u64) {
  var rng = random.new(seed)
  bars = random_bars(edit rng)
  single_cells = bars.flat_map(bar => {
    bar.area.cells().map(cell => Piece {
      ..piece(cell.row, cell.row + 1, cell.column, cell.column + 1),
      links: bar.links,
    })
  })

  expect rejoined(bars) == rejoined(single_cells)
}
