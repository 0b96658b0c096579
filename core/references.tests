const extent = Extent { rows: 4, columns: 3 }

test "each coordinate is fixed or relative by itself" {
  from = Cell { row: 2, column: 1 }
  expect Reference {}.target(from, extent) == from
  mixed = Reference { row: :relative(-1), column: :fixed(2) }
  expect mixed.target(from, extent) == Cell { row: 1, column: 2 }
}

test "a reference past any edge has no target" {
  beyond = each(
    Reference { row: :relative(-3) },
    Reference { row: :relative(2) },
    Reference { column: :relative(-2) },
    Reference { column: :fixed(3) },
    Reference { row: :relative(max_lines) },
  )

  expect beyond.target(Cell { row: 2, column: 1 }, extent) is none
}
