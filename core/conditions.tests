import ./grid { Span }

const above = Operand.cell(Reference { row: :relative(-1) })
const rising = Condition { comparison: :greater, operand: above }
const small = Condition { comparison: :less, operand: :constant(:number(5.0)) }

// Returns the rows that pass, in a column that holds 3, 4, 9 and 7.
fn passing_rows(conditions: [Condition], needs: Needs) -> List<Int> {
  column = [3.0, 4.0, 9.0, 7.0]
  extent = Extent { rows: 4, columns: 1 }
  (whole, links) = Test.of(conditions, needs)
  [0, 1, 2, 3].filter(row => {
    whole.passes(Cell { row, column: 0 }, links, extent, cell => :number(column[cell.row]))
  })
}

test "a cell is tested against a constant, a relative cell or a fixed one" {
  expect passing_rows([small], :all) == [0, 1]
  expect passing_rows([rising], :all) == [1, 2]
  last = Operand.cell(Reference { row: :fixed(3) })
  expect passing_rows([Condition { comparison: :at_least, operand: last }], :all) == [2, 3]
}

test "the subject can be another cell" {
  expect passing_rows([Condition { ..small, subject: above }], :all) == [1, 2]
}

test "all or any of the conditions have to hold" {
  expect passing_rows([small, rising], :all) == [1]
  expect passing_rows([small, rising], :any) == [0, 1, 2]
  expect passing_rows([], :all) == [0, 1, 2, 3]
  expect passing_rows([], :any) == []
}

test "a condition on a cell that's lost or outside the grid is false" {
  comparison = each(Comparison.all)
  missing = each(Operand.lost, :cell(Reference { column: :relative(1) }))
  expect passing_rows([Condition { comparison, operand: missing }], :all) == []
  expect passing_rows([Condition { ..small, subject: missing, comparison }], :all) == []
  expect passing_rows([Condition { comparison, operand: missing }, small], :any) == [0, 1]
}

// Tests a row of a column of 3s sparingly. Returns whether it passes, and the rows that were
// fetched.
fn spared(conditions: [Condition], needs: Needs, row: Int) -> (Bool, List<Int>) {
  (whole, links) = Test.of(conditions, needs)
  var fetched = List<Int>()
  extent = Extent { rows: 4, columns: 1 }
  area = Area { rows: Span(row, row + 1), columns: Span(0, 1) }
  if whole.possible_parts(area, links, extent).is_empty() { return (false, []) }
  passed = whole.passes_sparingly(Cell { row, column: 0 }, links, extent, cell => {
    fetched.push(cell.row)
    :number(3.0)
  })

  (passed, fetched)
}

test "a sparing test fetches nothing for a condition that can't hold" {
  impossible = each(
    rising,  // The first row has none above it.
    Condition { comparison: :not_equal, operand: :lost },
    Condition { ..small, subject: :constant(:number(6.0)) },
  )

  expect spared([small, impossible], :all, row: 0) == (false, [])
  expect spared([impossible, small], :any, row: 0) == (true, [0])
}

test "a sparing test fetches nothing if a constant makes it pass" {
  certain = Condition { ..small, subject: :constant(:number(4.0)) }
  expect spared([rising, certain], :any, row: 2) == (true, [])
  expect spared([certain, rising], :all, row: 2) == (false, [2, 1])
}

test "conditions come back as they went in" (conditions: List<Condition>) {
  (whole, links) = Test.of(conditions, :all)
  expect "{whole.conditions(links)}" == "{conditions}"  // As text, since NaN != NaN.
}

type Distance = Int where -4 <= it <= 4

// Every cell is blank and every comparison is `:equal`, so a cell passes just if it might.
test "the parts that might pass have each cell that might, once" (
  offsets: List<(Distance, Distance)>,
  others: List<Operand>,
  needs: Needs,
) {
  near = offsets.first_items(3).map(((rows, columns)) => Condition {
    comparison: :equal,
    operand: :cell(Reference { row: :relative(rows), column: :relative(columns) }),
  })

  odd = others.first_items(1)
    .map(operand => Condition { subject: :constant(:blank), comparison: :equal, operand })
  (whole, links) = Test.of(near + odd, needs)
  extent = Extent { rows: 6, columns: 5 }
  area = Area { rows: Span(1, 6), columns: Span(0, 4) }
  parts = whole.possible_parts(area, links, extent)
  for cell in extent.area().cells() {
    expect parts.count(part => part.has(cell))
      == Int(area.has(cell) and whole.passes(cell, links, extent, _ => :blank))
  }
}
