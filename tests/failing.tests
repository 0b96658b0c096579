// Fetches that fail.
import cellrules { Cell, Condition, Rule, Value }
import ./builders { area, setter, sheet_of }
import ./helpers { Call }

type Unreadable { row: Int }

// Rows 0 and 2 hold 7, and row 1 can't be read.
fn fetch(cell: Cell, edit fetched: List<Int>) -> Value {
  fetched.push(cell.row)
  if cell.row == 1 { fail Unreadable { row: cell.row } }
  :number(7.0)
}

test "a failed fetch fails the call, and is its last, but only in a window that needs it" {
  call = each(Call.all)
  conditions = [Condition { comparison: :at_least, operand: :constant(:number(6.0)) }]
  sheet = sheet_of(3, 1, [Rule { ..setter("a", ["locked"], [area(0, 3, 0, 1)]), conditions }])
  var fetched = List<Int>()
  expect call.cells_with(
    sheet,
    area(0, 3, 0, 1),
    "locked",
    cell => fetch(cell, edit fetched),
  ) fails Unreadable { row: 1 }
  expect fetched == [0, 1]
  expect call.cells_with(sheet, area(2, 3, 0, 1), "locked", cell => fetch(cell, edit fetched))
    == [Cell { row: 2, column: 0 }]
}
