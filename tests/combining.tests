// Short stories in which several kinds of call follow each other.
import cellrules { Area, Cell, Condition, Operand, Rule, Sheet, Span, Value, max_lines }
import ./builders { area, columns_away, fixed_row, fragment, greater_than, rows_away, sheet_of }
import ./helpers { reopened }

fn lock(covered: Area, conditions: [Condition]) -> Rule {
  sets: Map<Text, Value> = Map.of_pairs([("locked", Value.boolean(true))])
  Rule { name: "lock", areas: [covered], conditions, sets }
}

// One column, whose rows from `top` up to `bottom` are locked if they're greater than `operand`.
fn locking(rows: Int, top: Int, bottom: Int, operand: Operand) -> Sheet {
  sheet_of(rows, 1, [lock(area(top, bottom, 0, 1), greater_than([operand]))])
}

fn locked_rows(sheet: Sheet, values: [Int]) -> List<Int> {
  sheet
    .resolve_property(sheet.extent.area(), "locked", cell => :number(F64(values[cell.row])))
    .keys()
    .map(cell => cell.row)
    .sorted()
}

fn expect_no_lock_and_no_fetch(sheet: Sheet) {
  expect sheet.resolve_property(sheet.extent.area(), "locked", _ => panic("fetched")).is_empty()
}

test "the duplicate of a row whose reference is lost has the written one" {
  var sheet = locking(4, 0, 4, rows_away(-1))
  sheet.remove(:rows, at: 1, count: 1)
  sheet.duplicate(:rows, from: 1, at: 3)
  expect sheet.fragments("lock")
    == [fragment([area(0, 1), area(2, 4)], rows_away(-1)), fragment([area(1, 2)], :lost)]
}

test "a fixed row that's duplicated before itself is followed" {
  var sheet = locking(3, 0, 3, fixed_row(1))
  sheet.duplicate(:rows, from: 1, at: 1)
  expect sheet.fragments("lock") == [fragment([area(0, 4)], fixed_row(2))]
  expect sheet.rule("lock") == lock(area(0, 4, 0, 1), greater_than([fixed_row(2)]))
}

test "a grid that has lost all its rows is reopened and refilled, and its rule stays empty" {
  var emptied = locking(3, 0, 3, rows_away(-1))
  emptied.remove_ranges(:rows, [Span(0, 2), Span(1, 3)])
  var sheet = reopened(emptied)
  expect sheet.extent.rows == 0
  expect sheet.duplicate(:rows, from: 0, at: 0) fails :outside_grid
  sheet.insert(:rows, at: 0, count: 2)
  expect sheet.fragments("lock") == []
  expect sheet.rule("lock").conditions == greater_than([rows_away(-1)])
}

test "a fixed row past the end moves up with removals, and finds the rows that are appended" {
  var sheet = locking(5, 0, 1, fixed_row(7))
  sheet.remove_ranges(:rows, [Span(1, 2), Span(3, 4)])
  expect sheet.fragments("lock") == [fragment([area(0, 1)], fixed_row(5))]
  expect_no_lock_and_no_fetch(sheet)

  sheet.insert(:rows, at: 3, count: 3, inherit: :nothing)
  expect sheet.fragments("lock") == [fragment([area(0, 1)], fixed_row(5))]
  expect locked_rows(sheet, [1, 9, 9, 9, 9, 0]) == [0]
}

test "moving a fixed row by inserting, copying and removing loses it for good" {
  var sheet = locking(3, 1, 3, fixed_row(0))
  expect locked_rows(sheet, [5, 7, 6]) == [1, 2]

  sheet.insert(:rows, at: 3, count: 1, inherit: :nothing)
  sheet.copy_lines(:rows, from: 0, count: 1, to: 3)
  sheet.remove(:rows, at: 0, count: 1)
  expect sheet.fragments("lock") == [fragment([area(0, 2)], :lost)]
  sheet.repair_rule("lock", sheet.extent.area(), :rows)
  expect sheet.fragments("lock") == [fragment([area(0, 2)], :lost)]
  expect locked_rows(sheet, [7, 6, 5]) == []
}

type Unreadable { column: Int }

fn first_column_only(cell: Cell) -> Value {
  if cell.column > 0 { fail Unreadable { column: cell.column } }
  :number(7.0)
}

test "another rule's failed fetch only fails the check for a lock once that rule stops others" {
  first = area(0, 1, 0, 1)
  var sheet = sheet_of(1, 2, [
    Rule {
      name: "color",
      priority: 1,
      areas: [first],
      conditions: greater_than([columns_away(1)]),
      sets: Map.of_pairs([("fill", Value.text("green"))]),
    },
    lock(first, [Condition { comparison: :at_least, operand: :constant(:number(6.0)) }]),
  ])

  all = sheet.extent.area()
  expect sheet.resolve(all, first_column_only) fails Unreadable { column: 1 }
  expect sheet.resolve_property(all, "locked", first_column_only).keys()
    == [Cell { row: 0, column: 0 }]

  sheet.change_rule("color", Rule { ..sheet.rule("color"), stops: true })
  expect sheet.resolve_property(all, "locked", first_column_only) fails Unreadable { column: 1 }
}

test "a lock on the largest grid costs nothing where it's sure to be stopped, or is lost" {
  var sheet = sheet_of(max_lines, max_lines, [
    lock(area(0, max_lines, 1, 2), greater_than([columns_away(-1)])),
    Rule { name: "stop", priority: 1, areas: [area(2, max_lines, 0, max_lines)], stops: true },
  ])

  values = [[1.0, 1.0], [1.0, 2.0]]
  var fetched = List<(Int, Int)>()
  found = sheet.resolve_property(sheet.extent.area(), "locked", cell => {
    fetched.push((cell.row, cell.column))
    :number(values[cell.row][cell.column])
  })

  expect found.keys() == [Cell { row: 1, column: 1 }]
  expect fetched.sorted() == [(0, 0), (0, 1), (1, 0), (1, 1)]

  sheet.remove_rule("stop")
  sheet.remove(:columns, at: 0, count: 1)
  expect_no_lock_and_no_fetch(sheet)
}
