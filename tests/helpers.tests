import cellrules {
  Area, Cell, Condition, Coordinate, Fragment, Operand, Reference, Rule, Sheet, Span, Value,
}
import random { Rng }

pub fn pick<T: Copy>(edit rng: Rng, choices: [T]) -> T {
  rng.choice(choices) else panic("no choices")
}

pub fn area(top: Int, bottom: Int, left: Int, right: Int) -> Area {
  Area { rows: Span(top, bottom), columns: Span(left, right) }
}

// A rule that always matches, and sets each of `properties` to its own name.
pub fn setter(name: Str, properties: [Str], areas: [Area]) -> Rule {
  Rule { name, areas, sets: Map.of(properties, property => (copy property, Value.text(name))) }
}

pub fn sheet_of(rows: Int, columns: Int, rules: [Rule]) -> Sheet {
  var sheet = Sheet(rows, columns)
  for rule in rules { sheet.add_rule(rule) }
  sheet
}

// Draws the grid with a word for each row, and for each cell the name of the rule that gives it
// `property`, or a dot. Each cell holds the number of its row.
pub fn picture(sheet: Sheet, property: Str = "fill") -> Text {
  found = sheet.resolve(sheet.extent.area(), cell => :number(F64(cell.row)))
  List
    .filled_by(sheet.extent.rows, row => {
      List
        .filled_by(sheet.extent.columns, column => {
          copy (found.get(Cell { row, column })?.properties.get(property)?.rule else ".")
        })
        .join("")
    })
    .join(" ")
}

pub fn rows_away(offset: Int) -> Operand { :cell(Reference { row: :relative(offset) }) }

pub fn fixed_row(row: Int) -> Operand { :cell(Reference { row: :fixed(row) }) }

// A sheet of one column, with a rule "a" that compares each of its cells with `operand`.
pub fn column_testing(rows: Int, operand: Operand) -> Sheet {
  Fragment { areas, conditions } = fragment([(0, rows)], operand)
  sheet_of(rows, 1, [Rule { ..setter("a", ["fill"], areas), conditions }])
}

// A fragment of that rule, which covers the given spans of rows.
pub fn fragment(spans: [(Int, Int)], operand: Operand) -> Fragment {
  Fragment {
    areas: spans.map(((top, bottom)) => area(top, bottom, 0, 1)),
    conditions: [Condition { comparison: :greater, operand }],
  }
}

pub fn cell_at(row: Coordinate, column: Coordinate) -> Operand { :cell(Reference { row, column }) }

pub fn greater(areas: [Area], operand: Operand) -> Fragment {
  Fragment { areas, conditions: [Condition { comparison: :greater, operand }] }
}

// A sheet with a rule "a" that compares each cell of `covered` with `operand`.
pub fn grid_testing(rows: Int, columns: Int, covered: Area, operand: Operand) -> Sheet {
  Fragment { areas, conditions } = greater([covered], operand)
  sheet_of(rows, columns, [Rule { name: "a", areas, conditions }])
}

// A condition for each of `operands`, that the cell is greater.
pub fn greater_than(operands: [Operand]) -> List<Condition> {
  operands.map(operand => Condition { comparison: :greater, operand })
}

// The rows that some rule matches, in a sheet each of whose columns holds `values`.
pub fn matching_rows(sheet: Sheet, values: [Int]) -> List<Int> {
  found = sheet.resolve(sheet.extent.area(), cell => :number(F64(values[cell.row])))
  found.keys().map(cell => cell.row).sorted()
}

// The sheet that a user has after closing their document and opening it again.
pub fn reopened(sheet: Sheet) -> Sheet { Sheet.load(sheet.save()) }

// Lists the cells that get `property`, by asking for just that or by resolving everything.
pub fn cells_with<E>(
  sheet: Sheet,
  window: Area,
  property: Str,
  is_asked: Bool,
  fetch: fn(Cell) -> Value fails E,
) -> List<Cell> fails E {
  if is_asked {
    return sheet.resolve_property(window, property, fetch).keys()
  }

  sheet.resolve(window, fetch).filter((_, outcome) => outcome.properties.has(property)).keys()
}
