// Short ways to write rules and sheets. This isn't a .tests file, so that the scripts in test/ can
// import it too.
import cellrules {
  Area, Condition, Coordinate, Fragment, Operand, Reference, Rule, Sheet, Span, Value,
}

// If its columns are left out, it's in the first one.
pub fn area(top: Int, bottom: Int, left: Int = 0, right: Int = 1) -> Area {
  Area { rows: Span(top, bottom), columns: Span(left, right) }
}

// A rule that always matches, and sets each of `properties` to its own name.
pub fn setter(name: Str, properties: [Str], areas: [Area]) -> Rule {
  Rule { name, areas, sets: Map.of(properties, property => (copy property, Value.text(name))) }
}

pub fn sheet_of(rows: Int, columns: Int, rules: [Rule]) -> Sheet {
  var sheet = Sheet(rows, columns)
  for rule in rules { sheet.add_rule(rule) }
  sheet
}

pub fn cell_at(row: Coordinate, column: Coordinate) -> Operand { :cell(Reference { row, column }) }

pub fn rows_away(offset: Int) -> Operand { cell_at(:relative(offset), :relative(0)) }

pub fn columns_away(offset: Int) -> Operand { cell_at(:relative(0), :relative(offset)) }

pub fn fixed_row(row: Int) -> Operand { cell_at(:fixed(row), :relative(0)) }

// A condition for each of `operands`, that the cell is greater.
pub fn greater_than(operands: [Operand]) -> List<Condition> {
  operands.map(operand => Condition { comparison: :greater, operand })
}

// A sheet with a rule "a", which fills a cell that's greater than `operand`. It covers the whole
// grid, unless it's given an area.
pub fn sheet_testing(rows: Int, columns: Int, operand: Operand, covered: Area? = none) -> Sheet {
  rule = setter("a", ["fill"], [covered else area(0, rows, 0, columns)])
  sheet_of(rows, columns, [Rule { ..rule, conditions: greater_than([operand]) }])
}

// A fragment of that rule.
pub fn fragment(areas: [Area], operand: Operand) -> Fragment {
  Fragment { areas, conditions: greater_than([operand]) }
}
