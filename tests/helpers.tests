// Ways to look at a sheet, and to draw at random. builders.stet has the ways to make one.
import cellrules { Area, Cell, Sheet, Value }
import random { Rng }

pub fn pick<T: Copy>(edit rng: Rng, choices: [T]) -> T {
  rng.choice(choices) else panic("no choices")
}

// Draws the grid with a word for each row, and for each cell the name of the rule that gives it
// `property`, or a dot. Each cell holds the number of its row.
pub fn picture(sheet: Sheet, property: Str = "fill") -> Text {
  found = sheet.resolve(sheet.extent.area(), cell => :number(F64(cell.row)))
  List
    .filled_by(sheet.extent.rows, row => {
      List
        .filled_by(sheet.extent.columns, column => {
          copy (found.get(Cell { row, column })?.properties.get(property)?.rule else ".")
        })
        .join("")
    })
    .join(" ")
}

// The rows that some rule matches, in a sheet each of whose columns holds `values`.
pub fn matching_rows(sheet: Sheet, values: [Int]) -> List<Int> {
  found = sheet.resolve(sheet.extent.area(), cell => :number(F64(values[cell.row])))
  found.keys().map(cell => cell.row).sorted()
}

// The sheet that a user has after closing their document and opening it again.
pub fn reopened(sheet: Sheet) -> Sheet { Sheet.load(sheet.save()) }

// The two calls that can say which cells have a property.
pub type Call = resolve | resolve_property

pub fn Call.cells_with<E>(
  self,
  sheet: Sheet,
  window: Area,
  property: Str,
  fetch: fn(Cell) -> Value fails E,
) -> List<Cell> fails E {
  match self {
    :resolve =>
      sheet.resolve(window, fetch).filter((_, outcome) => outcome.properties.has(property)).keys()
    :resolve_property => sheet.resolve_property(window, property, fetch).keys()
  }
}
