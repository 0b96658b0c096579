# cellrules
This package highlights or locks the cells of a grid by rules, as a planner, a dashboard or an editor does. A rule covers some rectangles, tests each cell against constants or other cells, and sets named properties. A `Sheet` holds the rules, says what they give each visible cell, and keeps their meaning as rows and columns are inserted, removed or copied. You keep the cells' values.

## Getting started
Add the package to a Stet program with `stet add PATH_TO_THIS_FOLDER grids/cellrules`. Then make a sheet, add your rules, tell it about each edit, and resolve the window that you're showing.

```stet
import grids/cellrules { Area, Cell, Condition, Reference, Rule, Sheet, Span, Value }

fn main() {
  var sales: List<F64> = [5.0, 7.0, 6.0]
  var sheet = Sheet(rows: sales.size, columns: 1)

  // A cell is green if it's greater than the one above it.
  above = Reference { row: :relative(-1) }
  sheet.add_rule(Rule {
    name: "rising",
    areas: [Area { rows: Span(0, 3), columns: Span(0, 1) }],
    conditions: [Condition { comparison: :greater, operand: :cell(above) }],
    sets: Map.of_pairs([("fill", Value.text("green"))]),
  })

  // Make each edit to your data and to the sheet. The 7 is still compared with the 5.
  sales.insert(1, 9.0)
  sheet.insert(:rows, at: 1, count: 1)

  window = Area { rows: Span(0, 40), columns: Span(0, 10) }
  outcomes = sheet.resolve(window, cell => :number(sales[cell.row]))
  for row in 0..sales.size {
    if outcomes.get(Cell { row, column: 0 })?.properties.get("fill") is some(fill) {
      Console.print("{sales[row]} is filled by {fill.rule}")  // This prints 9, and then 7.
    }
  }
}
```

demo/main.stet is a longer example, with priorities and a rule that stops others.

## The calls and their rules
Rows and columns are both called lines, and what's said of rows holds for columns too. Lines count from 0, and `Span(a, b)` leaves out `b`.

`Sheet(rows, columns)` makes a sheet with no rules. A grid's size costs nothing. A copy of a sheet is independent of it, so you can keep one for undo.

### Writing a rule
| A `Rule`'s field | Meaning |
|-|-|
| `name` | It identifies the rule. No two rules of a sheet share one. |
| `priority` | The higher one wins, and a tie goes to the rule that had that priority first. The default is 0. |
| `areas` | The rule covers these rectangles, which may overlap. |
| `conditions`, `needs` | The rule matches if `:all` (the default) or `:any` of the conditions hold. |
| `sets` | The rule sets these properties. A `Value` is `:blank`, `:number`, `:text` or `:boolean`. |
| `stops` | If the rule matches a cell, no later rule applies there. |

A `Condition` compares its `subject`, which is the tested cell by default, with its `operand`. The comparison is `:equal`, `:not_equal`, `:less`, `:at_most`, `:greater`, `:at_least` or `:contains`. Each side is a `:constant(value)` or a `:cell(reference)`. A `Reference`'s row and column are each `:fixed(line)` or `:relative(offset)`, so `Reference { column: :fixed(2) }` is column 2 of the tested cell's row.

Numbers are ordered by size and texts by their bytes, so case matters, and `:contains` finds a text anywhere in another. Values of different kinds are just unequal, so a blank isn't 0. A condition is false, whatever its comparison, if it refers outside the grid or to a cell that was removed.

### Finding what the rules give
| Call | What it does |
|-|-|
| `resolve(window, value_at)` | It returns a Map with an `Outcome` for each cell that a rule matches. That has each property's value and rule, and the rule that stopped the rest. |
| `resolve_property(window, property, value_at)` | It returns a Map, in no particular order, with a `Setting` for each cell that has that exact property. That's the value and rule that `resolve` would give, even if the value is false or a blank. |

The window may be empty, or reach past the grid. `value_at` is only asked about cells in the grid, but they may be outside the window, and it may be asked about one twice. If you can't read a value, let `value_at` fail, and the call fails with that failure and fetches nothing more. Don't return a blank, which may match no lock and let a paste through.

Use `resolve_property` when one property is all that you need, as before a paste. With 30 color rules and one locked column on 200,000 cells, it takes 0.4 ms where `resolve` takes 0.5 s.

```stet
import grids/cellrules { Area, Condition, Reference, Rule, Sheet, Span, Value }

fn main() {
  sales = [5.0, 7.0, 6.0]
  var sheet = Sheet(rows: sales.size, columns: 2)

  // A cell of column 1 is locked if the one to its left is at least 6.
  left = Reference { column: :relative(-1) }
  sheet.add_rule(Rule {
    name: "closed",
    areas: [Area { rows: Span(0, 3), columns: Span(1, 2) }],
    conditions: [
      Condition { subject: :cell(left), comparison: :at_least, operand: :constant(:number(6.0)) },
    ],
    sets: Map.of_pairs([("locked", Value.boolean(true))]),
  })

  paste = Area { rows: Span(0, 2), columns: Span(0, 2) }
  for cell, lock in sheet.resolve_property(paste, "locked", cell => :number(sales[cell.row])) {
    // Look at the value, since a rule may also set "locked" to false.
    if lock.value is :boolean(true) {
      Console.print("Row {cell.row} is locked by {lock.rule}")  // This prints row 1.
      return
    }
  }

  Console.print("The paste can go ahead")
}
```

It only works on cells that are covered by a rule that sets the property, so its window can be the whole of the largest grid. It tests a cell's rules in the order in which they apply, until the cell has the property or has been stopped. A rule that only stops others is tested just where a later rule might give the property. Nothing is fetched for a test whose result is known without values, as when its reference is lost.

### Editing the grid
| Call | What it does |
|-|-|
| `insert(axis, at, count, inherit)` | It inserts `:rows` or `:columns`, which get the rules of the `:previous` line (the default), the `:next` one, or `:nothing`. |
| `duplicate(axis, from, at)` | It inserts one line at `at`, which inherits from the one that's at `from` before the call. |
| `remove(axis, at, count)` | It removes lines. A reference to one of their cells becomes `:lost`, so a rule that locked a cell may stop locking it. |
| `remove_ranges(axis, ranges)` | It leaves what removing each `Span`'s lines one at a time would. They're positions from before the call, in any order, and may touch, overlap or be empty. |
| `copy_lines(axis, from, count, to)`, `copy_cells(source, to)` | They replace the destination's rules with the source's. Relative references keep their offsets, and fixed ones their cells. |

Each edit rewrites every rectangle, which takes about 2 ms for 10,000 rules. So delete a filter's results with `remove_ranges`, which takes 0.2 s for 10,000 scattered rows where a loop of `remove` can take minutes.

When lines are inserted or removed, each surviving cell keeps its rules, and its tests keep their cells. That can split a rule into *fragments*, whose conditions read differently. In the first example, the 7 comes to look two rows up, and the other cells one. Every edit rejoins the fragments that have become the same, so removing that row makes the rule one rectangle again.

A new row gets its references from the row that it inherits from:
- A relative row is the offset that the rule was written with, even if that row's has been stretched, shortened or lost.
- A fixed row follows its row, and is lost if that was removed.
- The column is that row's, as the edits have left it, and is lost if it was removed. A reference that has lost only its row still follows its column for this purpose.

Don't duplicate a row by inserting one and copying onto it. That copies any stretch from the insertion itself, so a test of the row below would skip a row.

### Managing rules
| Call | What it does |
|-|-|
| `add_rule(rule)`, `remove_rule(name)` | They add and remove a rule. |
| `set_priority(name, priority)` | It puts the rule last among those of that priority. |
| `rule_names()`, `rule_names_in(area)` | They list all the rules, or those that cover any cell of a rectangle, in the order in which they apply. The rectangle may reach past the grid. |
| `fragments(name)` | It returns the rule's rectangles and conditions as the edits have left them. |
| `rule(name)` | It returns the `Rule`, with its offsets as written and the rectangles that one fragment of all its cells would have. Its fixed lines have followed the edits, even while it had no cells, and a side whose fixed line is gone is `:lost`. |
| `change_rule(name, rule, like)` | It replaces the rule, and any field may differ, even the name. |
| `clear_rule(name, area)`, `clear(area)` | They take a rectangle's cells out of one rule, or out of all. An emptied rule stays in the sheet. |
| `repair_rule(name, area, axis)` | With `:rows`, it gives each of the rule's cells in the rectangle the references that a new row would inherit from it. |

To change a rule, read it with `rule`, alter it, and give it to `change_rule`.
- It keeps its place unless its priority differs. Then it comes last among its new priority.
- A reference is *kept* if it equals one that `rule(name)` has, in any condition and on either side. In each cell that stays in the rule, a kept reference remains what the edits made of it there. So giving a rule back unchanged makes no difference.
- Any other reference is as given, and so are all those in a cell that the rule gains. But if you pass a cell of the old rule as `like`, gained cells get its kept references, as a copy of it would.
- From then on, the given offsets are the ones that the rule was written with.

### Saving
`save()` returns the whole sheet as bytes, to keep beside your values. `Sheet.load(data)` gives it back in any later run, and no call can tell it from the original.

```stet
import grids/cellrules { Condition, Reference, Rule, Sheet }
import io

fn main() {
  var sheet = Sheet(rows: 3, columns: 1)
  above = Reference { row: :relative(-1) }
  conditions = [Condition { comparison: :greater, operand: :cell(above) }]
  sheet.add_rule(Rule { name: "rising", areas: [sheet.extent.area()], conditions })
  sheet.insert(:rows, at: 1, count: 1)
  io.save("plan.rules", sheet.save())

  // Row 2 still looks two rows up, so this prints 2.
  loaded = Sheet.load(io.read("plan.rules"))
  Console.print("{loaded.fragments("rising").size} fragments")
}
```

Don't save what `rule` or `fragments` returns instead. Each leaves something out, so cells could be compared with others than before, and lose their locks with no warning.

### When a call is refused
A call that's refused changes nothing, and fails with the first `Problem` that applies:
1. `:no_such_rule` means that no rule has that name.
2. `:name_in_use` means that the new name is another rule's.
3. `:outside_grid` means that some lines to edit, or a rectangle to cover, clear or repair, aren't inside the grid.
4. `:not_in_rule` means that `like` isn't a cell of the old rule.
5. `:too_many_lines` means that the grid would be too large.
6. `:not_a_sheet` means that the data is cut short, or breaks a rule that every sheet keeps, as two rules of one name would.

### Limits
- A grid can have up to 2^60 rows, and as many columns. A position or count above 2^60 panics in the caller, and isn't refused with a `Problem`. So does a negative one, or a backward `Span`.
- There's no call that moves lines. Inserting, copying and removing loses every reference to the moved line, and repairing can't bring back a fixed one. Change the rule to refer to the new line.
- If a rule compares two blocks that have since been pushed apart, a new or gained cell gets the distance as first written. To give it a neighbor's distance, copy that neighbor onto it, or name the neighbor as `like`.
- Saved data has no checksum, so damage that leaves some other valid sheet isn't noticed.
- An edit pays for each condition in each rectangle. That includes rectangles that `fragments` shows as one, because their references have lost only a row or only a column.
- `add_rule` looks through all the other rules, and pays for each place where two of the given areas cross. So does `change_rule`. If that changes the rule's cells, it also pays where the new rectangles cross stretched old ones, and a million such crossings take about 500 MB.
- `resolve` takes memory for each covered cell of its window, and about 5 GB if 20 million get a property. `resolve_property` only takes it for a cell that gets the property or is stopped.
- Behind a rule that stops others, `resolve_property` also pays for each rectangle that sets the property, and for each place where two of those cross. With very many tiny or crossing ones it's slower than `resolve`, by 10 to 20 times for 100,000 single cells in both rules.
- `stet add` and your program's first release repeat some of the proofs, which takes a few minutes. A program with `must not panic` can't use those, and is refused if it calls `insert`, `duplicate`, `remove`, `remove_ranges`, `resolve`, `resolve_property`, `rule`, `change_rule`, `repair_rule` or `fragments`.

## What's proved
These hold for every call that returns, given a `value_at` that only looks values up.

**Resolving**
- Each property of a cell in the window comes from the highest-priority matching rule that sets it and hasn't been stopped, and names that rule. No such property is left out.
- Until a sheet is edited, its rules match just as you wrote them, and a tie goes to the one that was added first. Each comparison means what's said above.
- `resolve_property` gives each cell just what `resolve` does for that property, and it always comes to an end.
- The one function that tries rules for `resolve_property` skips each cell that's outside the window, has the property or has been stopped. It only tries a rule that might give the property, or would stop a later one that might, and fetches nothing for one whose constants make it sure to match.
- `resolve` fails just when a fetch does, with that failure, and fetches nothing after it. `resolve_property` gives no answer once the function that fetches for it has failed.

**Editing**
- After an insertion, a duplication or a removal, each surviving cell has the same rules, and refers to the same surviving cells. An insertion never revives an existing cell's lost reference.
- If you move the values with their cells, `insert` and `remove` leave each surviving cell with the same properties from the same rules. The exceptions are a cell that referred to a removed one, or that looked past the edge at which lines were inserted.
- A removal moves each line up by the number of removed ones before it. Inserting and removing leave a rule's written offsets alone, and each written fixed line follows its line or is lost with it.
- A new row has just the rules of the row that it inherits from. A reference that was written with a relative row gets that offset and that row's column, unless the column is lost.
- A copy gives each destination cell just its original's rules and references, and changes no other cell's.
- Rejoining changes no cell's references. The rectangles that a sheet keeps for a rule are inside the grid, and never overlap.

**Managing rules**
- `rule_names_in` lists just the rules that cover a cell of the rectangle, and `rule` returns a rule's fields, its written references and just its cells.
- A changed rule has the fields, cells, references and place that are said above. So a kept reference leads to the same cell as before, from each cell that stays in the rule.
- A rule that's read can always be given back, and each cell then gets the same properties from the same rules.
- Clearing takes out just the rectangle's cells, and repairing puts back just the written offsets along its axis there.
- Adding, removing, reprioritizing, changing, clearing or repairing one rule leaves the others, and the grid's size, as they were.

**Saving, refusals and panics**
- If what `save` returned is loaded, the result is the same sheet, in all that it hides too. Whatever the data, a sheet that loads has its rules in order of priority and no name twice, and all of the above holds of it.
- A call that changes the sheet is refused exactly when one of the reasons above applies, and then changes nothing.
- No index, range or sum in the package can fail, and it never calls `panic`. That doesn't cover your `value_at`, a bad position of yours, or running out of memory.

## What's only tested
Random histories of calls on small grids are compared with a cell-by-cell model after each step, and those on huge grids are checked near the rectangles' edges. Those and some examples check:
- which neighbor a new row inherits from, and its references to fixed rows
- that a reference stays fixed or relative, reads as `:lost` when it should, and follows the edits while it's outside the grid or has lost only its row or its column
- that `remove_ranges` leaves just the sheet that single removals would, and that no later edit can tell that a rule was given back
- all that `fragments` and `rule_names` return, including that rejoining is complete
- the order of `rule_names_in`, and that `rule` returns the rectangles of one fragment, which don't overlap
- that saved data always loads, that what the first version saved does too, and that data which is cut short or forged is refused
- which `Problem` a refused call fails with
- that `value_at` is only asked about cells in the grid
- that each value that `resolve_property` fetches, anywhere, is for a test that could change a cell's answer
- that `resolve_property` passes on your first failure, and fetches nothing after it
- the few one-line definitions that the proofs take as given, such as which cells an `Area` has

Speed and memory are only tested too. The scripts in test/ edit, change and save rules of up to 100,000 rectangles, and remove 10,000 ranges, under limits on both. They also check that `resolve_property` spends nothing on other rules' cells, and that on eight sheets it finds nothing locked in at most three times `resolve`'s time. bench/main.stet times the calls.

slow/user.sh adds the package to a new program, and releases the examples above and a program that makes every call. `stet test` doesn't run it, so run it after a change to the code.
