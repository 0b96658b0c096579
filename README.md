# cellrules
Conditional rules for a grid, such as a planner's highlights and locks. A rule covers some rectangles, tests each cell against constants or against fixed or relative cells, and sets named properties. A `Sheet` holds the rules, says what they give each visible cell, and keeps their meaning as rows and columns are inserted, removed or copied. You keep the cells' values.

Add it to a Stet program with `stet add PATH_TO_THIS_FOLDER grids/cellrules`.

```stet
import grids/cellrules { Area, Cell, Condition, Reference, Rule, Sheet, Span, Value }

fn main() {
  var sales: List<F64> = [5.0, 7.0, 6.0]
  var sheet = Sheet(rows: sales.size, columns: 1)

  // A cell is green if it's greater than the one above it.
  above = Reference { row: :relative(-1) }
  sheet.add_rule(Rule {
    name: "rising",
    areas: [Area { rows: Span(0, 3), columns: Span(0, 1) }],
    conditions: [Condition { comparison: :greater, operand: :cell(above) }],
    sets: Map.of_pairs([("fill", Value.text("green"))]),
  })

  // Make each edit to your data and to the sheet. The 7 is still compared with the 5.
  sales.insert(1, 9.0)
  sheet.insert(:rows, at: 1, count: 1)

  window = Area { rows: Span(0, 40), columns: Span(0, 10) }
  outcomes = sheet.resolve(window, cell => :number(sales[cell.row]))
  for row in 0..sales.size {
    if outcomes.get(Cell { row, column: 0 })?.properties.get("fill") is some(fill) {
      Console.print("{sales[row]} is filled by {fill.rule}")  // This prints 9, and then 7.
    }
  }
}
```

demo/main.stet is a longer example, with priorities and a rule that stops others.

## Rules
Rows and columns count from 0, and `Span(a, b)` leaves out `b`. A grid can have up to 2^60 of each, and its size costs nothing.

| A `Rule`'s field | Meaning |
|-|-|
| `name` | Identifies the rule, in outcomes too. No two rules of a sheet share one. |
| `priority` | The higher one wins. A tie goes to the rule that had that priority first. The default is 0. |
| `areas` | The rectangles that it covers, which may overlap. |
| `conditions`, `needs` | It matches if `:all` (the default) or `:any` of the conditions hold. |
| `sets` | The properties that it sets. A `Value` is `:blank`, `:number`, `:text` or `:boolean`. |
| `stops` | If it matches, no later rule applies to that cell. |

A `Condition` compares its `subject`, which is the tested cell by default, with its `operand`, by `:equal`, `:not_equal`, `:less`, `:at_most`, `:greater`, `:at_least` or `:contains`. Each side is a `:constant(value)` or a `:cell(reference)`. A `Reference`'s row and column are each `:fixed(line)` or `:relative(offset)`, so `Reference { column: :fixed(2) }` is column 2 of the tested cell's row.

Values are never converted: those of different kinds are just unequal, and a blank isn't 0. A condition is false, whatever its comparison, if it refers outside the grid or to a cell that was removed.

## Calls
| Call | What it does |
|-|-|
| `Sheet(rows, columns)` | Makes a sheet with no rules. A copy of a Sheet is independent, so keep one for undo. |
| `save()`, `Sheet.load(data)` | Turn the whole sheet into bytes, and back. See Saving, below. |
| `add_rule(rule)`, `remove_rule(name)`, `set_priority(name, priority)` | Change the rules. `rule_names()` lists them in the order in which they apply. |
| `rule_names_in(area)` | Lists the rules that cover any cell of a rectangle, in that order. Like a window, it may reach past the grid. |
| `rule(name)`, `change_rule(name, rule, like)` | Read a rule back, and replace it. See Managing rules, below. |
| `clear_rule(name, area)`, `clear(area)` | Take a rectangle's cells out of one rule, or out of all. An emptied rule stays in the sheet. |
| `repair_rule(name, area, axis)` | Gives the rule's cells in a rectangle their written offsets again, in `:rows` or in `:columns`. |
| `resolve(window, value_at)` | Returns a Map with an `Outcome` for each cell of the window that a rule matches: each property's value and rule, and the rule that stopped the rest. `value_at` may be asked about any cell of the grid, and may fail. |
| `resolve_property(window, property, value_at)` | Returns a Map with a `Setting`, which is a value and its rule, for each cell of the window that has that property. See Asking for one property, below. |
| `insert(axis, at, count, inherit)` | Inserts `:rows` or `:columns`. They get the rules of the `:previous` line (the default), the `:next` one, or `:nothing`. |
| `duplicate(axis, from, at)` | Inserts one line at `at`, with the rules of the line that's at `from` before the call. It looks as many lines away as each rule was written to, like any new line. |
| `remove(axis, at, count)` | Removes lines. A reference to one of their cells becomes `:lost`. |
| `remove_ranges(axis, ranges)` | Removes the lines of many `Span`s at once, such as a filter's results, and leaves what removing them one at a time would. They're positions from before the call, in any order, and may touch, overlap or be empty. If any isn't inside the grid, nothing is removed. |
| `copy_lines(axis, from, count, to)`, `copy_cells(source, to)` | Replace the destination's rules with the source's. Relative references keep their offsets, and fixed ones their cells. To duplicate a row, call `duplicate` instead. |
| `fragments(name)` | Returns the rule's rectangles and conditions as they are now. |

An edit can split a rule into fragments. In the example, the 7 now looks two rows up, and the other cells one. Every edit ends by rejoining the fragments whose conditions have become the same, so removing that row makes the rule one rectangle again.

A call fails with a `Problem` if it edits outside the grid, makes the grid too large, names a rule or one of its cells wrongly, or is given data that isn't a saved sheet. A negative position or a backward `Span` is the caller's bug, and panics where it's made.

## Asking for one property
Before a paste, you only need to know whether a cell under it is locked.

```stet
import grids/cellrules { Area, Condition, Reference, Rule, Sheet, Span, Value }

fn main() {
  sales = [5.0, 7.0, 6.0]
  var sheet = Sheet(rows: sales.size, columns: 2)

  // A cell of column 1 is locked if the one to its left is at least 6.
  left = Reference { column: :relative(-1) }
  sheet.add_rule(Rule {
    name: "closed",
    areas: [Area { rows: Span(0, 3), columns: Span(1, 2) }],
    conditions: [
      Condition { subject: :cell(left), comparison: :at_least, operand: :constant(:number(6.0)) },
    ],
    sets: Map.of_pairs([("locked", Value.boolean(true))]),
  })

  paste = Area { rows: Span(0, 2), columns: Span(0, 2) }
  for cell, lock in sheet.resolve_property(paste, "locked", cell => :number(sales[cell.row])) {
    // Look at the value, since a rule may also set "locked" to false.
    if lock.value is :boolean(true) {
      Console.print("Row {cell.row} is locked by {lock.rule}")  // This prints row 1.
      return
    }
  }

  Console.print("The paste can go ahead")
}
```

Each cell gets what `resolve` would give it for that property, even if that's false or a blank, and cells without it are left out. The Map is in no particular order. Names match exactly, and one that no rule sets gives an empty Map. The window may be empty, or reach past the grid. `value_at` is only asked about cells in the grid, which may be outside the window, and it may be asked about one twice.

If you can't read a value, let `value_at` fail. Don't return a blank, which may match no lock and let the paste through. `resolve_property` or `resolve` then fails with that first failure, and fetches nothing more. If your `value_at` can't fail, neither can they.

A cell's rules are tested in the order in which they apply, and only while that could change its answer:
- Nothing more is tested once the cell has the property, or has been stopped.
- A rule that doesn't set the property is only tested if it `stops`, and a later rule might still give that cell the property.
- Nothing is fetched for a test whose result is known without values, as when it needs a reference that's lost or outside the grid.

Only the cells that are covered by a rule that sets the property are worked on. So the window can be the whole of the largest grid, even if other rules cover all of it and stop.

## Saving
`save` returns the whole sheet as bytes, to keep beside your values. `Sheet.load` gives it back, in any later run, and no call can tell it from the original.

```stet
import grids/cellrules { Condition, Reference, Rule, Sheet }
import io

fn main() {
  var sheet = Sheet(rows: 3, columns: 1)
  above = Reference { row: :relative(-1) }
  conditions = [Condition { comparison: :greater, operand: :cell(above) }]
  sheet.add_rule(Rule { name: "rising", areas: [sheet.extent.area()], conditions })
  sheet.insert(:rows, at: 1, count: 1)
  io.save("plan.rules", sheet.save())

  // Row 2 still looks two rows up, so this prints 2.
  loaded = Sheet.load(io.read("plan.rules"))
  Console.print("{loaded.fragments("rising").size} fragments")
}
```

**Reading the rules isn't a substitute.** `rule(name)` has the offsets as written, and not what the edits have made of them in each cell. If you add it to a new sheet, cells can be compared with others than before, and lose their locks with no warning. `fragments` leaves out what later edits need.

`load` fails with `:not_a_sheet` if the data is cut short, or breaks a rule that every sheet keeps, as two rules of one name or a rectangle outside the grid would. There's no checksum, so damage that leaves some other valid sheet isn't noticed. Like any program that saves Stet's bytes, yours has to run `stet accept` before it's released.

## What a new row's tests refer to
A new row gets its rules from its neighbor. For `duplicate`, read "original" for "neighbor". In each reference, on either side of a condition:
- A relative row is the offset that the rule was written with, when it was added or last changed, even if the neighbor's has been stretched, shortened or lost.
- A fixed row follows its row. If that row was removed, the reference is lost in the new row too.
- The column, fixed or relative, is the neighbor's, as the edits have left it. If that column was removed, the reference is lost in the new row too.
- If the neighbor's reference was lost only by its row, the new row gets the column that the neighbor would have had by now, after any column edits and copies since. The neighbor's own reference stays lost.

For a new column, swap "row" and "column".

This can't suit every layout. If a rule compares two blocks of rows, and they've since been pushed apart, a new row gets the distance as first written. To give it its neighbor's offsets instead, copy the neighbor onto it with `copy_lines`. That also copies any stretch from the insertion itself, so a test of the row below would skip a row. It's no way to duplicate one.

## Managing rules
`rule(name)` returns a `Rule` with all its fields. Its `areas` are those that one fragment of all its cells would have. Its offsets are as written, whatever the edits have made of them in the cells. Its fixed lines have followed the edits, even while it had no cells, and a side whose fixed line is gone is `:lost`.

To change a rule, read it, alter any fields, even the name, and give it back:

    var rule = sheet.rule("rising")
    rule.sets["fill"] = :text("red")
    sheet.change_rule("rising", rule)

- It keeps its place unless its priority differs. Then it comes last among its new priority.
- A reference is *kept* if it equals one that `rule(name)` has, in any condition and on either side. In each cell that stays in the rule, a kept reference remains what the edits made of it there, stretched or lost. So giving a rule back unchanged makes no difference.
- Any other reference is as given, in every cell.
- A cell that the rule gains gets the references as given. If you pass a cell of the old rule as `like`, gained cells get its kept references instead, as a copy of it would.
- From then on, the given offsets are the ones that the rule was written with.

There's a limit. Once columns have been pushed apart, a gained cell only gets the wider distance if you name a cell as `like`, and likewise for rows.

`repair_rule(name, area, :rows)` gives each of the rule's cells in the rectangle the references that a new row would inherit from it. So a relative row is as written again, even if it was lost, and the column stays as the edits have left it. For `:columns`, swap the words. No cell joins or leaves the rule. A removed fixed line can't be repaired, so change the rule to refer to another.

These calls are refused for the first of these that applies:
1. `:no_such_rule`: no rule has that name.
2. `:name_in_use`: the new name is another rule's.
3. `:outside_grid`: a rectangle to cover, clear or repair isn't inside the grid.
4. `:not_in_rule`: `like` isn't a cell of the old rule.

## Speed
`resolve` glances at each rectangle, and then only works on the visible cells. An edit rewrites all the rectangles. These times are from bench/main.stet, on one core.

| Sheet | A window of 60 by 30 | An edit | Reading a rule and giving it back |
|-|-:|-:|-:|
| 10,000 rules | 0.9 ms | 2 ms | 0.002 ms |
| One rule, split by 5,000 insertions | 0.1 ms | 2 ms | 7 ms |
| One rule, on 100,000 scattered cells | 0.2 ms | 50 ms | 220 ms |
| One rule, on 500 tall bars that all end on different rows | 0.1 ms | 6 ms | 9 ms |
| One rule, on 499 whole columns and 10,000 cells | 0.1 ms | 13 ms | 20 ms |

On 10,000 rows of 20 columns, with 30 color rules and a lock on one column, `resolve` fetches 12 million values in 0.5 s, and `resolve_property` fetches 10,000 for the lock in 0.4 ms.

`resolve_property` plans by rectangles, and keeps nothing for a cell that no rule matches. So with a lock on 20 million cells that matches none, it takes about as long as `resolve`, 0.2 s, and next to no memory. Behind a rule that stops others, the plan costs about 2 µs for each rectangle of the rules that set the property, and more for each place where two of those cross. So with 100,000 single cells in both rules, it takes 0.2 s where `resolve` takes 0.02 s.

An edit's time and memory grow a little faster than the number of rectangles, whatever their shape. `add_rule` also pays for each place where two of the given areas cross, so 2,000 tall ones across 2,000 wide ones take 0.4 s. And it looks through the other rules, so adding 10,000 takes 0.1 s in all, and 40,000 take 4 s.

`remove_ranges` rewrites the rectangles once, where a loop of `remove` would do it for each range. A rectangle that looks at other rows also pays for each range in its own rows or those. Removing 10,000 scattered rows of 100,000, under 10 rules that each look one row up, takes 0.2 s.

Saving and loading go by the rectangles, and not the cells. The rule on 100,000 scattered cells is 5 MB, and takes 5 ms to save and 0.2 s to load.

Clearing and repairing cost no more than an edit. `change_rule` pays for the given areas as `add_rule` does. If it changes the rule's cells, it also pays for each place where the new region's rectangles cross old ones whose references differ from a gained cell's. So 1,000 wide ones across 1,000 tall, stretched ones take about a second and 500 MB.

A reference that has lost only a relative row still follows its column, for new rows to inherit, and the reverse. So edits cost what they would without that loss, even where `fragments` shows one rectangle. `fragments` then has to rejoin that rule's lost rectangles, which can take as long as an edit.

## What's proved
These hold for every call that returns, given a `value_at` that only looks values up. Nothing is proved about the answer of `fragments`, which is only tested.

**Resolving**
- Each property of a cell in the window comes from the highest-priority matching rule that sets it and hasn't been stopped, and names that rule. No such property is left out.
- Until a sheet is edited, its rules match just as you wrote them, and a tie goes to the rule that was added first (laws/written.stet). What edits do is below.
- Each comparison means what's said above. Numbers are ordered by size, texts by the first byte that differs, and `:contains` finds a text anywhere in another.
- The rectangles that a sheet keeps for a rule are inside the grid, and never overlap. That the ones `rule` returns don't overlap is only tested.

**Asking for one property**
- Each cell gets just the value and rule that `resolve` gives it for that property, or is left out if there's none (laws/asking.stet).
- No rule is tried in a cell that's outside the window, already has the property, or has been stopped.
- Values are only fetched for a rule that might give the cell the property, or would stop a later rule that might. That leaves out a rule that's behind one that always stops, or that can't match because of its constants or missing references.
- Nothing is fetched for a rule whose constants make it sure to match.

The last three are proved of the one place where the call tries rules. That it fetches nothing anywhere else, and spends no time on other rules' cells, is only tested.

**A fetch that fails** (laws/fetching.stet)
- `resolve` fails just when a fetch does, with that failure, and fetches nothing after it.
- `resolve_property` gives no answer once the one function that fetches for it has failed. That it passes on your first failure, and fetches nothing more, is only tested.

**Editing**
- Adding, removing or reprioritizing a rule leaves the other rules, and the grid's size, as they were.
- After an insertion or a removal, each surviving cell has the same rules, and refers to the same surviving cells. So a reference to a removed cell doesn't land on another.
- The same holds of `remove_ranges`, which moves each line up by the number of removed ones before it. That it leaves just the sheet that single removals would is only tested.
- An insertion never revives an existing cell's lost reference.
- If you move the values with their cells, each surviving cell gets the same properties from the same rules as before (laws/moving.stet). There are two exceptions: one of the cell's tests referred to a removed cell, or it looked past the edge at which the lines were inserted.
- A new row that inherits has just its neighbor's rules. A reference that was written with a relative row gets that offset and the neighbor's column, unless that column is lost. The same goes for a new column. Which line is the neighbor is only tested.
- `duplicate` keeps the existing cells' rules and references as an insertion does, and its row inherits in that way from the original.
- After a copy, each destination cell has just the rules and references that its original had, and every other cell keeps its own.
- Rejoining changes no cell's references, and so no rule's matches.
- An insertion or a removal leaves a rule's written offsets alone. Each written fixed line follows its line, or is lost with it.
- A call that changes the sheet is refused exactly for the reasons above, and then changes nothing. Which `Problem` it fails with is only tested.

**Managing rules**
- `rule_names_in` lists just the rules that cover a cell of the rectangle.
- `rule` returns a rule's fields, its written references and just its cells.
- A changed rule has the given fields, references and cells, and takes the place that's said above. In each cell, a kept reference is what it was there, or in the `like` cell if the cell is gained and one is named. Every other reference is as given.
- So a kept reference leads to the same cell as before, from each cell that stays in the rule (laws/changing.stet).
- A rule that's read can always be given back, and each cell then gets the same properties from the same rules. That later edits can't tell the difference is only tested.
- Clearing takes out just the rectangle's cells. Repairing puts back just the written relative rows, or columns, in just the rule's cells in the rectangle. Neither changes anything else about the rule.
- Changing, clearing or repairing one rule leaves every other rule, and the grid's size, as they were.

**Saving**
- If what `save` returned is loaded, the result is the same sheet, in all that it hides too. That such data is never refused is only tested.
- Whatever the data, a sheet that loads has its rules in order of priority, with no name used twice. Its rectangles are inside the grid, and those of one rule don't overlap. So the rest of this section holds of it.

**Panics**
- No index, range or sum in the package can fail, at any size, and it never calls `panic`. That doesn't cover your `value_at`, a bad `Span` or position of yours, or running out of memory.
- Tens of millions of cells in one window can use up the memory. `resolve` takes about 5 GB for 20 million cells that get one property each. `resolve_property` takes memory for each cell that gets its property or is stopped, and for no other.
- Your program's first release repeats the proofs that nothing can fail, which takes a minute or two, as does `stet add`. A program with `must not panic` can't use those proofs, and is refused if it calls `insert`, `duplicate`, `remove`, `remove_ranges`, `resolve`, `resolve_property`, `rule`, `change_rule`, `repair_rule` or `fragments`.

The proofs take a few one-line definitions as given, such as which cells an `Area` has. Those are tested.

## What's only tested
Random histories of edits and of changes to rules, on small grids, are compared with a cell-by-cell model after each step. On grids of up to the largest size, random insertions, removals and copies are checked at cells near the rectangles' edges. That's what checks:
- which neighbor a new row inherits from, if any, and its references to fixed rows, and likewise for columns
- that the column that's kept for a reference that has lost its row, or the reverse, follows later insertions and removals
- that a reference stays fixed or relative, becomes `:lost` when it should, and where it points while that's outside the grid
- that rejoining is complete, so that cells whose conditions read the same are one fragment, and what `fragments` and `rule_names` return
- the order of `rule_names_in`, and that a rule reads with the rectangles of one fragment
- that giving a rule back leaves the sheet equal to what it was, even in what it hides, so that no later edit can tell
- that `remove_ranges` leaves a sheet equal to one whose lines were removed singly, even in what it hides
- that a sheet that's saved can always be loaded
- that `value_at` is only asked about cells in the grid
- that `resolve_property`'s planning ends, which `stet add` reports as two loops that may not
- that it keeps nothing for a cell that no rule matches, and takes at most three times `resolve`'s time on the eight sheets of test/locks.stet
- that each value that it fetches is for a test that could change a cell's answer, which the model finds by trying every result that the rules could have

Drawn rules of 2,400 rectangles are edited under a limit on memory, and test/largest.stet edits and changes rules of up to 100,000 under one on time too. test/filters.stet removes 10,000 ranges in the same way. The first script and examples on the largest grid check that `resolve_property` doesn't work on other rules' cells. Examples check which `Problem` a refused call fails with, that data which is cut short or forged is refused, and that what the first version saved still loads. slow/user.sh adds the package to a new program, and releases the examples above and a program that makes every call. `stet test` doesn't run it, so run it after a change to the code.
