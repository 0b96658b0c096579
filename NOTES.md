# Notes

## Rules that must always hold
1. Each property of a cell comes from the highest-priority matching rule that sets it and hasn't been stopped, and that rule is the one that's named.
2. Inserting or removing lines leaves each surviving cell with the same rules, and each of its tests with the same surviving cells. A reference to a removed cell is lost, and never lands on another, and an insertion never revives an existing cell's lost reference. So if the values move with their cells, a cell keeps its properties and their rules, unless its test referred to a removed cell, or past the edge at which lines were inserted.
3. Removing several ranges at once leaves just the sheet that removing those lines one at a time would.
4. A new row that inherits or is duplicated has just the rules of its neighbor or original. Whatever edits came before, each of its relative references looks as many rows away as the rule was written to, unless its column is gone. The same goes for a new column. A rule is written when it's added, and again whenever it's changed.
5. A copied cell gets just the rules of its original, and no other cell's rules change.
6. After every edit, the cells of one rule whose conditions read the same are one fragment, and rejoining them changes no cell's result. Fragments and their rectangles don't depend on how a reference came to be lost.
7. No cell is in two rectangles of one rule, and no rectangle reaches outside the grid, whose size is only changed by inserting and removing lines.
8. A call that's refused changes nothing.
9. Changing a rule never changes which cell a kept reference leads to, from a cell that stays in the rule. Reading a rule and giving it back unchanged makes no difference, then or after any later edits.
10. Changing, clearing or repairing one rule leaves every other rule as it was. Clearing and repairing change no cell outside the rectangle. Repairing never makes a cell join or leave a rule, and never brings back a removed fixed line.
11. Asking for one property gives each cell just what resolving them all gives it for that property. It only works on cells that are covered by a rule that sets the property, and fetches no value for a test that couldn't change the answer.
12. Finding that no cell of a large rectangle has a property takes, for each cell, no more than about three times the time and memory of resolving everything there. That doesn't cover the cost of very many tiny or crossing rectangles behind a rule that stops others.
13. A call in which a fetch failed never gives an answer. It fails with that first failure, and fetches nothing more.
14. A sheet that's saved and loaded can't be told from the original, then or after any later calls. Data that's cut short, or breaks a rule that every sheet keeps, is refused, and no data causes a panic.

## Other rules that a user would notice
- At an edge of the grid, inserted lines inherit from the only neighbor, whether the caller asked for the previous one or the next.
- A reference that points past an edge finds the new lines that are inserted at that edge, even a header. An insertion anywhere else leaves it outside the grid, and it's lost if its fixed line or its offset would then be more than 2^60. New lines, reading and repairing treat that loss as they would a removed line.
- A lost reference stays lost in its cell and in copies of that cell, until it's repaired or the rule is changed to another reference. A side that was written as `:lost` is lost in new lines too, and can't be repaired.
- Fragments that read differently stay apart, even if neither can match, or one has a fixed and the other a relative reference to the same cell. Two rules are never joined, however alike they are.
- A rule whose cells have all been removed or copied over stays in the sheet, with no fragments. It doesn't come back when the grid is refilled.
- A rectangle with no cells lists no rules. One that's given to cover, clear or repair still has to be inside the grid, and so does an empty range to remove.
- A cell that's named in a change has to be in the old rule even if no cell is gained. One that's outside the grid is refused as not in the rule.
- A rule with no conditions always matches if it needs all of them, and never if it needs any.
- Blanks and booleans have no order, and NaN is unequal to everything.
- A property that's set to a blank hides lower rules' values.
- `resolve` may fetch values for a rule that turns out to be stopped.
- When one property is asked for, a rule that stops others is tested before the rule that it could stop, even if that one wouldn't have matched.
- Whether a test could change that answer is judged from the earlier rules' results, and from what needs no value: a rule with no conditions, two constants, or a reference that's lost or outside the grid. Any other condition is taken to be able to go either way, so "above 5 and below 3" is still tested.
- Loading mends nothing. It refuses rectangles that are empty or could be rejoined, and a cell's reference that no edits could have made of the written one.
