# Reviews

## 2027-01-08, at a403d48
**No bug found.**

### What I tried
All of it was from a separate program that added the package with `stet add`.
- 36,000 random steps, on grids that start at up to 30 by 30, against a new cell-by-cell model in Python. They added, changed, cleared, repaired and reprioritized rules of up to 55 overlapping areas, and inserted, removed and copied. After each step I compared `rule`, `fragments` with its exact rectangles, `rule_names`, `rule_names_in` and `resolve_property`, and checked that each cell that was fetched could matter to an answer. Nothing differed.
- Property names that are empty, accented in two ways, or differ by case or a space. A `value_at` that reads a file, is passed on by a helper, or runs in three tasks at once. That program was released too.
- Large sheets, on the largest grid: 20 million covered cells, 20,000 locks, 1,000 rules that stop, 300 tied locks, and 200,000 cells that are 2^40 lines apart. I also ran the demo and the benchmark.

### For the owner to decide
README.md or NOTES.md allows each of these, but they could hurt a user. The worst is first.

1. **Appending a row and removing it again can unlock a cell for good.** On 3 rows, lock a cell if it's greater than the one below. Append a row, and enter 4, 3, 2, 1: rows 0–2 are locked. Remove that row, append another, and enter the same: row 2 isn't locked, and nothing warns of it. This follows from two settled rules, that a test past an edge finds new lines and that a lost reference stays lost. `repair_rule` mends it. Should removing the last line leave such a test looking past the edge again?
2. **A lock that's extended can test the wrong column.** Lock rows 0–1 of column 1 by the cell to the left, insert a column at 1, and change the rule to cover row 2 too. Rows 0–1 look at column 0, and row 2 at the new column. The ticket for changing rules accepts this, and `like` avoids it, but it's what a caller gets by default.
3. **`value_at` can't fail.** One that passes on a failed read doesn't compile. If it returns a blank instead, a lock such as "at least 6" doesn't match, and the paste goes ahead. The caller has to record the failure and drop the answer, which README.md doesn't say. Should a failure pass through the call?
4. **`resolve_property` pays for each cell that a lock covers, even where that can't matter.** Take the largest grid as the window, and a lock on all of column 1 that looks one column left. Remove column 0. The answer is empty and needs no values, but the program runs out of memory. So it does if a rule with no conditions stops the lock in all but two rows. With 10 million rows these take about 3 s and 1 GB.
5. **It can cost far more than `resolve` when nothing is locked,** which is the usual answer before a paste. With one lock on 1,000,000 rows of 20 columns that matches nowhere, it takes 7 to 9 s and 2.8 GB, and `resolve` 0.3 to 0.5 s and 0.3 GB. That's about 20 times as long, where README.md's sheets give two to seven.
6. **Adding one cell to a rule can take seconds and gigabytes.** Cover 19,999 rows of 1,000 columns with "greater than the cell to the left", and every other cell of the next column's first 10,000 rows. Insert 500 columns, one after every second column. The rule has 6,000 rectangles, and giving it one more cell takes 5 s and 2.2 GB. These are the crossings that README.md warns of, though here the caller only gave back what `rule` returned, and one cell.
7. **A test that no value could pass still fetches.** On 10,000 cells, a lock for "greater than a blank" fetches 10,000 values, and one for "above 5 and below 3" fetches 20,000. NOTES.md says so, but the ticket's "no value for a test that couldn't change the answer" has no such exception.
8. **A program with `must not panic` can't use most of the package.** Its release is refused for `remove`, `rule`, `change_rule`, `repair_rule` and `fragments`, besides the three calls that README.md named.
