# Reviews

## 2027-01-08, at a403d48
**No bug found.**

### What I tried
All of it was from a separate program that added the package with `stet add`.
- 36,000 random steps, on grids that start at up to 30 by 30, against a new cell-by-cell model in Python. They added, changed, cleared, repaired and reprioritized rules of up to 55 overlapping areas, and inserted, removed and copied. After each step I compared `rule`, `fragments` with its exact rectangles, `rule_names`, `rule_names_in` and `resolve_property`, and checked that each cell that was fetched could matter to an answer. Nothing differed.
- Property names that are empty, accented in two ways, or differ by case or a space. A `value_at` that reads a file, is passed on by a helper, or runs in three tasks at once. That program was released too.
- Large sheets, on the largest grid: 20 million covered cells, 20,000 locks, 1,000 rules that stop, 300 tied locks, and 200,000 cells that are 2^40 lines apart. I also ran the demo and the benchmark.

### For the owner to decide
README.md or NOTES.md allows each of these, but they could hurt a user. The worst is first.

1. **Appending a row and removing it again can unlock a cell for good.** On 3 rows, lock a cell if it's greater than the one below. Append a row, and enter 4, 3, 2, 1: rows 0–2 are locked. Remove that row, append another, and enter the same: row 2 isn't locked, and nothing warns of it. This follows from two settled rules, that a test past an edge finds new lines and that a lost reference stays lost. `repair_rule` mends it. Should removing the last line leave such a test looking past the edge again?
2. **A lock that's extended can test the wrong column.** Lock rows 0–1 of column 1 by the cell to the left, insert a column at 1, and change the rule to cover row 2 too. Rows 0–1 look at column 0, and row 2 at the new column. The ticket for changing rules accepts this, and `like` avoids it, but it's what a caller gets by default.
3. **`value_at` can't fail.** One that passes on a failed read doesn't compile. If it returns a blank instead, a lock such as "at least 6" doesn't match, and the paste goes ahead. The caller has to record the failure and drop the answer, which README.md doesn't say. Should a failure pass through the call?
4. **`resolve_property` pays for each cell that a lock covers, even where that can't matter.** Take the largest grid as the window, and a lock on all of column 1 that looks one column left. Remove column 0. The answer is empty and needs no values, but the program runs out of memory. So it does if a rule with no conditions stops the lock in all but two rows. With 10 million rows these take about 3 s and 1 GB.
5. **It can cost far more than `resolve` when nothing is locked,** which is the usual answer before a paste. With one lock on 1,000,000 rows of 20 columns that matches nowhere, it takes 7 to 9 s and 2.8 GB, and `resolve` 0.3 to 0.5 s and 0.3 GB. That's about 20 times as long, where README.md's sheets give two to seven.
6. **Adding one cell to a rule can take seconds and gigabytes.** Cover 19,999 rows of 1,000 columns with "greater than the cell to the left", and every other cell of the next column's first 10,000 rows. Insert 500 columns, one after every second column. The rule has 6,000 rectangles, and giving it one more cell takes 5 s and 2.2 GB. These are the crossings that README.md warns of, though here the caller only gave back what `rule` returned, and one cell.
7. **A test that no value could pass still fetches.** On 10,000 cells, a lock for "greater than a blank" fetches 10,000 values, and one for "above 5 and below 3" fetches 20,000. NOTES.md says so, but the ticket's "no value for a test that couldn't change the answer" has no such exception.
8. **A program with `must not panic` can't use most of the package.** Its release is refused for `remove`, `rule`, `change_rule`, `repair_rule` and `fragments`, besides the three calls that README.md named.

## 2027-01-08, at 171004c
**No bug found.** This review looked where the one above didn't.

### What I tried
All of it was from a separate program that added the package with `stet add`.
- 88,000 random steps against a new model in Python, which traces a cell back through the history, so it works at any size. 40,000 were on grids of up to 2^60 lines, with offsets and counts as large, and 8,000 on grids of a few hundred lines, where a rule had up to 918 rectangles. The rest were on tiny or empty grids. After each step I compared `rule` and `fragments` (at sampled cells, on the larger grids), and a window's `resolve` with `stopped_by`, `resolve_property` and `rule_names_in`. Nothing differed.
- Those steps included 12,500 refusals, each checked for the right `Problem`, undoing by a kept copy, the largest and smallest priorities, and every comparison on NaN, -0, infinity and texts with a NUL or an emoji.
- The same steps built as JavaScript and as WebAssembly, which printed the same bytes as the native build.
- Long runs of everyday edits: 100,000 appends and as many prepends, a rolling log, and scattered insertions and removals. Also rules of up to 1,000 conditions, `:contains` on a megabyte of one letter, and rules read from JSON with bad spans, which are refused.

### For the owner to decide
These are besides the eight above. None breaks a rule in SPEC.md or NOTES.md, but each could hurt a user. The worst is first.

1. **A sheet can't be saved, and the obvious way around that changes its answers without warning.** A caller can't write a `Sheet` as JSON or bytes, but can write what `rule` returns. On 3 rows, lock a cell if it's greater than the one above, insert a row at 1, and enter 5, 9, 7, 6: rows 1–2 are locked. Add what `rule` returns to a new sheet of 4 rows: only row 1 is. `fragments` has the real offsets, but no call takes them back as one rule. README.md doesn't mention saving. Should a sheet be savable?
2. **Removing many scattered rows takes minutes.** On 100,000 rows, give each of 10 columns its own rule, "greater than the cell above". Remove 10,000 rows, every third from row 1, as when a user deletes a filter's results. That takes 6.5 minutes, or 38 s with one rule, where 1,000 rows take 4 s. It's the nearest thing to a bug that I found. I didn't count it, since README.md says that each edit rewrites all the rectangles, and one edit at the end still takes under 0.1 s. Should one call remove several ranges?
3. **Moving a row can unlock every cell of a rule.** There's no move, so a caller inserts, copies and removes. With 5, 7, 6, lock rows 1–2 if they're greater than fixed row 0. Move row 0 to the end that way: both locks are gone, though the 5 is still there, and `repair_rule` can't bring them back. Should there be a call that moves lines?
4. **In a list that grows just above a totals row, every row is compared with the total.** On 2 rows, lock row 0 if it's greater than the row below. Insert a row above the last, three times, and enter 4, 3, 2, 1, 10. Nothing is locked, where after `repair_rule` rows 0–2 are. Each row keeps the cell that it first saw, as SPEC.md asks, but it looks like the growing list that an earlier ticket mended. Each such row is also a fragment of its own, so 10,000 insertions under a header took 21 s.
5. **A row that's duplicated as README.md says can skip its neighbor.** With 5, 1, 9, lock a cell if it's greater than the one below. Insert a row at 1, and copy row 0 onto it. The first 5 is still locked, but the second is compared with the 9 and isn't, since it copied the offset that the insertion had just stretched.
6. **An edit also pays for each condition in each rectangle,** which README.md's Speed leaves out. One rule that compares a column with each of the 365 rows above is a single rectangle. After 100 scattered insertions, which take 43 s, it has 31,000 rectangles and each edit takes up to 1 s, with a peak of 1.2 GB. "One of these 1,000 texts" on 10,000 separate cells takes 0.2 s an edit and 700 MB.
7. **A number above 2^60 panics in the caller.** Inserting 2^60 + 1 rows panics and doesn't fail with `:too_many_lines`, and so does making a window that ends there. The types say so, but README.md only warns of negative positions and backward spans.
