# leafcut

leafcut stores a large table, such as a telescope's observation catalog, so that the queries people
really ask can skip most of it. No single sort order suits questions about frequency, elevation and
flags at once. So leafcut reads a log of queries, and builds a tree of *cuts* from the conditions
that let them skip the most rows. It then rewrites the table into one file for each *leaf* of that
tree, and later queries read only the files that could hold an answer.

## Try it

Run these commands from the project's top. They make up a catalog and a log, load the catalog into
the folder `obs`, plan a tree, rewrite the table and query it.

    stet build
    cd tmp
    python3 ../demo/survey.py 100000 200
    ./main load obs catalog.csv
    ./main plan obs queries.log
    ./main rewrite obs
    ./main query obs "elevation < horizon AND flag = 'ok'" > low.csv

The query writes its rows as CSV, and reports its savings on standard error:

    3,913 rows matched; skipped 29 of 36 files and 89.2% of the rows (predicted 89.8%)

`plan` works on a sample of 10,000 rows (`--sample`), and leaves at least 100 of them on each side
of a cut (`--min-size`). If a rewrite is stopped, run it again, and it goes on from where it was.

## Queries

A query is written like SQL's WHERE clause. A log has one on each line, and `#` begins a comment
line.

    freq BETWEEN 1419 AND 1421.5 AND flag NOT IN ('rfi', 'wind')
    NOT (flux <= noise) OR "system temp" IS BLANK

You can use `< <= = != <> >= >` between a column and a value, or between two columns. A blank cell
is like SQL's NULL, so it matches `IS BLANK` (or `IS NULL`) and no comparison.

A column holds either numbers or text. Among numbers, `N/A` and `NaN` are blanks, and `inf` is
infinity. If a column has both numbers and other words, `load` refuses the CSV until you correct
the cell or pass `--text COLUMN`.

## Other commands

    ./main explain obs "flux > noise"   # Say which files a query skips, and why.
    ./main report obs queries.log       # Set predicted savings beside actual ones.
    ./main show obs                     # Print the columns and the tree.
    ./main verify obs                   # Check every file and row.
    ./main append obs catalog.csv       # Add a CSV's rows.
    ./main delete obs "flag = 'cal'"
    ./main update obs "freq BETWEEN 1610 AND 1614" --set "flag = 'rfi'" --set "tsys = BLANK"
    ./main plan obs queries.log --first "id >= 90000"

`delete` and `update` take just the rows that `query` would give, so try that first. **Neither can
be undone without a backup of the whole folder.** To restore one, move it into place, as with
`mv obs obs.old; mv backup obs`, which is safe at any moment.

`--first` begins the tree with a cut of your own, for queries that the log doesn't have yet.

Every command has `--help`. A failure exits with 1, and a wrong command line with 2.
[NOTES.md](NOTES.md) has the finer rules.

## What's proved

- **Each row goes to exactly one leaf,** even if it has blanks. A batch's rows are each added once
  to their leaf's file, and no command writes rows in any other way.
- **A query misses nothing.** It reads every file in which a matching row could belong, and gives
  just the rows there that match, once each.
- **A query's savings are real.** What it counts as skipped is just what it didn't read, and its
  prediction is the sample's share of the same leaves.
- **Numbers in digits compare exactly,** as the decimals that were written, and lie between the two
  infinities.
- **No cut is too small.** The planner checks each cut as it accepts it, so a plan with any cuts has
  at least the minimum number of sampled rows in every leaf.
- **A plan begins with its `--first` cuts,** in order. The planner refuses them just when one would
  leave a side too small, and no plan is then saved.
- **A rewrite leaves the table as it is** until the new files have passed `verify`'s check that
  every row is in its own leaf. Each step adds just the rows that it read, and its saved progress
  counts as many.
- **Adding to a file keeps its rows.** It never overwrites or cuts off the bytes that belong to the
  table, and it syncs what it wrote. It may replace a hard-linked file by a copy, and that the copy
  has the same bytes is only tested.
- **A delete or an update searches just the files that a query would,** and counts each match once.
  A file that it replaces keeps every row that isn't to change, and a row that it puts back differs
  only in the cells that were set. It commits once, after all of its writing has succeeded, and
  leaves the tree as it was.
- **The clean-up never removes a file that the table uses.** It removes old files only after
  checking the seals (see below) of all those that queries read, and a file that's cut short never
  passes that check.

The proofs start once a query or a CSV has been parsed, and stop at the calls that read and write a
file's blocks. They don't say that a command succeeds, and they assume that only leafcut changes the
folder while a command runs.

## What's only tested

- Parsing is tested, including the meaning of `NOT`, `BETWEEN` and `IN`, which cells count as
  numbers, and the refusal of text that isn't UTF-8. So is all that's printed. Whole answers are
  compared with SQLite's on 300,000 rows, and with a plain list's over generated commands.
- Slow models check that the planner takes the best cut, and that lists skip the same files as their
  comparisons would. Other tests check that the sample is even, that your options reach the planner,
  that its plan is the one that's carried out, and that long lists are quick.
- Tests check that a delete or an update replaces all the right files and no others, puts rows back
  from each, and isn't undone when a rewrite finishes.
- Simulated kills, power cuts, failing disks and commands that run at once lose or double no row,
  and leave a delete or an update whole or absent. The real program is killed too.
- Tests check that a file gives back the rows that were added to it, and that damaged or mixed-up
  files are refused, even if the damage comes while the clean-up waits for a reader.
- Tests cover a folder that's replaced or loses its `lock` under a writer, and copies that are made
  with hard links. Sharing between users is tested only by file modes, on a simulated disk.

The program also checks for damage as it runs. The file `manifest`, which says what belongs to the
table, has a checksum, and so does each block of rows. Each file has a *seal*, which says that its
blocks are this table's. A fingerprint of all the rows is checked by `verify` and before a rewrite
switches to its new files.

## Limits

### Time and space

- On four cores, ten million rows (600 MB) took 10 s to load, 2 s to plan for 1,000 queries and 27 s
  to rewrite, in under 100 MB of memory. Deleting a million of them took 8 s.
- A rewrite needs disk space for a second copy of the table, and a delete or an update for a second
  copy of each file that loses a row.
- Long cells need more memory. Loading 50,000 rows of 10 KB each took 1.5 GB. For a rewrite,
  `--step-rows` lowers that. `plan` took over 2 GB for 12,000 rows of 4,096 columns.
- Planning grows with the log's distinct conditions, times its distinct queries, times the tree's
  depth. It took 6 s for 10,000 ranges, and can take minutes for thousands of lookups by id with a
  tiny `--min-size`. Thousands of ranges or pairs that are joined by OR cost their number squared.
- A list costs about in step with its length, and every command reads it again for each place where
  it's a cut. A million ids took 24 s to plan for, and a query then took 3 s.
- `report` runs every line of a log, even a repeated one, and prints nothing until the end. A log of
  10,000 lines took 12 minutes on two million rows, so remove repeats first.
- While a query is open, each command that has old files to remove waits 10 s for it, and then
  leaves them. So save a query's rows to a file before you run an update or a delete for each.

### Answers and plans

- Numbers that are written as `9.0D-03` or `12,000` count as words. A column of nothing else loads
  as text with no warning, and is compared as text.
- A column that's all blank at `load` holds numbers for good, unless you pass `--text` for it.
- `NOT IN` is never a cut as a whole, so a long one may save nothing. Write it as an `IN` if you
  can.
- Predictions drift as rows change, so `plan` again after a large change.
- A contradiction that takes a chain of cuts, such as `a < 1` and `b > 2` against `a > b`, is
  missed, and that file is read.

### Backups and damage

- **Restoring an older manifest by itself gives up the rows that were added since.** `verify`
  passes, and later commands cut them off without a warning. An empty table's manifest does the same
  to every row. One from before a delete or an update names files that are gone.
- **Keep nothing of your own under a `layout-N` in a table's folder.** The clean-up removes it
  without a word, even if it's another table.
- A writer that finds the current layout's folder missing leaves an empty one, so a plain `mv` of
  the real one back lands inside it. Use `mv -T`.
- Empty a folder where a load failed before you copy a table into it. Otherwise, if the manifest is
  lost before the table's next write, `load` writes over its rows.
- Copying a backup's files into the table's own folder can lose rows if a writer is running or
  waiting, so let writers end first. A writer stops if it sees the copy, but it may not see it.
- Damage inside a block is only found when its rows are read, as by `verify`. So `append` succeeds
  on such a file, though no query can reach the new rows, and old files may be removed.
- If a file is replaced by one of the same size while `append` runs, `append` succeeds, and the
  table stays damaged even once the right file is back.
- After a large `append` was refused or killed, `update` may exit with 1 for a missing or damaged
  file that it doesn't otherwise need.
- A command can fail after its change is made. It exits with 1 if the disk fails the last sync, 101
  if output can't be written, and 141 for a closed pipe. Look at `show` before you repeat an
  `append`.
- The checks are hashes of 32 and 64 bits, which guard against accidents and not against forgery.
- A symbolic link inside a table's folder isn't followed.

### Sharing and earlier releases

- To share a table, every writer has to use a umask such as 000, or 002 in a group's setgid folder.
  `chmod -R a+rwX` opens up one that's already loaded.
- A table and a copy that's made by `cp -al` share one `lock`. So a pipeline that writes to both can
  wait for ever, unless you first remove the copy's `lock`.
- Don't remove the file `lock` while an earlier release is writing, or another machine over NFS or
  SMB, since those may go by that file alone.
- An earlier release's table still works, and keeps its columns' kinds. If a stray cell made one of
  them text, load the table again. Its `lock` may be private, so give that the manifest's mode and
  group before you share it. If its load was unfinished, remove the folder by hand.
- An earlier release may call a manifest that this one wrote damaged. Don't use one to write to a
  table that shares hard links.
- A table from the first release has no seals or fingerprint until a rewrite that this release
  begins. Until then, another table's file with blocks of the same sizes is read as its own, and
  passes `verify`.
