# Notes

## Rules that must always hold
1. Every row lives in exactly one leaf, including rows with blanks.
2. A file is skipped only when its path through the tree contradicts the query, so a query never
   misses a row.
3. No cut is accepted that leaves a side below the minimum size in the sample, not even from
   `--first`, which refuses the plan.
4. A rewrite can stop anywhere, even by a power cut, and go on later. No row is lost or doubled,
   and queries give the same rows before, during and after it, whatever the cuts are.
5. A damaged file is reported, and never read as if it held other rows.
6. The actual savings that are reported are the rows and files that really weren't read.
7. Numbers written in digits are never compared as text, unless `--text` asked for that, or the
   table was loaded by a release from before this rule.
8. No command destroys rows that were committed to another table, or to one whose manifest is
   missing. The exception is whatever is under a `layout-N` in a table's folder, which is taken to
   be that table's own.
9. A `delete` or an `update` happens wholly or not at all, even through a power cut. A query beside
   it sees all of the change or none.
10. A row that doesn't match a `delete` or an `update` is never lost, doubled or changed.
11. A deleted row or an old value never comes back, even when a rewrite that was under way finishes.
12. No old file is removed while a file that queries read is cut short, even by one byte.
13. A condition means just what was written, or is refused.
14. A writer never undoes what was committed or restored while it ran. README.md gives the limit for
    a backup that's copied into the table's own folder.

## Other rules
- A CSV is UTF-8, with commas and a header. One bad row refuses the whole load or append.
- An empty line in a CSV is skipped, unless there's only one column. There it's a row with a blank,
  even at the end of the file.
- Cells come back as they were loaded, but rows come back in the order of the files.
- `append` needs the same header, and can't change a column's kind.
- A column of words takes no number in digits, from `append` or `update`, unless it was loaded with
  `--text`. A column that has only words such as `N/A` and `inf` holds numbers.
- A cell that's empty or only white space is blank in any column. So `= ''` matches nothing.
- Infinities of one sign are equal. A query can't spell one: `inf` there is a column's name.
- As with SQL's NULL, a blank matches neither `NOT (elevation < 30)` nor `flag != 0`.
- A number may have any count of digits, but its exponent has to fit in 32 bits, or it's a word.
- Text is compared by its bytes, and never with a number. Case matters in a column's name, but not
  in a keyword.
- A condition, a `--set`, a `--text` or a log that isn't UTF-8 is refused, with exit 1 and no
  change. A cut that an earlier release took from such a condition goes on dividing rows as it did.
- Parentheses nest 99 deep, so that any query can be saved as a cut.
- One bad line refuses a whole log. A query that's in it twice counts twice.
- `plan` refuses a log with no queries, even with `--first`.
- Wherever a list is given, its cost grows about in step with its length. It's planned for, and
  skipped by, just as the ORs or ANDs that it stands for.
- Rows that don't match a cut, blanks among them, take the `else` side.
- A tree begins with the `--first` conditions, each as one whole cut, even if it saves nothing. Each
  cuts the `else` side of the one before, and the nth makes leaf n. A later plan doesn't keep them.
- A first cut's sides count only the sampled rows that the ones before it left. So one that's given
  twice, or that an earlier one covers, is too small, and refuses the plan.
- Any other cut is one of the log's comparisons, or one of its ORs or INs as a whole. It has to save
  something by itself, and a tie goes to the one that's first in the log.
- Those cuts go on below every side of the first ones. At any cut, the smaller side's new leaves are
  numbered before the larger side's. A plan's prediction is for the log's queries alone.
- The minimum size counts rows of the sample, so a real file may be smaller or larger than its
  share of the sample suggests.
- A cut never widens a range. If the log's `freq BETWEEN 1419 AND 1421` has less than the minimum
  size, only one of its ends becomes a cut.
- Each step of a path is set against the query by itself. A contradiction that takes a chain, such
  as `a < 1` and `b > 2` against `a > b`, is missed, and that file is read.
- `explain` names the step that ruled out the last of the query's alternatives.
- Savings are shares of rows, rounded down. Predictions come from the plan's sample, so they drift
  as rows are appended. The same table, log and options give the same plan.
- A new plan replaces one that hasn't begun, and needs `--discard` to replace one that has. A plan
  that's refused exits with 1, and leaves the earlier one and its progress, even with `--discard`.
- A step copies whole blocks of up to 1,000 rows, so it may go over `--step-rows`. The switch to the
  new files is a step of its own.
- `delete` and `update` take the rows that `query` would have given just before. Each counts once,
  even if it already had the new values, and no match is a success.
- `update` with no `--set` exits with 2. A bad value, column or condition, or a column that's set
  twice, exits with 1, even if no row matches.
- `--set` takes only the numbers that a query can spell, so no infinity and no `NaN`.
- An updated row goes to the end of the leaf where it now belongs. One whose cells are already
  written just as `--set` has them stays where it is. The tree and its predictions don't change, so
  a leaf may end up small or empty, and so may the table.
- `delete` and `update` look for matches only in the files that the query would read, and write only
  those that lose or gain a row. Their memory doesn't grow with the number of matches.
- They need those files, in an unfinished rewrite too, and read all of each before they write any.
  If one is damaged they exit with 1. Before they write over what a killed command left, they also
  check the seals of all that layout's files.
- They go ahead and succeed if the only damage is in a file that they don't need, with a warning
  that the old files stay until it's put right.
- A rewrite keeps its plan and its progress through them. Its count of copied rows falls by the
  copied rows that were deleted or changed, and it copies the changed ones again.
- Commands that write take turns, and queries run beside them. Each command waits up to 10 seconds
  for the readers of old files, and otherwise leaves those to the next `delete`, `update`, `plan` or
  `rewrite`. What a killed `append` or `update` added to a file's end goes when it next gains a row.
- A command keeps to the folder that it began with, even an `append` that has no input yet. If that
  was moved, the command finishes there. If a writer's was removed, or has a backup copied into it,
  the writer exits with 1 and says so. A `delete` or an `update` that had committed only warns.
- The folder may be named by a symbolic link, but no link inside it is followed.
- New files follow their writer's umask. A writer who can't keep the manifest's access as it is gets
  refused, even if they may write it.
- A lock file that's missing is made again with the manifest's permissions. Writers take turns even
  if it's removed while one is running.
- A file from another table, or from a copy of this one that has gone its own way, counts as
  damaged. A rewrite copies nothing from it or to it, and goes on once it's put right.
  But a file that's replaced while a command is adding to it is only noticed when it's next read.
- If any of the files that queries read is missing, cut short or the wrong one, `append` is refused
  and no old file is removed. Damage inside a block is only found when its rows are read.
- `load` only writes over files in `layout-0` if `loading` is beside it. A table that's copied into
  such a folder isn't safe from that until a command next writes to it, so empty it first.
- Another table's manifest that counts no rows can't be told from an older one, so restoring it
  gives up the rows.
- `verify` checks an unfinished rewrite's new files too. `plan --discard` gets rid of a damaged one.
- A table from any earlier release still works.
- Until a rewrite gives a table from the first release its seals, another table's file with blocks
  of the same sizes is read as its own, and passes `verify`.
