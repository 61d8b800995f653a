# Notes

## Rules that must always hold
1. Every row lives in exactly one leaf, including rows with blanks.
2. A file is skipped only when its path through the tree contradicts the query, so a query never
   misses a row.
3. No cut is accepted that leaves a side below the minimum size in the sample, not even from
   `--first`, which refuses the plan.
4. A rewrite can stop anywhere, even by a power cut, and go on later. No row is lost or doubled,
   and queries give the same rows before, during and after it.
5. A damaged file is reported, and never read as if it held other rows.
6. The actual savings that are reported are the rows and files that really weren't read.
7. Numbers written in digits are never compared as text, unless `--text` asked for that, or the
   table was loaded by a release from before this rule.
8. No command destroys rows that were committed to another table, or to one whose manifest is
   missing. The exception is whatever is under a `layout-N` in a table's folder, which is taken to
   be that table's own.
9. A `delete` or an `update` happens wholly or not at all, even through a power cut. A query beside
   it sees all of the change or none.
10. A row that doesn't match a `delete` or an `update` is never lost, doubled or changed.
11. A deleted row or an old value never comes back, even when a rewrite that was under way finishes.
12. No old file is removed while a file that queries read is cut short, even by one byte.
13. A condition means just what was written, or is refused.
14. A writer never undoes what was committed or restored while it ran. README.md gives the limit for
    a backup that's copied into the table's own folder.

## Other rules

### Cells and CSV
- A CSV is UTF-8, with commas and a header, and `append` needs the table's header. One bad row
  refuses it all. An empty line is skipped, unless there's only one column, where it's a blank.
- Cells come back as they were loaded, but rows come back in the order of the files.
- A cell that's empty or only white space is blank in any column, so `= ''` matches nothing.
- Among numbers, `NaN`, `+NaN`, `-NaN`, `N/A`, `NA` and `NULL` are blank, and `inf` and `infinity`,
  with or without a sign, are infinite. Case and white space around them don't matter, and no other
  word is guessed. In a column of text they're ordinary text.
- A number may have any count of digits, but its exponent has to fit in 32 bits, or it's a word.
- A column's kind is settled at `load`. It holds numbers unless it has some other word, and `load`
  names the first such word and its line if it refuses the column. A column of words takes no number
  in digits from `append` or `update`, unless it was loaded with `--text`.

### Conditions
- Text is compared by its bytes, and never with a number. Case matters in a column's name, but not
  in a keyword.
- A blank doesn't match the `NOT` of a comparison either.
- Infinities of one sign are equal. A query can't spell one, since `inf` there is a column's name.
- A condition, a `--set`, a `--text` or a log that isn't UTF-8 is refused, with no change.
- Parentheses nest 99 deep, so that any query can be saved as a cut.
- One bad line refuses a whole log, and a query that's in it twice counts twice. `plan` refuses a
  log with no queries.
- `explain` names the step that ruled out the last of the query's alternatives.
- Savings are shares of rows, rounded down.

### Plans and rewrites
- Rows that don't match a cut, blanks among them, take its `else` side.
- Each `--first` is one whole cut, even if it saves nothing. It cuts the `else` side of the one
  before, and the nth makes leaf n. If a side would have too few of the sampled rows that reach it,
  as when a cut is given twice, the refusal gives both counts. A later plan doesn't keep these cuts.
- Below every side of those, each cut is one of the log's comparisons, or one of its ORs or INs as a
  whole. It has to save something by itself, and a tie goes to the one that's first in the log. The
  smaller side's new leaves are numbered before the larger side's.
- A cut never widens a range. If the log's `freq BETWEEN 1419 AND 1421` has less than the minimum
  size, only one of its ends becomes a cut. A real file may be smaller or larger than its share of
  the sample suggests.
- The same table, log and options give the same plan, whose prediction is for the log's queries.
- A new plan replaces one that hasn't begun, and needs `--discard` to replace one that has. A plan
  that's refused leaves the earlier one and its progress, even with `--discard`.
- A step copies whole blocks of up to 1,000 rows, so it may go over `--step-rows`. The switch to the
  new files is a step of its own.

### Deletes and updates
- Each prints how many rows matched, even those that already had the new values. No match is a
  success.
- A `--set` names a column as a query does. It gives a number in digits, which is kept as it's
  written, or quoted text, or `BLANK` or `NULL`. With no `--set`, `update` exits with 2. A bad
  value, column or condition, or a column that's set twice, exits with 1 even if no row matches.
- An updated row goes to the end of the leaf where it now belongs, unless its cells are already
  written just as `--set` has them. A leaf may end up small or empty, and so may the table.
- They write only the files that lose or gain a row, and one that loses any gets a name such as
  `leaf-3.v1`. Their memory doesn't grow with the number of matches.
- A rewrite keeps its plan and its progress through them. Its count of copied rows falls by the
  copied rows that were deleted or changed, and it copies the changed ones again.

### Damage
- A file counts as damaged if it's missing, cut short, from another table, or from a copy of this
  one that has gone its own way. Its seal is checked before any of its rows is taken, and again at
  each block. While a file that queries read is damaged in those ways, `append` is refused and no
  old file is removed.
- A rewrite copies nothing from a damaged file or to one, and goes on once it's put right. `verify`
  checks an unfinished rewrite's files too, and `plan --discard` gets rid of a damaged one.
- `delete` and `update` read all of each file that they search or write, in an unfinished rewrite
  too, before they write any, and exit with 1 if one is damaged. Other damage only gets a warning
  that the old files stay, unless they have to write over what a failed command left. They then
  check the seals of all that layout's files first.
- `load` refuses a folder that has lost its manifest, and putting that back restores the table. A
  load that's refused or killed leaves a file named `loading`, and can just be repeated. Without
  that file, `load` writes over nothing in `layout-0`.

### The folder
- Commands that write take turns, and queries run beside them. A lock ends with its command. If
  `lock` is removed, writers still take turns, and it's made again with the manifest's permissions.
- Each command waits up to 10 seconds for the readers of old files. After that it leaves them for
  the next `delete`, `update`, `plan` or `rewrite`, which also removes a failed command's new files.
  What a failed `append` or `update` added to a file's end goes when that file next gains a row.
- A command keeps to the folder that it began with, which a symbolic link may name. If that was
  moved, the command finishes there, even an `append` that had no input yet. If a writer's was
  removed, or has a backup copied into it, the writer exits with 1 and says so. A `delete` or an
  `update` that had committed only warns.
- A copy that's made with hard links, as by `cp -al`, is a table of its own. Before one of the two
  adds to a file that the other has added to, it takes its own copy of that file.
- Whoever may write a table's folders and files can change it, and new files follow their writer's
  umask. A writer who isn't in the manifest's group is refused if that file has an ACL, or gives its
  group other rights than everyone else, since saving it would change who has access.
