# Notes

## Open questions
- May `append` add a number in digits to a column that's text only because `load` found words in it?
  It's refused, since the number would be compared as text without `--text` (rule 7). So a column of
  names that later gets a source called `1934` has to be loaded again with `--text`.
- What is a column that has only words such as `N/A` and `inf`, and no digits? It's taken to hold
  numbers, as one of only `NaN` or blanks does, so that numbers can be appended to it. If `NA` is a
  country there, it needs `--text`.
- Should a rewrite's new files take their permissions from the old ones? They follow the umask of
  whoever runs it, so a colleague with umask 022 leaves files that the others can't add to.
- May a writer who can't keep the manifest's group change who has access to it? No, so one outside
  that group is refused if it has an ACL or a mode such as 0646, even though they may write it.

## Rules that must always hold
1. Every row lives in exactly one leaf, including rows with blanks.
2. A file is skipped only when its path through the tree contradicts the query, so a query never
   misses a row.
3. No cut is accepted that leaves a side below the minimum size in the sample.
4. A rewrite can stop anywhere, even by a power cut, and go on later. No row is lost or doubled,
   and queries give the same rows before, during and after it.
5. A damaged file is reported, and never read as if it held other rows.
6. The actual savings that are reported are the rows and files that really weren't read.
7. Numbers written in digits are never compared as text, unless `--text` asked for that, or the
   table was loaded by a release from before this rule.
8. No command destroys rows that were committed to another table, or to one whose manifest is
   missing.

## Other rules
- A CSV is UTF-8, with commas and a header. One bad row refuses the whole load or append.
- An empty line in a CSV is skipped, unless there's only one column. There it's a row with a blank,
  even at the end of the file.
- Cells come back as they were loaded, but rows come back in the order of the files.
- `append` needs the same header, and can't change a column's kind.
- A cell that's empty or only white space is blank in any column. So `= ''` matches nothing.
- Infinities of one sign are equal. A query can't spell one: `inf` there is a column's name.
- As with SQL's NULL, a blank matches neither `NOT (elevation < 30)` nor `flag != 0`.
- A number may have any count of digits, but its exponent has to fit in 32 bits, or it's a word.
- Text is compared by its bytes, and never with a number. Case matters in a column's name, but not
  in a keyword.
- Parentheses nest 99 deep, so that any query can be saved as a cut.
- One bad line refuses a whole log. A query that's in it twice counts twice.
- A cut is one of the log's comparisons, or one of its ORs or INs as a whole. Rows that don't match
  it, blanks among them, take the `else` side. A cut has to save something by itself, and a tie
  goes to the one that's first in the log.
- The minimum size counts rows of the sample, so a real file may be smaller or larger than its
  share of the sample suggests.
- A cut never widens a range. If `freq BETWEEN 1419 AND 1421` has less than the minimum size, only
  one of its ends becomes a cut.
- Each step of a path is set against the query by itself. A contradiction that takes a chain, such
  as `a < 1` and `b > 2` against `a > b`, is missed, and that file is read.
- `explain` names the step that ruled out the last of the query's alternatives.
- Savings are shares of rows, rounded down. Predictions come from the plan's sample, so they drift
  as rows are appended. The same table, log and `--seed` give the same plan.
- A new plan replaces one that hasn't begun, and needs `--discard` to replace one that has.
- A step copies whole blocks of up to 1,000 rows, so it may go over `--step-rows`. The switch to the
  new files is a step of its own.
- Commands that write take turns, and queries run beside them. Old files wait up to 10 seconds for
  their readers, and are otherwise left for the next `plan` or `rewrite` to remove.
- A lock file that's missing is made again with the manifest's permissions.
- A file from another table, or from a copy of this one that has gone its own way, counts as
  damaged. A rewrite copies nothing from it or to it, and goes on once it's put right.
  But a file that's replaced while a command is adding to it is only noticed when it's next read.
- If any of the files that queries read is missing, cut short or the wrong one, `append` is refused
  and no old layout is removed. Damage inside a block is only found when its rows are read.
- `load` only writes over `layout-0` if `loading` is beside it. A table that's copied into such a
  folder isn't safe from that until its next `append`, `plan` or `rewrite`, so empty it first.
- Whatever is named `layout-N` in a table's folder is taken to be that table's. Another table's
  manifest that counts no rows can't be told from an older one, so restoring it gives up the rows.
- `verify` checks an unfinished rewrite's new files too. `plan --discard` gets rid of a damaged one.
- A table from any earlier release still works.
- Until a rewrite gives a table from the first release its seals, another table's file with blocks
  of the same sizes is read as its own, and passes `verify`.
