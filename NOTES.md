# Notes

## Open questions
- Does a blank match `NOT (elevation < 30)` or `flag != 0`? SPEC.md doesn't say. As in SQL, it
  doesn't: only `IS BLANK` finds a blank.
- Is the minimum size counted in rows of the sample or of the table? It's taken to be rows of the
  sample, so a real file may be smaller or larger than its share of the sample suggests.

## Rules that must always hold
1. Every row lives in exactly one leaf, including rows with blanks.
2. A file is skipped only when its path through the tree contradicts the query, so a query never
   misses a row.
3. No cut is accepted that leaves a side below the minimum size in the sample.
4. A rewrite can stop anywhere, even by a power cut, and go on later. No row is lost or doubled,
   and queries give the same rows before, during and after it.
5. A damaged file is reported, and never read as if it held other rows.
6. The actual savings that are reported are the rows and files that really weren't read.
