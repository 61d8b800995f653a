# leafcut

A storage engine that shapes a table's files by the questions that people ask of it. It takes the
conditions in a query log, greedily builds the tree of cuts that lets those queries skip the most
rows, and rewrites the table into one file for each leaf. Later queries go down the tree, and read
only the files that could hold an answer.

## Try it

Build it with `stet build`, which writes tmp/main. Then:

    cd tmp
    python3 ../demo/survey.py 100000 200   # makes up catalog.csv and queries.log
    ./main load obs catalog.csv            # obs is the table's folder
    ./main plan obs queries.log            # prints the tree and the predicted savings
    ./main rewrite obs --steps 1 --step-rows 30000
    ./main rewrite obs                     # goes on from there, as it would after a crash
    ./main query obs "elevation < horizon AND flag = 'ok'" > low.csv
    ./main explain obs "flux > noise"      # says which files are skipped, and why
    ./main report obs queries.log          # sets predicted savings beside actual ones

`query` prints CSV, or with `--count` a number, and its savings on standard error:

    3,913 rows matched; skipped 29 of 36 files and 89.2% of the rows (predicted 89.8%)

`append` adds another CSV's rows, `show` prints the columns and the tree, and `verify` checks every
file and row. `plan` draws a sample of 10,000 rows (`--sample`), and leaves at least 100 of them on
each side of a cut (`--min-size`). Each command has `--help`. A failure exits with 1, and a wrong
command line with 2.

## Queries

A query is a WHERE clause, and a log has one on each line, with `#` before a comment line.

    freq BETWEEN 1419 AND 1421.5 AND flag NOT IN ('rfi', 'wind')
    NOT (flux <= noise) OR "system temp" IS BLANK

There are `< <= = != <> >= >`, between a column and a value or between two columns. A blank cell is
SQL's NULL: it matches `IS BLANK` (or `IS NULL`), and no comparison. Numbers are compared exactly.

## What's proved

- The tree puts each row that it's given in exactly one leaf, including rows with blanks.
- Routing never skips a leaf in which a row that matches the query could belong.
- A plan with any cuts has at least the minimum size of the sample in every leaf, and its count for
  each leaf is right.
- A rewrite switches to the new files only after `verify`'s check has passed on them, and the
  clean-up never removes a layout whose number is in the saved manifest.

## What's only tested

- Reading CSV, numbers and queries, and carrying rows to and from the files. Whole answers are
  compared with SQLite's on 300,000 rows.
- That files do get skipped, that the planner takes the best cut (against a slow model), the
  sampling, and the savings that are reported.
- What `verify` finds, and reading a layout's number from its folder's name.
- That no row is lost or doubled by a kill, a power cut, a failing disk or two commands at once.

Checksums are checked on every read. The row count, and each row's leaf, are checked before every
switch.

## Size

On four cores, ten million rows (600 MB) took 10 s to load, 2 s to plan for 1,000 queries and 27 s
to rewrite, in under 100 MB of memory. A rewrite needs disk space for a second copy of the table.
Planning grows with the log's distinct conditions, times its distinct queries, times the tree's
depth, so a tiny `--min-size` with thousands of lookups by id takes minutes.
