# leafcut

A storage engine that shapes a table's files by the questions that people ask of it. It takes the
conditions in a query log, greedily builds the tree of cuts that lets those queries skip the most
rows, and rewrites the table into one file for each leaf. Later queries go down the tree, and read
only the files that could hold an answer.

## Try it

Build it with `stet build`, which writes tmp/main. Then:

    cd tmp
    python3 ../demo/survey.py 100000 200   # makes up catalog.csv and queries.log
    ./main load obs catalog.csv            # obs is the table's folder
    ./main plan obs queries.log            # prints the tree and the predicted savings
    ./main rewrite obs --steps 1 --step-rows 30000
    ./main rewrite obs                     # goes on from there, as it would after a crash
    ./main query obs "elevation < horizon AND flag = 'ok'" > low.csv
    ./main explain obs "flux > noise"      # says which files are skipped, and why
    ./main report obs queries.log          # sets predicted savings beside actual ones

`query` prints CSV, or with `--count` a number, and its savings on standard error:

    3,913 rows matched; skipped 29 of 36 files and 89.2% of the rows (predicted 89.8%)

`append` adds another CSV's rows, `show` prints the columns and the tree, and `verify` checks every
file and row. `plan` draws a sample of 10,000 rows (`--sample`), and leaves at least 100 of them on
each side of a cut (`--min-size`). Each command has `--help`. A failure exits with 1, and a wrong
command line with 2. Output that can't be written gives 101, or 141 for a closed pipe. The change
may have been made by then, so look at `show` before you repeat an `append`.

## Numbers and text

A column holds numbers if every cell at `load` is a number or blank. There, these words count too,
in any case and with spaces or tabs around them. No others are guessed.

| Words | Meaning |
|-|-|
| `NaN`, `+NaN`, `-NaN`, `N/A`, `NA`, `NULL` | blank |
| `inf`, `+inf`, `infinity`, `+infinity` | a number above all others, which `> 1e999` finds |
| `-inf`, `-infinity` | a number below all others |

They come back as they were loaded, and in a column of text they're ordinary text.

A column that has any other word is text, if it has no number in digits. If it has both, `load`
refuses the CSV, and names the column's first such word and its line. Correct that cell, or pass
`--text COLUMN` to load the column as text, where `45` comes before `5`. For the same reason,
`append` refuses a number in digits for a column of words that was loaded without `--text`.

A table that an earlier release loaded keeps its columns' kinds, which `show` prints. If a stray
cell made one of them text, load the table again. An earlier release can't read a table that this
one has written to, and calls its manifest damaged.

## Queries

A query is a WHERE clause, and a log has one on each line, with `#` before a comment line.

    freq BETWEEN 1419 AND 1421.5 AND flag NOT IN ('rfi', 'wind')
    NOT (flux <= noise) OR "system temp" IS BLANK

There are `< <= = != <> >= >`, between a column and a value or between two columns. A blank cell is
SQL's NULL: it matches `IS BLANK` (or `IS NULL`), and no comparison. Numbers are compared exactly.

## A table's folder

The file `manifest` says which bytes of the other files are the table. **Restoring an older manifest
gives up the rows that were added since.** They look like what a crash leaves, so later commands cut
them off or remove them without a warning. Back up and restore the whole folder.

If the manifest is lost, `load` refuses the folder, and putting the manifest back restores the
table. A load that's refused or killed leaves a file named `loading`, and can just be repeated. What
an earlier release's unfinished load left looks like a table, and has to be removed by hand.

A copy that's made with hard links, as by `cp -al`, is a table of its own. When one of the two adds
to a file that the other has already added to, it first takes its own copy of that file, which needs
time and disk space. Don't write to either with an earlier release.

To share a table, load it with a umask such as 000, or 002 in a group's setgid folder, or open up
all of it later with `chmod -R a+rwX`. Whoever may write its folders and files can then `append`,
`plan` and `rewrite`, and they take turns. A rewrite's new files follow the umask of whoever runs
it, so every writer should use that umask. In a table that an earlier release loaded, the file
`lock` is private, so its owner has to give it the manifest's mode and group once:

    chmod --reference=obs/manifest obs/lock
    chgrp --reference=obs/manifest obs/lock

A writer who isn't in the manifest's group is refused if that file has an ACL, or gives its group
other rights than everyone else, as after `chmod o+w` alone. Saving it would change who has access.

## What's proved

- **Each row goes to one leaf.** The tree puts each row in exactly one leaf, including rows with
  blanks. A batch of rows is added to the files of those leaves, each row once, and no command
  writes rows in any other way.
- **A query misses nothing.** It reads to the end of every file in which a matching row could
  belong. Of the rows that it reads, it hands on just those that match, once each. Reading only the
  columns that a query or the tree asks about changes no answer, and no row's leaf.
- **Numbers compare exactly.** Two numbers in digits that are accepted compare as the decimals that
  were written, whatever their length, exponent or spelling, and lie between the two infinities.
- **No cut is too small.** A plan with any cuts has at least the minimum size of the sample in every
  leaf, and its count for each leaf is right. That's because each cut is checked as it's accepted.
- **Until its switch, a rewrite saves no change to the layout that queries read.** Adding to a file
  never overwrites or cuts off the bytes that the manifest counts, and syncs what it wrote. It may
  replace a hard-linked file by a copy, and that the copy has those bytes is only tested. A step
  adds only the rows that it has just read, and saves progress that counts as many rows as the new
  files do.
- **The switch comes only after `verify`'s check** has passed on the new files. That check reads
  each file to its end, and passes only if every row is in its own leaf.
- **Nothing is thrown away unchecked.** The clean-up never removes a layout that's in the saved
  manifest, and removes none until the files that queries read have passed the check of their seals.
  A file's leftover tail is only cut off after the same check, and after the file is seen to have no
  other hard link. That the check notices a wrong file is only tested.
- **A query's savings are real.** The files and rows that it counts as skipped are just those that
  it didn't read. Its prediction is the sample's share of the same leaves, and shares are rounded
  down.

These proofs start at parsed queries and rows of cells, and stop at the calls that write and read a
file's blocks. They don't say that a command succeeds, or what a disk keeps after a crash.

## What's checked as it runs

- A block's checksum, on every read of it, and the manifest's.
- A file's seal, which says that its blocks are the ones that this table committed. It's checked
  before a query, a plan or `verify` takes any of the file's rows, when an append or a rewrite
  starts or resumes, before an old layout is removed, and again at each block that's read.
- The number of rows and their fingerprint, before every switch and by `verify`. The fingerprint is
  a hash of all the rows as they came in, so it shows one that's lost, doubled or changed.

These are hashes of 32 and 64 bits, which guard against accidents and not against forgery. A table
from before there were seals and fingerprints gets them from the next rewrite that this release
begins.

## What's only tested

- Reading CSV and queries, which cells count as numbers, blanks or infinities, and all that's
  printed, including `report`'s totals and `explain`'s reasons. Whole answers are compared with
  SQLite's on 300,000 rows. Answers and exact savings are compared with a plain list's, over
  generated commands.
- That numbers in digits are never compared as text without `--text`, over generated loads and
  appends.
- That a file gives back the rows that were added to it, and that the checks above notice damage.
- That files do get skipped, and that the planner takes the best cut (against a slow model).
- That commands refuse files that have been mixed up or have lost their manifest, and lose no row
  for when they're put back.
- That a table and its hard-linked copies each keep their rows.
- That a colleague can write to a shared table. That's by its files' modes, on a simulated disk.
- That the sample is drawn evenly from every file, and that the same seed gives the same plan.
- That no row is lost or doubled by a kill, a power cut, a failing disk or two commands at once.
  Those are simulated, with kills and faults between the blocks of a file too, and the real program
  is also killed.

## Size

On four cores, ten million rows (600 MB) took 10 s to load, 2 s to plan for 1,000 queries and 27 s
to rewrite, in under 100 MB of memory. A rewrite needs disk space for a second copy of the table.

Rows are handled a million cells at a time, so long cells need more memory: loading 50,000 rows of
10 KB each took 1.5 GB. For a rewrite, `--step-rows` lowers that.

Planning grows with the log's distinct conditions, times its distinct queries, times the tree's
depth. It took 6 s for 10,000 different ranges, and as long for one list of 10,000 ids. A tiny
`--min-size` with thousands of lookups by id can take minutes.
