# leafcut

A storage engine that shapes a table's files by the questions that people ask of it. It takes the
conditions in a query log, greedily builds the tree of cuts that lets those queries skip the most
rows, and rewrites the table into one file for each leaf. Later queries go down the tree, and read
only the files that could hold an answer.

## Try it

Build it with `stet build`, which writes tmp/main. Then:

    cd tmp
    python3 ../demo/survey.py 100000 200   # makes up catalog.csv and queries.log
    ./main load obs catalog.csv            # obs is the table's folder
    ./main plan obs queries.log            # prints the tree and the predicted savings
    ./main rewrite obs --steps 1 --step-rows 30000
    ./main rewrite obs                     # goes on from there, as it would after a crash
    ./main query obs "elevation < horizon AND flag = 'ok'" > low.csv
    ./main explain obs "flux > noise"      # says which files are skipped, and why
    ./main report obs queries.log          # sets predicted savings beside actual ones

`query` prints CSV, or with `--count` a number, and its savings on standard error:

    3,913 rows matched; skipped 29 of 36 files and 89.2% of the rows (predicted 89.8%)

`append` adds another CSV's rows, `show` prints the columns and the tree, and `verify` checks every
file and row. `plan` draws a sample of 10,000 rows (`--sample`), and leaves at least 100 of them on
each side of a cut (`--min-size`). Each command has `--help`. A failure exits with 1, and a wrong
command line with 2. Output that can't be written gives 101, or 141 for a closed pipe. The change
may have been made by then, so look at `show` before you repeat an `append`.

## Numbers and text

A column holds numbers if every cell at `load` is a number or blank. There, these words count too,
in any case and with spaces or tabs around them. No others are guessed.

| Words | Meaning |
|-|-|
| `NaN`, `+NaN`, `-NaN`, `N/A`, `NA`, `NULL` | blank |
| `inf`, `+inf`, `infinity`, `+infinity` | a number above all others, which `> 1e999` finds |
| `-inf`, `-infinity` | a number below all others |

They come back as they were loaded, and in a column of text they're ordinary text.

A column that has any other word is text, if it has no number in digits. If it has both, `load`
refuses the CSV, and names the column's first such word and its line. Correct that cell, or pass
`--text COLUMN` to load the column as text, where `45` comes before `5`. For the same reason,
`append` refuses a number in digits for a column of words that was loaded without `--text`.

A table that an earlier release loaded keeps its columns' kinds, which `show` prints. If a stray
cell made one of them text, load the table again. An earlier release can't read a table that this
one has written to, and calls its manifest damaged.

## Queries

A query is a WHERE clause, and a log has one on each line, with `#` before a comment line.

    freq BETWEEN 1419 AND 1421.5 AND flag NOT IN ('rfi', 'wind')
    NOT (flux <= noise) OR "system temp" IS BLANK

There are `< <= = != <> >= >`, between a column and a value or between two columns. A blank cell is
SQL's NULL: it matches `IS BLANK` (or `IS NULL`), and no comparison. Numbers are compared exactly.
A condition that isn't UTF-8, as from a Latin-1 script, is refused.

## Choosing the first cuts

The log only knows what has been asked so far. If you know what's coming, tell `plan`:

    ./main plan obs queries.log --first "id >= 90000" --first "tsys BETWEEN 28 AND 31"

The tree begins with those cuts, even if they save the log nothing. Each is written as a query is,
and is one cut as a whole. Rows that don't match it, blanks among them, take its `else` side, which
the next one cuts. Their matching sides are leaf 1, leaf 2 and so on, and the log's cuts go on below
every side. The prediction is still for the log's queries alone, and may fall. A later `plan`
doesn't remember `--first`.

**The minimum size holds for these cuts too.** If one would leave a side with fewer sampled rows,
the plan is refused, and the message gives both sides' counts. For a rare condition, lower
`--min-size` or raise `--sample`. One that no row matches yet can't be a cut. A plan that's refused,
for this or for a bad condition, leaves any earlier plan as it was.

## Deleting and updating rows

    ./main delete obs "flag = 'cal' OR elevation < horizon"
    ./main update obs "freq BETWEEN 1610 AND 1614 AND flag = 'ok'" \
        --set "flag = 'rfi'" --set "tsys = BLANK"

**Neither can be undone without a backup of the whole folder.** The manifest alone isn't enough.
Each takes just the rows that `query` gives for the condition, so try that first. It prints a line
such as `updated 4,699 rows`, which counts every match, even one that already had the new values.

A `--set` names a column as a query does, and gives it one of these:

- A number in digits, for a column of numbers. It's kept as it's written, so `1.50` stays `1.50`.
- Quoted text, for a column of text, unless `append` would refuse it there.
- `BLANK` or `NULL`, for an empty cell.

An updated row moves to the leaf where it now belongs. The tree and its predictions stay as they
are, so `plan` again after a large change. Both commands work during a rewrite, which keeps its
progress apart from the rows that changed.

A file that loses a row is written again, under a name such as `leaf-3.v1`, so there has to be disk
space for both. The old one is removed once no query is running. After 10 seconds, it's left for the
next `delete`, `update`, `plan` or `rewrite`, as are the new files of a command that failed.

## A table's folder

The file `manifest` says which bytes of the other files are the table. **Restoring an older manifest
gives up the rows that were added since.** They look like what a crash leaves, so later commands cut
them off or remove them without a warning. One from before a `delete` or an `update` names files
that are gone. Back up and restore the whole folder.

**Restore a table by moving it into place,** as with `mv obs obs.old; mv backup obs`, or remove the
folder and load it again. That's safe at any moment. A command that had already begun finishes on
the table that it began with, or exits with 1 if that's gone.

Copying a backup's files into the table's own folder isn't always safe. A running writer looks
before each change, and stops if it finds another manifest. But it can't see a copy that hasn't
reached the manifest yet, or that comes between its look and its change, and rows can then be lost.
One that's still waiting for its turn or for a CSV's header works on whichever files it finds. So
let writers end before you restore that way.

The file `lock` is never stale, since a lock ends with its command. Removing it does no harm, as
writers also lock the current layout's folder. But an earlier release goes by `lock` alone, and so
may a writer on another machine, over NFS or SMB. Don't remove it while one of those is running.

If the manifest is lost, `load` refuses the folder, and putting the manifest back restores the
table. A load that's refused or killed leaves a file named `loading`, and can just be repeated. What
an earlier release's unfinished load left looks like a table, and has to be removed by hand.

A copy that's made with hard links, as by `cp -al`, is a table of its own. When one of the two adds
to a file that the other has already added to, it first takes its own copy of that file, which needs
time and disk space. Don't write to either with an earlier release.

To share a table, load it with a umask such as 000, or 002 in a group's setgid folder, or open up
all of it later with `chmod -R a+rwX`. Whoever may write its folders and files can then change the
table, and they take turns. The new files of a `rewrite`, `delete` or `update` follow the umask of
whoever runs it, so every writer should use that umask. In a table that an earlier release loaded,
the file `lock` is private, so its owner has to give it the manifest's mode and group once:

    chmod --reference=obs/manifest obs/lock
    chgrp --reference=obs/manifest obs/lock

A writer who isn't in the manifest's group is refused if that file has an ACL, or gives its group
other rights than everyone else, as after `chmod o+w` alone. Saving it would change who has access.

## What's proved

- **Each row goes to one leaf.** The tree puts each row in exactly one leaf, including rows with
  blanks. A batch of rows is added to the files of those leaves, each row once, and no command
  writes rows in any other way.
- **A query misses nothing.** It reads to the end of every file in which a matching row could
  belong. Of the rows that it reads, it gives just those that match, once each.
- **Numbers compare exactly.** Two numbers in digits compare as the decimals that were written,
  whatever their length, exponent or spelling, and lie between the two infinities.
- **No cut is too small.** The planner checks each cut as it accepts it. So a plan with any cuts has
  at least the minimum number of sampled rows in every leaf, and its count for each leaf is right.
- **A plan begins with its first cuts,** whole and in order, each on the `else` side of the one
  before. The planner refuses them if, and only if, one would leave a side of the sample too small,
  and `plan` then saves no plan.
- **A rewrite leaves the table as it is until it switches to the new files.** A step adds only the
  rows that it has just read, and saves progress that counts as many rows as the new files do.
- **The switch comes only after `verify`'s check** has passed on the new files. That check reads
  each file to its end, and passes only if every row is in its own leaf.
- **Adding to a file keeps its rows.** It never overwrites or cuts off the bytes that the manifest
  counts, and it syncs what it wrote. It may replace a hard-linked file by a copy, and that the copy
  has those bytes is only tested.
- **A delete or an update looks where a query would.** It searches every file in which a matching
  row could belong, and none that the query skips, and counts each match there once.
- **It keeps the other rows.** When it replaces a file, it reads the old one to its end, and adds
  just the rows that don't match or already have the new values, once each and in order. Each row
  that an update puts back has the new cells, and its other cells as they were. That it replaces all
  the right files, and puts rows back from all of them, is only tested.
- **It commits once,** after all of its writing, and not if any of that failed. The tree, its
  predictions and a rewrite's plan stay as they were. That the rewrite's progress counts as many
  rows as its files do is checked on every commit.
- **The clean-up never removes a file that the saved manifest names.** It removes old ones only
  after checking the seals (see below) of all the files that queries read, and a file that's cut
  short never passes that check. That it checks again after a wait for readers is only tested.
  Leftover bytes at a file's end are only cut off after checking that file's own seal, and that it
  has no other hard link.
- **A query's savings are real.** The files and rows that it counts as skipped are just those that
  it didn't read. Its prediction is the sample's share of the same leaves, and shares are rounded
  down.

What these proofs leave out:

- They start once a query or a CSV has been parsed, so the meaning of `NOT`, `BETWEEN` and `IN` is
  only tested. They stop at the calls that write and read a file's blocks, and don't say that a
  command succeeds, or what a disk keeps after a crash.
- That the planner is given your `--min-size`, your `--first` cuts and the right sample is only
  tested. So is that its plan is the one that's saved and carried out.
- What else a seal's check notices is only tested. It reads no rows, and misses damage inside a
  block. So the old files may be removed although a new one is damaged. `verify` finds that damage.
- They assume that only leafcut changes the folder while a command runs. What happens if the folder
  is replaced, a backup is copied into it or `lock` is removed is only tested.

## What's checked as it runs

- A block's checksum, on every read of it, and the manifest's.
- A file's seal, which says that its blocks are the ones that this table committed. It's checked
  before any command takes any of the file's rows, when an append or a rewrite starts or resumes,
  before an update adds to it, before an old file is removed, and again at each block that's read.
- The number of rows and their fingerprint, before every switch and by `verify`. The fingerprint is
  a hash of all the rows as they came in, less those that were deleted or updated, so it shows one
  that anything else has lost, doubled or changed.

These are hashes of 32 and 64 bits, which guard against accidents and not against forgery. A table
from before there were seals and fingerprints gets them from the next rewrite that this release
begins.

## What's only tested

- Reading CSV, queries and `--set`, which cells count as numbers, blanks or infinities, and all
  that's printed, including `report`'s totals and `explain`'s reasons. Whole answers are compared
  with SQLite's on 300,000 rows. Answers and exact savings are compared with a plain list's, over
  generated commands.
- That text on the command line means just its bytes, or is refused if they aren't UTF-8.
- That numbers in digits are never compared as text without `--text`, over generated loads and
  appends.
- That a file gives back the rows that were added to it, and that the checks above notice damage.
- That no deleted row or old value comes back when a rewrite finishes, wherever it had got to.
- That a delete or an update writes only the files that lose or gain a row, and writes nothing if
  one that it needs is damaged.
- That files do get skipped, and that the planner takes the best cut (against a slow model).
- That a list skips the same files as its comparisons would (against a slow model), and that a long
  one is quick in every command.
- That commands refuse files that have been mixed up or have lost their manifest, and lose no row
  for when they're put back.
- That a writer leaves alone a table that's put in its folder's place, and that writers take turns
  when `lock` is removed. Both are tried at each of a writer's file operations.
- That a table and its hard-linked copies each keep their rows.
- That a colleague can write to a shared table. That's by its files' modes, on a simulated disk.
- That the sample is drawn evenly from every file, and that the same seed gives the same plan.
- That the log's cuts go on below every side of the first cuts (against the slow model).
- That no row is lost or doubled by a kill, a power cut, a failing disk or two commands at once, and
  that a delete or an update is then whole or absent. Those are simulated, with kills and faults
  between the blocks of a file too, and the real program is also killed.

## Size

On four cores, ten million rows (600 MB) took 10 s to load, 2 s to plan for 1,000 queries and 27 s
to rewrite, in under 100 MB of memory. A rewrite needs disk space for a second copy of the table.

On a table of that size, reflagging 23,505 rows in one band took 1 s, and deleting a million took
8 s. Updating every row during a rewrite took 38 s. Each needed about 40 MB of memory. The time goes
by the size of the files that are read and replaced, more than by the number of matches.

Rows are loaded and rewritten a million cells at a time, so long cells need more memory: loading
50,000 rows of 10 KB each took 1.5 GB. For a rewrite, `--step-rows` lowers that.

Planning grows with the log's distinct conditions, times its distinct queries, times the tree's
depth. It took 6 s for 10,000 different ranges. A tiny `--min-size` with thousands of lookups by id
can take minutes.

A list, as in `id IN (…)`, costs about in step with its length. On the demo's table, a plan with
15,000 ids in the log took 0.1 s, and a query with them under 0.1 s. A million ids took 24 s to plan
for. The manifest holds a list once for each place where it's a cut, and every command reads that,
so a query then took 3 s. Thousands of ranges or pairs that are joined by OR aren't a list, and
still cost their number squared.
