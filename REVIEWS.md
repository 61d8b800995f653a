# Reviews

## 2027-01-09, at 7dba94b

Four bugs, all seen in the built program. `main` is tmp/main, and the large table is from
`demo/survey.py 2000000 200`. Times are on four cores.

### 1. A writer destroys a table that's put in its folder's place while it runs

    printf 'id\n1\n2\n' | main load t -
    cp -a t u; printf 'id\n3\n' | main append u -
    (sleep 2; echo 'id < 2') | main plan t /dev/stdin &    # stands for any slow plan
    sleep 1; mv t t.old; mv u t
    main verify t    # verified 3 rows
    wait             # the plan exits with 0
    main verify t    # verified 2 rows

**Right:** the table that's now at `t` keeps its three rows, and the plan fails or goes to `t.old`.
Rule 8 says that no command destroys rows that were committed to another table, and README.md tells
users to restore a whole folder and to load a table again.

**Seen:** row 3 is gone, with no warning, and `verify` passes. Also seen:

- With no pipe, on the large table, swapping in a copy 3 s into `plan --sample 1000000`. Its
  2,001,000 rows became 2,000,000, and the next `rewrite` removed the file that still had the rest.
- With `rm -rf t; main load t other.csv` during that plan. The plan exits with 0, and the new table
  then shows the old one's 2,000,000 rows, fails its queries as damaged, and has to be loaded again.
- With an `append` that's waiting on a pipe, in a table of two leaves. It exits with 0, the rows
  that the swapped-in copy had gained in the other leaf are gone, and `verify` passes.

### 2. A file that's cut short in its last block goes unnoticed, and the sound copy is removed

    (echo id; seq 1000) | main load t -
    echo 'id <= 500' > log; main plan t log
    flock -s t sleep 12 &                # stands for a query behind a pager
    sleep 1; main rewrite t; wait        # layout-0 is left for later
    truncate -s 100 t/layout-1/leaf-0    # it had 2,519 bytes
    main rewrite t

**Right:** exit 1, naming the file, with `layout-0` kept, as happens with `truncate -s 5`. NOTES.md
says that if a file is "missing, cut short or the wrong one, `append` is refused and no old file is
removed".

**Seen:** it exits with 0 and removes `layout-0`, the only sound copy of those 500 rows. With the
same damage, appending the id 0 succeeds, and `delete t id=1` removes its old file with no warning.
`verify` does report the damage.

### 3. A list of ids in `--first` takes minutes with a large sample

On the large table, with 10,000 random ids, `plan obs queries.log --first "id IN (…)"` is refused,
since only 58 sampled rows match. README.md says to raise `--sample`.

**Right:** seconds. `query` finds those ids among all two million rows in 0.7 s.

**Seen:** `--sample 1000000` took 251 s, against 8 s without `--first`. `--sample 100000` took 23 s,
against 1 s. Other writers have to wait meanwhile.

### 4. One long list of ids in the log takes minutes

On the large table, add one line `id IN (…)` with 50,000 random ids to queries.log, and run `plan`
with no options.

**Right:** seconds. With 10,000 ids it took 2.3 s, and README.md has planning grow with the
conditions times the queries, which would make about 12 s.

**Seen:** 108 s, and the list didn't become a cut. Five times the ids took 47 times as long.

### For the owner to decide

The first five are gaps that README.md or NOTES.md names. Each of these was tried.

- With an older manifest restored, `verify` passes, and the next `append` cuts off the newer rows
  with no warning. Putting the newer manifest back then gives a damaged table.
- A table from the first release answers with another table's rows, and passes `verify`, if that
  table's file has blocks of the same sizes.
- If a file is replaced by one of the same size while `append` waits for its input, `append` says
  that it succeeded. The table is then damaged, even once the right file is put back.
- `append` succeeds on a file with damage inside a block, whose rows no query can then read.
- A column that's all blank at `load`, such as one for later notes, holds numbers for good, so
  `update` can never give it text. Only `--text` at `load` avoids that.
- Removing `lock`, as if it were stale, while one `append` waited for input let a second one in.
  Both succeeded, the second's 1,000 rows were lost, and `verify` passed.
- A column whose numbers are all written as `9.0D-03` or `"12,000"` loads as text with no warning.
  Between two such columns, `flux > noise` then matches `9.0D-03` against `1.0D-02`.

### Tried, with no bug found

- 120 random runs of 50 steps against a separate Python model: appends, deletes, updates, plans with
  up to three `--first` cuts, partial rewrites, kills and hard-linked copies. Rows, counts and
  refusals agreed, and predicted savings were the actual ones when the sample was the whole table.
- Updates, appends, deletes, plans, rewrites, queries and `verify` all at once, for 25 s.
- About 30 odd CSVs (byte-order marks, CRs, stray quotes, one column, Unicode spaces), a cell of
  200 MB, 20,000 columns, an empty table, 400 first cuts, and cuts nested 98 to 100 deep.
- Piping a query into `append`, and a table reached through a symbolic link. Links from inside a
  table to another's files are refused, and harm nothing.
- Power cuts and a second user weren't tried.

## 2027-01-09, a second review, at 475073f

Five more bugs, all seen in the built program. None loses a row or gives a wrong answer. The code
hasn't changed since the review above, so its four stand too, and the first two of those are worse
than any here. The small table is from `demo/survey.py 100000 200`. Times are on four cores, one of
which was busy with another test.

### 5. Once a long list is a cut, a query with a long list takes minutes

On the small table, newly loaded as `t`:

    ids() { echo "id IN ($(seq -s, $1 6 99999))"; }    # 16,667 ids
    main query t "NOT $(ids 1)" --count                # under 0.1 s
    ids 0 > log
    first=(); for n in $(seq 9); do first+=(--first "id < ${n}0000"); done
    main plan t log "${first[@]}"; main rewrite t      # 9 s
    main query t "NOT $(ids 1)" --count                # 121 s

**Right:** under a second. The point of a rewrite is to make queries cheaper, and this one reads
the whole table in under 0.1 s without it.

**Seen:** 121 s, with the right count. It needs no options: with one line of 15,000 random ids added
to queries.log, a default `plan` made that very query take 11 s in place of under 0.1 s, and its
`NOT IN` took 35 s. Unlike bugs 3 and 4, this is paid at every query, and `explain` is slow too.

### 6. `report` takes minutes for a log that repeats its queries

On the large table, planned and rewritten, `report` a log that's queries.log 50 times over. That's
10,000 lines, but only 90 different queries, as when a script or a dashboard asks them.

**Right:** seconds, since the same query gives the same line each time. queries.log itself has all
90, and takes 15 s. `plan` takes 0.4 s for the long log.

**Seen:** 698 s, with nothing printed until the end.

### 7. A query that's piped into updates or deletes costs 10 s for each

On the large table, planned and rewritten:

    main query obs "flag = 'cal'" | tail -n +2 | cut -d, -f1 | while read id; do
      main update obs "flag = 'cal' AND id = $id" --set "tsys = 1"
    done

**Right:** about 0.2 s for each update, as with no query open. NOTES.md allows a wait of 10 s "in
all", but each command waits again for a reader that the one before has already given up on.

**Seen:** 10.1 s for each of the six that I let run, so a hundred would take 17 minutes. Each also
left another old copy of a file, until the query ended. If the owner means 10 s for every command,
this is no bug, but README.md should warn of it.

### 8. A table and its hard-linked copy can wait for each other for ever

    (echo id; seq 3000) | main load t -
    cp -al t u
    (main query t 'id < 3'; main delete t 'id < 3' >&2) | main append u -

**Right:** two rows move from `t` to `u`, as they do after `cp -a`. README.md says that such a copy
"is a table of its own".

**Seen:** it prints "waiting for the lock on t/lock", and was still waiting when I ended it after
60 s. Both tables were unchanged.

### 9. With a folder written as `t/.`, `plan` fails after it has replaced the plan

    (echo id; seq 3000) | main load t -
    echo 'id <= 500' > one; echo 'id <= 900' > two
    main plan t one; main rewrite t --steps 1 --step-rows 1    # copied 1,000 rows
    main plan t/. two --discard

**Right:** it works, as `t/./` and `.` do for `show`. Or else it's refused, and then NOTES.md says
that it "leaves the earlier one and its progress, even with `--discard`".

**Seen:** exit 1 with "an invalid path", but the progress is gone and the new plan is saved.
`rewrite t/.` finishes, leaves the old layouts and exits with 1. `load` and `delete` take that name,
but `show` and `verify` refuse it.

### For the owner to decide

The first four are gaps that NOTES.md names, and that the review above didn't list. Each was tried.

- A whole table that was loaded into `t/layout-2026`, or into `t/layout-0/sub`, is removed without a
  word by `plan t` and `rewrite t`. Rule 8 forbids that, though a later note allows it.
- If a table is copied into a folder where a `load` was refused, and its manifest is then moved
  away, `load` writes over its rows. Putting the manifest back gives a damaged table.
- With an empty table's manifest put in by mistake, `verify` passes with 0 rows, and the next
  `append` destroys the rows in the file that it adds to.
- After a large `append` has been refused for a bad row, `update` exits with 1 if a file that it
  doesn't need is missing. The ticket says that it goes ahead, and the note only excepts a kill.
- A condition that isn't UTF-8 is accepted, though `--set` refuses such text. From a Latin-1 script,
  `delete t "name != 'café'"` deletes the `café` rows too. `query` would have shown that.
- `NOT IN` is never a cut as a whole. A log of `source NOT IN (450 of the 500)` plans one file and
  saves nothing, where `source IN (the other 50)` is predicted to save 89.7%.
- `plan` took 2.4 GB for 12,000 rows of 4,096 columns, with a log that asks about one column.
  `load` and `rewrite` took 130 MB.
- If the disk fails the very last sync, `append` exits with 1 although its rows are in, so repeating
  it doubles them. README.md only warns of that for exits of 101 and 141.

### Tried, with no bug found

- Five earlier releases, built from the history. 200 random runs of 45 steps each began with one of
  them and moved on to later ones at random points, mid-rewrite too. Every answer matched SQLite's,
  and `verify` passed after every step.
- In those runs, `strace` gave this release real I/O errors, full disks and kills at random system
  calls. 733 commands failed, and each change was whole or absent.
- In traces of `load`, `rewrite` and `update`, each file and folder is synced before the manifest
  names it. A real power cut and a second user still weren't tried.
- Without `--first`, 25 plans were the same as those of the release before it.
- Closed and full outputs, limits on file size and open files, a tree of 2,922 leaves, a quote left
  open in two million rows, the options' largest numbers, odd folder names, a log with a byte-order
  mark, and a manifest or a layout's folder that's a symbolic link.
