# Reviews

## 2027-01-09, at 7dba94b

Four bugs, all seen in the built program. `main` is tmp/main, and the large table is from
`demo/survey.py 2000000 200`. Times are on four cores.

### 1. A writer destroys a table that's put in its folder's place while it runs

    printf 'id\n1\n2\n' | main load t -
    cp -a t u; printf 'id\n3\n' | main append u -
    (sleep 2; echo 'id < 2') | main plan t /dev/stdin &    # stands for any slow plan
    sleep 1; mv t t.old; mv u t
    main verify t    # verified 3 rows
    wait             # the plan exits with 0
    main verify t    # verified 2 rows

**Right:** the table that's now at `t` keeps its three rows, and the plan fails or goes to `t.old`.
Rule 8 says that no command destroys rows that were committed to another table, and README.md tells
users to restore a whole folder and to load a table again.

**Seen:** row 3 is gone, with no warning, and `verify` passes. Also seen:

- With no pipe, on the large table, swapping in a copy 3 s into `plan --sample 1000000`. Its
  2,001,000 rows became 2,000,000, and the next `rewrite` removed the file that still had the rest.
- With `rm -rf t; main load t other.csv` during that plan. The plan exits with 0, and the new table
  then shows the old one's 2,000,000 rows, fails its queries as damaged, and has to be loaded again.
- With an `append` that's waiting on a pipe, in a table of two leaves. It exits with 0, the rows
  that the swapped-in copy had gained in the other leaf are gone, and `verify` passes.

### 2. A file that's cut short in its last block goes unnoticed, and the sound copy is removed

    (echo id; seq 1000) | main load t -
    echo 'id <= 500' > log; main plan t log
    flock -s t sleep 12 &                # stands for a query behind a pager
    sleep 1; main rewrite t; wait        # layout-0 is left for later
    truncate -s 100 t/layout-1/leaf-0    # it had 2,519 bytes
    main rewrite t

**Right:** exit 1, naming the file, with `layout-0` kept, as happens with `truncate -s 5`. NOTES.md
says that if a file is "missing, cut short or the wrong one, `append` is refused and no old file is
removed".

**Seen:** it exits with 0 and removes `layout-0`, the only sound copy of those 500 rows. With the
same damage, appending the id 0 succeeds, and `delete t id=1` removes its old file with no warning.
`verify` does report the damage.

### 3. A list of ids in `--first` takes minutes with a large sample

On the large table, with 10,000 random ids, `plan obs queries.log --first "id IN (…)"` is refused,
since only 58 sampled rows match. README.md says to raise `--sample`.

**Right:** seconds. `query` finds those ids among all two million rows in 0.7 s.

**Seen:** `--sample 1000000` took 251 s, against 8 s without `--first`. `--sample 100000` took 23 s,
against 1 s. Other writers have to wait meanwhile.

### 4. One long list of ids in the log takes minutes

On the large table, add one line `id IN (…)` with 50,000 random ids to queries.log, and run `plan`
with no options.

**Right:** seconds. With 10,000 ids it took 2.3 s, and README.md has planning grow with the
conditions times the queries, which would make about 12 s.

**Seen:** 108 s, and the list didn't become a cut. Five times the ids took 47 times as long.

### For the owner to decide

The first five are gaps that README.md or NOTES.md names. Each of these was tried.

- With an older manifest restored, `verify` passes, and the next `append` cuts off the newer rows
  with no warning. Putting the newer manifest back then gives a damaged table.
- A table from the first release answers with another table's rows, and passes `verify`, if that
  table's file has blocks of the same sizes.
- If a file is replaced by one of the same size while `append` waits for its input, `append` says
  that it succeeded. The table is then damaged, even once the right file is put back.
- `append` succeeds on a file with damage inside a block, whose rows no query can then read.
- A column that's all blank at `load`, such as one for later notes, holds numbers for good, so
  `update` can never give it text. Only `--text` at `load` avoids that.
- Removing `lock`, as if it were stale, while one `append` waited for input let a second one in.
  Both succeeded, the second's 1,000 rows were lost, and `verify` passed.
- A column whose numbers are all written as `9.0D-03` or `"12,000"` loads as text with no warning.
  Between two such columns, `flux > noise` then matches `9.0D-03` against `1.0D-02`.

### Tried, with no bug found

- 120 random runs of 50 steps against a separate Python model: appends, deletes, updates, plans with
  up to three `--first` cuts, partial rewrites, kills and hard-linked copies. Rows, counts and
  refusals agreed, and predicted savings were the actual ones when the sample was the whole table.
- Updates, appends, deletes, plans, rewrites, queries and `verify` all at once, for 25 s.
- About 30 odd CSVs (byte-order marks, CRs, stray quotes, one column, Unicode spaces), a cell of
  200 MB, 20,000 columns, an empty table, 400 first cuts, and cuts nested 98 to 100 deep.
- Piping a query into `append`, and a table reached through a symbolic link. Links from inside a
  table to another's files are refused, and harm nothing.
- Power cuts and a second user weren't tried.
