#!/bin/sh
# Tests the output and exit codes of the built program, $PROGRAM. It runs in an empty folder.
set -eu

# Runs a command, saves what it prints in the files out and err, and checks its exit code.
expect_exit() {
  expected_code=$1
  shift
  code=0
  "$@" > out 2> err || code=$?
  if [ "$code" != "$expected_code" ]; then
    echo "$*: expected exit code $expected_code, but got $code: $(cat err)"
    exit 1
  fi
}

expect_text() {
  grep -qF -- "$2" "$1" || { echo "expected '$2' in $1, but got: $(cat "$1")"; exit 1; }
}

printf 'id,freq\n1,1420\n2,\n3,1665\n' > in.csv
expect_exit 0 "$PROGRAM" load table in.csv
expect_text out 'loaded 3 rows'

expect_exit 1 "$PROGRAM" load other missing.csv
expect_text err 'no such file or folder'

expect_exit 2 "$PROGRAM" load
expect_exit 0 "$PROGRAM" --help
expect_text out usage

# A new value is refused unless it's UTF-8, and is otherwise stored byte for byte.
printf 'id,note\n1,a\n' | "$PROGRAM" load notes -
expect_exit 1 "$PROGRAM" update notes 'id = 1' --set "note = '$(printf 'caf\351')'"
expect_text err "isn't valid UTF-8"
note=$(printf 'caf\303\251\364\217\273\277')
expect_exit 0 "$PROGRAM" update notes 'id = 1' --set "note = '$note'"
expect_exit 0 "$PROGRAM" query notes 'id = 1'
printf 'id,note\n1,%s\n' "$note" | cmp - out

# So is a condition, which otherwise means just those bytes.
expect_exit 1 "$PROGRAM" delete notes "note != '$(printf 'caf\351')'"
expect_text err "isn't valid UTF-8"
expect_exit 0 "$PROGRAM" query notes "note = '$note'"
printf 'id,note\n1,%s\n' "$note" | cmp - out

# Everyone may write all of a table that's loaded with umask 000.
(umask 000; "$PROGRAM" load shared in.csv)
test -z "$(find shared ! -perm -666)"

# A copy that's made with hard links goes its own way.
cp -al table linked
printf 'id,freq\n4,327\n' | "$PROGRAM" append table -
printf 'id,freq\n5,610\n6,611\n' | "$PROGRAM" append linked -
expect_exit 0 "$PROGRAM" verify table
expect_text out 'verified 4 rows'
expect_exit 0 "$PROGRAM" verify linked
expect_text out 'verified 5 rows'

# A query that's stuck behind a full pipe keeps its files, and doesn't hold up a rewrite.
{ echo id; seq 200000; } > long.csv
echo 'id < 50000' > log
"$PROGRAM" load long long.csv
"$PROGRAM" plan long log
"$PROGRAM" query long 'id > 0' | {
  read -r header
  expect_exit 0 "$PROGRAM" rewrite long < /dev/null
  expect_text out 'finished: 200,000 rows in 2 files'
  expect_text err 'layout-0 is left'
  { echo "$header"; cat; } | cmp - long.csv
}
expect_exit 0 "$PROGRAM" rewrite long
test ! -e long/layout-0

# Nor does it hold up a delete, and it sees none of that change.
"$PROGRAM" query long 'id > 0' > before.csv
"$PROGRAM" query long 'id > 0' | {
  read -r header
  expect_exit 0 "$PROGRAM" delete long 'id > 10' < /dev/null
  expect_text out 'deleted 199,990 rows'
  expect_text err '2 old files are left'
  { echo "$header"; cat; } | cmp - before.csv
}
expect_exit 0 "$PROGRAM" delete long 'id > 10'
expect_text out 'deleted 0 rows'
test "$(ls long/layout-1)" = leaf-1.v1
