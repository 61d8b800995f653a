#!/bin/sh
# Changes a table's folder under a real writer, which is waiting for a named pipe.
set -eu

expect_rows() {
  verified=$("$PROGRAM" verify "$1")
  [ "$verified" = "verified $2 rows" ] || { echo "$1: expected $2 rows, but $verified"; exit 1; }
}

# Returns once the command has opened the pipe, whose other end is then descriptor 3.
begin() {
  rm -rf t t.old u pipe
  printf 'id\n1\n2\n' | "$PROGRAM" load t -
  cp -a t u
  printf 'id\n3\n' | "$PROGRAM" append u -
  mkfifo pipe
  "$PROGRAM" "$1" t pipe 2> err &
  writer=$!
  exec 3> pipe
}

# Gives the command the rest of its input, and checks its exit code.
finish() {
  printf "$2" >&3
  exec 3>&-
  code=0
  wait "$writer" || code=$?
  [ "$code" = "$1" ] || { echo "expected exit code $1, but got $code: $(cat err)"; exit 1; }
}

# A writer finishes on the table that it began with, if that was moved away.
begin plan
mv t t.old
mv u t
finish 0 'id < 2\n'
expect_rows t 3
"$PROGRAM" show t.old | grep -q planned

# It says why it can't, if that table is gone.
begin plan
rm -r t
printf 'id\n7\n8\n9\n' | "$PROGRAM" load t -
finish 1 'id < 2\n'
grep -q 'replaced or removed' err
expect_rows t 3

# Writers take turns even if `lock` is removed. The first holds it while it waits for its rows.
begin append
printf 'id\n' >&3
sleep 1
rm t/lock
{ echo id; seq 100 1099; } > more.csv
"$PROGRAM" append t more.csv 3>&- &
second=$!
sleep 1
finish 0 '3\n'
wait "$second"
expect_rows t 1,003
