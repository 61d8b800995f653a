#!/usr/bin/env python3
"""Kills real rewrites and updates of many blocks, and tries loads and appends of several batches."""
import random
import subprocess
import time
from pathlib import Path

from helpers import PROGRAM, leafcut, run

rng = random.Random(3)


def write_csv(name, header, lines):
    Path(name).write_text("\n".join([header, *lines, ""]))


def rows_of(table):
    return sorted(leafcut("query", table, "id >= 0").splitlines()[1:])


lines = [f"{at},{rng.choice(['', *range(9)])}" for at in range(60_000)]
write_csv("in.csv", "id,band", lines)
leafcut("load", "t", "in.csv")

# Each run gets through one step, and is killed at some point in the next few.
for log in ["band < 3\nband = 7\n", "id < 20000\nband IS BLANK\n"]:
    Path("log").write_text(log)
    leafcut("plan", "t", "log")
    progress = ""
    while progress != "no rewrite is planned\n":
        command = [PROGRAM, "rewrite", "t", "--step-rows", "1"]
        with subprocess.Popen(command, stdout=subprocess.PIPE, text=True) as process:
            progress = process.stdout.readline()
            time.sleep(rng.uniform(0, 0.02))
            process.kill()
        assert progress, "the rewrite failed"
        assert rows_of("t") == sorted(lines), progress
    assert leafcut("verify", "t") == "verified 60,000 rows\n"

# An update is killed at some point in the time that the first one took.
leafcut("plan", "t", "log")
leafcut("rewrite", "t", "--steps", "1", "--step-rows", "30000")
seconds = None
for band in range(10):
    updated = [f"{at},{band}" if at % 30_000 < 25_000 else line for at, line in enumerate(lines)]
    condition = "id < 25000 OR id BETWEEN 30000 AND 54999"
    command = [PROGRAM, "update", "t", condition, "--set", f"band = {band}"]
    start = time.monotonic()
    with subprocess.Popen(command, stdout=subprocess.DEVNULL) as process:
        if seconds is not None:
            time.sleep(rng.uniform(0, seconds))
            process.kill()
    seconds = seconds or time.monotonic() - start
    found = rows_of("t")
    if found == sorted(updated):
        lines = updated
    else:
        assert process.returncode == -9 and found == sorted(lines), band
leafcut("rewrite", "t")
assert rows_of("t") == sorted(lines)
assert leafcut("verify", "t") == "verified 60,000 rows\n"

# A batch has a million cells, so the last of these rows comes after some have been written.
header = ",".join(["id", *(f"c{at}" for at in range(999))])
lines = [f"{at}{',1' * 999}" for at in range(1_100)]
late_text = f"1100{',x' * 999}"
write_csv("numbers.csv", header, lines)
write_csv("mixed.csv", header, [*lines, late_text])
write_csv("late_number.csv", header, [*[late_text] * 1_100, lines[0]])

for name, line in [("mixed.csv", 1102), ("late_number.csv", 2)]:
    refusal = run("load", "mixed", name)
    assert refusal.returncode == 1 and f"line {line} of the CSV: c0 " in refusal.stderr, refusal

leafcut("load", "mixed", "mixed.csv", *(f"--text=c{at}" for at in range(999)))
assert leafcut("query", "mixed", "c0 > '1'").splitlines()[1:] == [late_text]

leafcut("load", "wide", "numbers.csv")
refusal = run("append", "wide", "mixed.csv")
assert refusal.returncode == 1 and "line 1102 of the CSV" in refusal.stderr, refusal
assert rows_of("wide") == sorted(lines)
leafcut("append", "wide", "numbers.csv")
assert rows_of("wide") == sorted(lines * 2)
assert leafcut("verify", "wide") == "verified 2,200 rows\n"

# A file of these is sifted in several batches, and a rewrite has stopped inside it.
Path("log").write_text("id < 500\n")
leafcut("plan", "wide", "log")
leafcut("rewrite", "wide", "--steps", "1", "--step-rows", "1100")
assert leafcut("delete", "wide", "id < 10") == "deleted 20 rows\n"
assert "with 1,090 rows copied so far" in leafcut("show", "wide")
leafcut("rewrite", "wide")
assert rows_of("wide") == sorted(lines[10:] * 2)
