#!/usr/bin/env python3
"""A list of 10,000 ids, as from a cross-match, costs about as much for each row as a short one."""
import os
import resource
import subprocess
from pathlib import Path

PROGRAM = os.environ["PROGRAM"]
ROWS = 200_000


def leafcut(*arguments):
    """Returns what it printed, and its seconds of CPU, which a busy machine hardly changes."""
    before = resource.getrusage(resource.RUSAGE_CHILDREN).ru_utime
    ended = subprocess.run([PROGRAM, *arguments], capture_output=True, text=True, check=True)
    return ended.stdout, resource.getrusage(resource.RUSAGE_CHILDREN).ru_utime - before


Path("in.csv").write_text("id\n" + "".join(f"{at}\n" for at in range(ROWS)))
_, load_seconds = leafcut("load", "t", "in.csv")
limit = 2 + 30 * load_seconds  # Trying each id on each row takes many times this.
ids = ",".join(map(str, range(0, ROWS, 20)))

for operator, expected in [("IN", "10000\n"), ("NOT IN", "190000\n")]:
    count, seconds = leafcut("query", "t", f"id {operator} ({ids})", "--count")
    assert count == expected and seconds < limit, (operator, count, seconds)

Path("log").write_text(f"id IN ({ids})\n")
leafcut("plan", "t", "log", "--sample", "500", "--min-size", "5")
progress, seconds = leafcut("rewrite", "t")
assert progress.endswith("finished: 200,000 rows in 2 files\n") and seconds < limit, seconds
