#!/usr/bin/env python3
"""A list of 10,000 ids, as from a cross-match, costs about as much for each row as a short one."""
from pathlib import Path

from helpers import leafcut, listed

ROWS = 200_000
SECONDS = 2  # Trying each id on each row takes many times this.

Path("in.csv").write_text("id\n" + "".join(f"{at}\n" for at in range(ROWS)))
leafcut("load", "t", "in.csv")
ids = listed(range(0, ROWS, 20))

for operator, expected in [("IN", "10000\n"), ("NOT IN", "190000\n")]:
    count = leafcut("query", "t", f"id {operator} {ids}", "--count", seconds=SECONDS)
    assert count == expected, (operator, count)

Path("log").write_text(f"id IN {ids}\n")
leafcut("plan", "t", "log", "--sample", "500", "--min-size", "5")
progress = leafcut("rewrite", "t", seconds=SECONDS)
assert progress.endswith("finished: 200,000 rows in 2 files\n"), progress
