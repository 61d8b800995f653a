#!/usr/bin/env python3
"""A cross-match's list of ids is cheap to plan for, and to ask about once it's a cut."""
from pathlib import Path

from helpers import leafcut, listed, write_survey

write_survey(100_000, 200)
ids = f"id IN {listed(range(0, 90_000, 6))}"
Path("log").write_text(Path("queries.log").read_text() + ids + "\n")
leafcut("load", "obs", "catalog.csv", seconds=5)
plan = leafcut("plan", "obs", "log", seconds=3)
assert plan.count("if id = 0 OR id = 6 OR") == 2 and "to skip 76.6% of the rows" in plan
leafcut("rewrite", "obs", seconds=5)
assert leafcut("query", "obs", ids, "--count", seconds=1) == "15000\n"
assert leafcut("query", "obs", f"NOT {ids}", "--count", seconds=1) == "85000\n"
explained = leafcut("explain", "obs", f"NOT {ids}", seconds=1).splitlines()
assert [line.split()[2] for line in explained if line.startswith("skip")] == ["27", "37"]

# Every form of list, in every place that takes one. Work that pairs each of a list's values with
# each of another's, or with each sampled row, is many times over these limits.
ROWS = 100_000
FORMS = {
    "id IN {ids}": lambda at, has: has,
    "id NOT IN {ids}": lambda at, has: not has,
    "name IN {names}": lambda at, has: has,
    "id IN {ids} AND band < 7": lambda at, has: has and at % 11 < 7,
    "band = 3 OR id IN {ids}": lambda at, has: has or at % 11 == 3,
    "NOT (band = 3 OR id IN {ids})": lambda at, has: not has and at % 11 != 3,
    "id IN {ids_and_band}": lambda at, has: has or at < 11,
}


def written(form, ids):
    names = listed(f"'n{at}'" for at in ids)
    return form.format(ids=listed(ids), names=names, ids_and_band=listed([*ids, "band"]))


rows = "".join(f"{at},n{at},{at % 11}\n" for at in range(ROWS))
Path("in.csv").write_text("id,name,band\n" + rows)
for table, (form, is_match) in enumerate(FORMS.items()):
    table = f"t{table}"
    leafcut("load", table, "in.csv", seconds=5)

    # A log can have a longer list than an argument can.
    Path("log").write_text(written(form, range(0, ROWS, 2)) + "\nband = 1\nband = 2\n")
    first = written(form, range(1, ROWS, 8))
    leafcut("plan", table, "log", "--first", first, "--sample", str(ROWS), seconds=5)
    leafcut("rewrite", table, seconds=5)
    leafcut("report", table, "log", seconds=5)

    asked = written(form, range(0, ROWS, 8))
    count = sum(is_match(at, at % 8 == 0) for at in range(ROWS))
    for condition, expected in [(asked, count), (f"NOT ({asked})", ROWS - count)]:
        assert leafcut("query", table, condition, "--count", seconds=2) == f"{expected}\n", form
        leafcut("explain", table, condition, seconds=2)

    updated = leafcut("update", table, asked, "--set", "name = 'found'", seconds=5)
    assert updated == f"updated {count:,} rows\n", form
    leafcut("delete", table, f"NOT ({asked})", seconds=5)
    leafcut("verify", table, seconds=5)
