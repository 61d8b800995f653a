#!/usr/bin/env python3
"""Takes a large catalog through its whole life, and compares each answer with SQLite's."""
import csv
import os
import random
import sqlite3
from pathlib import Path

from helpers import leafcut, write_survey

ROWS = 300_000  # A load or a rewrite of these takes three batches.
NUMBERS = ["freq", "elevation", "horizon", "tsys", "flux", "noise"]
rng = random.Random(7)


def random_query(depth):
    if depth > 0:
        parts = [random_query(rng.randrange(depth)) for _ in range(rng.randint(2, 3))]
        return rng.choice(["", "", "NOT "]) + f"({rng.choice([' AND ', ' OR ']).join(parts)})"

    peers = rng.choice([NUMBERS, NUMBERS, ["source", "flag"]])
    column = rng.choice(peers)
    cells = (row[header.index(column)] or "0" for row in rng.sample(rows, 2))
    one, other = (cell if peers is NUMBERS else f"'{cell}'" for cell in cells)
    operator, negation = rng.choice(["<", "<=", "=", "!=", ">=", ">"]), rng.choice(["", "NOT "])
    return rng.choice([
        f"{column} {operator} {one}",
        f"{one} {operator} {column}",
        f"{column} {operator} {rng.choice(peers)}",
        f"{column} {negation}BETWEEN {one} AND {other}",
        f"{column} {negation}IN ({one}, {other})",
        f"{column} IS {negation}NULL",
    ])


def compare(queries):
    for query in queries:
        expected = [lines[id] for id, in database.execute(f"SELECT id FROM t WHERE {query}")]
        assert sorted(leafcut("query", "t", query).splitlines()[1:]) == sorted(expected), query


write_survey(ROWS, 1000)
log = Path("queries.log").read_text().splitlines()
first_line, *lines = Path("catalog.csv").read_text().splitlines()
header, *rows = csv.reader([first_line, *lines])
database = sqlite3.connect(":memory:")
columns = (f"{name} {'TEXT' if name in ('source', 'flag') else 'NUMERIC'}" for name in header)
database.execute(f"CREATE TABLE t ({', '.join(columns)})")
database.executemany(
    f"INSERT INTO t VALUES ({', '.join('?' * len(header))})",
    ([cell or None for cell in row] for row in rows),
)

leafcut("load", "t", "catalog.csv")
leafcut("plan", "t", "queries.log")
assert leafcut("rewrite", "t", "--steps", "1", "--step-rows", "50000") == (
    "copied 50,000 of 300,000 rows\n"
)
compare(["id >= 0", *log[:3]])
leafcut("rewrite", "t")
compare(["id >= 0", *log[:15]])

# The layout pays, and by about as much as was predicted.
Path("some.log").write_text("\n".join(log[:50]))
total = leafcut("report", "t", "some.log").splitlines()[-1]
predicted, actual = (float(word.rstrip("%")) for word in total.split()[2:4])
assert actual > 70 and abs(predicted - actual) < 2, total

# A second layout, for queries of every shape, is rewritten from the first one's many files.
tangled = [random_query(rng.randrange(4)) for _ in range(40)]
Path("tangled.log").write_text("\n".join(tangled[:30]))
leafcut("plan", "t", "tangled.log", "--min-size", "30")
leafcut("rewrite", "t")
compare(["id >= 0", *tangled])
assert leafcut("verify", "t") == "verified 300,000 rows\n"
assert sorted(os.listdir("t")) == ["layout-2", "lock", "manifest"]


def delete(query):
    count = database.execute(f"DELETE FROM t WHERE {query}").rowcount
    assert leafcut("delete", "t", query) == f"deleted {count:,} rows\n", query


def update(query, **values):
    new = {header.index(name): text.replace("NULL", "").strip("'") for name, text in values.items()}
    for id, in database.execute(f"SELECT id FROM t WHERE {query}"):
        cells = lines[id].split(",")
        for at, cell in new.items():
            cells[at] = cell
        lines[id] = ",".join(cells)
    assignments = [f"{name} = {value}" for name, value in values.items()]
    count = database.execute(f"UPDATE t SET {', '.join(assignments)} WHERE {query}").rowcount
    printed = leafcut("update", "t", query, *(f"--set={text}" for text in assignments))
    assert printed == f"updated {count:,} rows\n", query


# Rows change while a third layout is partly copied. The last update takes several batches.
leafcut("plan", "t", "queries.log")
leafcut("rewrite", "t", "--steps", "1", "--step-rows", "120000")
update("freq BETWEEN 1610 AND 1614 AND flag = 'ok'", flag="'rfi'", tsys="NULL")
delete("flag = 'cal' OR elevation < horizon")
update("NOT tsys < 25", freq="1420.40")
compare(["id >= 0"])
leafcut("rewrite", "t")
compare(["id >= 0", *log[:5]])
leafcut("verify", "t")
assert sorted(os.listdir("t")) == ["layout-3", "lock", "manifest"]

# A fourth layout begins with cuts that the log doesn't have. The newest rows get files of their own.
first = ["id >= 270000", "tsys BETWEEN 28 AND 31 AND source < 'J0250'"]
leafcut("plan", "t", "queries.log", *(f"--first={query}" for query in first))
leafcut("rewrite", "t")
compare(["id >= 0", *first, f"NOT ({first[1]})", *log[:5], *tangled[:10]])
Path("new.log").write_text(first[0])
actual, ideal = leafcut("report", "t", "new.log").splitlines()[-1].split()[3:5]
assert actual == ideal, (actual, ideal)
update(first[0], flag="'ok'")
compare(["id >= 0"])
leafcut("verify", "t")
