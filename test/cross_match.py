#!/usr/bin/env python3
"""A cross-match's list of ids is cheap to plan for, and to ask about once it's a cut."""
import os
import resource
import subprocess
import sys
from pathlib import Path

PROGRAM = os.environ["PROGRAM"]
SURVEY = Path(__file__).resolve().parent.parent / "demo" / "survey.py"


def leafcut(*arguments, seconds):
    """Returns what it printed. The limit is on CPU time, which a busy machine hardly changes."""
    def limit():
        resource.setrlimit(resource.RLIMIT_CPU, (seconds, seconds))

    ended = subprocess.run([PROGRAM, *arguments], capture_output=True, text=True, preexec_fn=limit)
    shown = [argument[:40] for argument in arguments]
    assert ended.returncode >= 0, f"{shown} took over {seconds} s"
    assert ended.returncode == 0, (shown, ended.stderr)
    return ended.stdout


def listed(values):
    return "(" + ",".join(map(str, values)) + ")"


subprocess.run([sys.executable, SURVEY, "100000", "200"], check=True)
ids = f"id IN {listed(range(0, 90_000, 6))}"
Path("log").write_text(Path("queries.log").read_text() + ids + "\n")
leafcut("load", "obs", "catalog.csv", seconds=5)
plan = leafcut("plan", "obs", "log", seconds=3)
assert plan.count("if id = 0 OR id = 6 OR") == 2 and "to skip 76.6% of the rows" in plan
leafcut("rewrite", "obs", seconds=5)
assert leafcut("query", "obs", ids, "--count", seconds=1) == "15000\n"
assert leafcut("query", "obs", f"NOT {ids}", "--count", seconds=1) == "85000\n"
explained = leafcut("explain", "obs", f"NOT {ids}", seconds=1).splitlines()
assert [line.split()[2] for line in explained if line.startswith("skip")] == ["27", "37"]
