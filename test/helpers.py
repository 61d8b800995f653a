"""What the Python scripts in this folder share. With no #! line, it isn't run as one of them."""
import os
import resource
import subprocess
import sys
from pathlib import Path

PROGRAM = os.environ["PROGRAM"]
SURVEY = Path(__file__).resolve().parent.parent / "demo" / "survey.py"


def run(*arguments, seconds=None):
    """Runs the built program. Any limit is on CPU time, which a busy machine hardly changes."""
    def limit():
        if seconds is not None:
            resource.setrlimit(resource.RLIMIT_CPU, (seconds, seconds))

    return subprocess.run([PROGRAM, *arguments], capture_output=True, text=True, preexec_fn=limit)


def leafcut(*arguments, seconds=None):
    """Runs a command that has to succeed, and returns what it printed."""
    ended = run(*arguments, seconds=seconds)
    shown = [argument[:40] for argument in arguments]
    assert ended.returncode >= 0 or seconds is None, f"{shown} took over {seconds} s"
    assert ended.returncode == 0, (shown, ended.returncode, ended.stderr)
    return ended.stdout


def write_survey(rows, queries):
    """Writes the demo's catalog.csv and queries.log."""
    subprocess.run([sys.executable, SURVEY, str(rows), str(queries)], check=True)


def listed(values):
    return "(" + ",".join(map(str, values)) + ")"
