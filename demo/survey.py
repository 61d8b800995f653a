"""Writes a made-up observation catalog and query log, as catalog.csv and queries.log.

usage: python3 survey.py ROWS QUERIES
"""
import csv
import random
import sys

COLUMNS = ["id", "source", "freq", "elevation", "horizon", "tsys", "flux", "noise", "flag"]
BANDS = [(300, 900), (1150, 1750), (1150, 1750), (4000, 8000)]  # MHz
LINES = [327.384, 1420.406, 1612.231, 1665.402, 4829.66, 6668.518]  # MHz
FLAGS = ["ok"] * 14 + ["rfi"] * 3 + ["wind", "cal", ""]


def observation(rng, number):
    def or_blank(cell):
        return "" if rng.random() < 0.03 else cell

    return [
        number,
        f"J{rng.randrange(500):04}",
        f"{rng.uniform(*rng.choice(BANDS)):.3f}",
        or_blank(f"{rng.triangular(5, 90, 40):.2f}"),
        rng.choice([10, 15, 25]),
        or_blank(f"{rng.gauss(30, 5):.1f}"),
        f"{rng.lognormvariate(-4, 1.5):.3e}",
        f"{rng.lognormvariate(-2, 0.5):.3e}",
        rng.choice(FLAGS),
    ]


def question(rng):
    line, width = rng.choice(LINES), rng.uniform(2, 30)
    near_line = f"freq BETWEEN {line - width:.1f} AND {line + width:.1f}"
    return rng.choice([
        near_line,
        f"{near_line} AND flag = 'ok'",
        f"elevation > {rng.randrange(60, 85)} AND flag = 'ok'",
        "elevation < horizon",
        f"flux > noise AND elevation >= {rng.randrange(20, 50, 5)}",
        "flag IN ('rfi', 'wind')",
        "tsys IS NULL OR flag IS NULL",
    ])


def main():
    row_count, query_count = map(int, sys.argv[1:])
    rng = random.Random(1)
    with open("queries.log", "w") as log:
        log.writelines(question(rng) + "\n" for _ in range(query_count))
    with open("catalog.csv", "w", newline="") as catalog:
        writer = csv.writer(catalog, lineterminator="\n")
        writer.writerow(COLUMNS)
        writer.writerows(observation(rng, number) for number in range(row_count))


if __name__ == "__main__":
    main()
