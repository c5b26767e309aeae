#!/usr/bin/env python3
"""Feeds the built program years of made-up nightly profiles, compacting as a nightly job would.

usage: years.py [NIGHTS [STACKS_PER_NIGHT]]
"""
import collections
import datetime
import itertools
import os
import random
import subprocess
import sys
import time

NIGHTS = int(sys.argv[1]) if len(sys.argv) > 1 else 800
STACKS = int(sys.argv[2]) if len(sys.argv) > 2 else 1000
FIRST_NIGHT = datetime.date(2020, 1, 1)
REGRESSION = "main;typeck;solve_traits"
slowest = collections.defaultdict(float)


def run(command, *arguments, text=""):
    start = time.monotonic()
    done = subprocess.run(
        [os.environ["PROGRAM"], "db", command, *arguments],
        input=text, stdout=subprocess.PIPE, text=True, check=True,
    )
    slowest[command] = max(slowest[command], time.monotonic() - start)
    return done.stdout


def make_call_tree(rng):
    stacks = ["main;" + phase for phase in ("parse", "resolve", "typeck", "optimize", "emit")]
    while len(stacks) < STACKS * 5:
        parent = stacks[int(len(stacks) * rng.random() ** 0.3)]
        stacks.append(f"{parent};compiler::pass_{rng.randrange(STACKS)}")
    return stacks


def total_of(profile):
    return sum(int(line.rsplit(" ", 1)[1]) for line in profile.splitlines())


def number(text):
    return float(text.replace(",", ""))


rng = random.Random(1)
stacks = make_call_tree(rng)
weights = list(itertools.accumulate((rank + 1) ** -0.7 for rank in range(len(stacks))))
totals, input_bytes = {}, 0
run("init")
for night in range(NIGHTS):
    date = FIRST_NIGHT + datetime.timedelta(night)
    ranks = rng.choices(range(len(stacks)), cum_weights=weights, k=STACKS)
    profile = "".join(f"{stacks[rank]} {1 + STACKS // (rank + 10)}\n" for rank in ranks)
    profile += f"{REGRESSION} {STACKS * (2 if date.year == 2020 else 12)}\n"
    unify = "unify" if str(date) < "2020-07" else "unify_types"
    profile += f"main;typeck;{unify} {STACKS * (3 if str(date) < '2020-10' else 4)}\n"
    totals[str(date)] = total_of(profile)
    input_bytes += len(profile)
    run("add", str(date), text=profile)
    if date.day == 1:
        run("compact")

listed = [row.split() for row in run("builds").splitlines()[1:]]
assert {row[0]: number(row[1]) for row in listed} == totals
assert listed[0][3] == "0.1%" and number(listed[0][2]) > 0 and listed[-1][2] == "0"
for date in list(totals)[::50]:
    assert total_of(run("show", date)) == totals[date], date

# The regression is found, exactly, though the year before it has been folded.
top = run("compare", "2020", "2021..", "--by", "stack").splitlines()[6].split()
assert top[5:] == ["yes", REGRESSION], top
assert [number(cell) for cell in top[:4]] == [STACKS * 2, 0, STACKS * 12, 0], top
assert "solve_traits" in run("compare", "2020", "2021..")
assert run("callers", "solve_traits").splitlines()[2].endswith("100.0%  typeck")

# Its night is found too, and every year's figures are exact.
*rows, step = run("history", "solve_traits", "--by", "year").splitlines()[1:]
for year, _, samples, hidden, _ in map(str.split, rows):
    assert (number(samples), number(hidden)) == (STACKS * (2 if year == "2020" else 12), 0), rows
assert step.endswith(" samples per build, between 2020-12-31 and 2021-01-01"), step
assert len(run("history", "main").splitlines()) == NIGHTS + 2

# A rename hides a slowdown from either name, but not from both together.
assert "2020-06-30 and 2020-07-01" in run("history", "unify_types")
step = run("history", "unify", "--also", "unify_types", "--also", "infer::unify").splitlines()[-1]
assert step == (
    f"largest step: {STACKS * 3:,}.0 to {STACKS * 4:,}.0 samples per build, "
    "between 2020-09-30 and 2020-10-01"
), step
assert run("verify").startswith(f"no damage: {NIGHTS:,} builds")

stored_bytes = sum(entry.stat().st_size for entry in os.scandir("db"))
assert stored_bytes * 10 < input_bytes
print(f"{input_bytes:,} bytes of profiles are stored in {stored_bytes:,}")
print("slowest:", ", ".join(f"{command} {seconds:.2f} s" for command, seconds in slowest.items()))
