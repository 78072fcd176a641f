#!/usr/bin/env python3
"""Follows the printed cuts of weeks that have a rack, with the checks of follow_cuts.py."""
import random
import sys
import time
from pathlib import Path

sys.dont_write_bytecode = True
from follow_cuts import USUAL, check, old_strips, random_rack, random_week, run

rng = random.Random(1)

# Racks that give none of a week's plates, some of them or all, and then one far beyond a school's.
for rows in [0, 5, 20, 200]:
    check(random_week(rng, 8, 60), USUAL, 1250, 40, random_rack(rng, rows, 2), (200, 100))
check(random_week(rng, 300, 100), USUAL, 1250, 40, random_rack(rng, 3000, 2), (50, 50))
check(random_week(rng, 10, 2**31 - 1), USUAL, 1250, 40, random_rack(rng, 10, 2**31 - 1),
      (1, 1))

# Each week is cut from the rack that the last one left. Writing it changes no cut or figure.
rack = None
for _ in range(4):
    week = random_week(rng, 5, 30)
    printed = check(week, USUAL, 1250, 40, rack, (100, 200))
    unmarked = run(week, USUAL, 1250, 40, rack).stdout
    assert printed.replace("to rack", "leftover").split() == unmarked.split()
    rows = [line.split(",") for line in Path("next.csv").read_text().splitlines()[1:]]
    rack = [(*map(int, row[:3]), row[3]) for row in rows]

# A school's week with 200 different offcuts takes under ten seconds.
week, rack = random_week(rng, 20, 100), [(1, *row[1:]) for row in random_rack(rng, 200, 1)]
started = time.monotonic()
assert run(week, USUAL, 1250, 40, rack, (200, 200)).returncode == 0
assert time.monotonic() - started < 10

# Tiny sheets and offcuts, some of which are larger than the sheet.
for _ in range(100):
    sheet, blade, hold = (rng.randint(12, 24), 12), rng.randint(12, 20), rng.randint(1, 4)
    week = [
        (f"Joint {n % 3}", rng.randint(1, 9), rng.randint(4, 12), rng.randint(1, 8),
         rng.choice("36"))
        for n in range(rng.randint(1, 5))
    ]
    rack = [
        (rng.randint(1, 3), rng.randint(1, 26), rng.randint(1, 14), rng.choice("36"))
        for _ in range(rng.randint(1, 6))
    ]
    if cuttable := [row for row in week if old_strips(row, sheet, blade, hold)]:
        check(cuttable, {None: sheet}, blade, hold, rack, (rng.randint(1, 6), rng.randint(1, 6)))
