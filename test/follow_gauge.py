#!/usr/bin/env python3
"""Reorders the usual list by hand, and compares that with what --by-gauge prints."""
import random
import re
import sys
from collections import defaultdict
from pathlib import Path

sys.dont_write_bytecode = True
from follow_cuts import USUAL, follow, random_rack, random_week, read_piece, run


def cells(line):
    return re.split(r"  +", line.strip())


def by_gauge(rows):
    """Returns the rows of one sheet's usual list in order of their gauge, with new numbers."""
    row_of = {row[1].split()[0]: at for at, row in enumerate(rows)}
    possible, gauge = defaultdict(set), None
    possible[int(rows[0][2])].add(0)
    names, ordered = {"sheet": "sheet", "offcut": "offcut"}, []

    def renamed(piece):
        name, rest = piece.split(" ", 1)
        return f"{names[name]} {rest}"

    for number in range(1, len(rows) + 1):
        if not possible[gauge]:
            gauge = max(setting for setting, cuts in possible.items() if cuts)
        at = min(possible[gauge])
        possible[gauge].remove(at)

        was, piece, setting, across, drops, held = rows[at]
        for letter in "ab":
            names[was + letter] = f"{number}{letter}"
            if (later := row_of.get(was + letter)) is not None:
                possible[int(rows[later][2])].add(later)
        ordered.append([str(number), renamed(piece), setting, across, *map(renamed, [drops, held])])
    return ordered


def outcome(*arguments, **options):
    """Returns the exit code, the message, the next rack and the table, and then each list."""
    next_rack = Path("next.csv")
    next_rack.write_text("")
    result = run(*arguments, **options)
    *lists, table = result.stdout.split("\n\n")
    return (result.returncode, result.stderr, next_rack.read_text(), table), lists


def compare(week, stock, blade, hold, rack=None, keep=None):
    """Returns the exit code, which has to be the same with and without the option."""
    usual_rest, usual_lists = outcome(week, stock, blade, hold, rack, keep)
    rest, lists = outcome(week, stock, blade, hold, rack, keep, by_gauge=True)
    assert rest == usual_rest, rest

    for usual, grouped in zip(usual_lists, lists, strict=True):
        if "\nNo cuts: " in usual:
            assert grouped == usual, grouped
            continue

        (heading, *usual_lines), (new_heading, *lines) = usual.splitlines(), grouped.splitlines()
        assert new_heading == heading, new_heading
        columns, *rows = map(cells, usual_lines)
        assert list(map(cells, lines)) == [columns, *by_gauge(rows)], heading

        # Whatever the order, an operator can follow it, and ends with the same pieces.
        source, steel, _ = read_piece(rows[0][1])
        finished = follow(lines, source, steel, blade, hold)
        assert sorted(finished) == sorted(follow(usual_lines, source, steel, blade, hold)), heading
    return rest[0]


rng = random.Random(1)

for rows in [0, 20]:
    week, rack = random_week(rng, 8, 60), random_rack(rng, rows, 2)
    assert compare(week, USUAL, 1250, 40, rack, (200, 100)) == 0

# These are far beyond a school's week: many exercises, many plates, and many cuts in one sheet.
assert compare(random_week(rng, 200, 5), USUAL, 1250, 40) == 0
assert compare(random_week(rng, 10, 2**31 - 1), USUAL, 1250, 40) == 0
assert compare([("Tile", 40_000, 4, 5, "1")], USUAL, 1250, 4) == 0

# Tiny sheets and offcuts, where settings repeat, slivers drop and some weeks are refused.
codes = set()
for _ in range(20):
    sheet, blade, hold = (rng.randint(12, 30), 12), rng.randint(12, 30), rng.randint(1, 3)
    week = [
        (f"Joint {n % 3}", rng.randint(1, 20), rng.randint(2, 9), rng.randint(1, 6),
         rng.choice("36"))
        for n in range(rng.randint(1, 6))
    ]
    rack = [
        (rng.randint(1, 3), rng.randint(1, 26), rng.randint(1, 14), rng.choice("36"))
        for _ in range(rng.randint(0, 4))
    ]
    codes.add(compare(week, {None: sheet}, blade, hold, rack, (3, 2)))
assert codes == {0, 1}, codes
