#!/usr/bin/env python3
"""Follows the built program's printed cuts as an operator would, and checks every rule.

The claims stop at the plan. This reads only what's printed, and shares no code with the program.
"""
import os
import random
import re
import subprocess
from collections import Counter, namedtuple
from pathlib import Path

HEADING = re.compile(r"(\S+) mm, (sheet|offcut)s? (\d+)(?: to (\d+))? of (\d+)(?:, cut alike)?")
PIECE = re.compile(r"(\S+) (\d+) x (\d+)(?: (leftover|to rack|for .+))?")

# The sheets or offcuts under one heading. `finished` is the size and use of the pieces of each.
Layout = namedtuple("Layout", "thickness source steel copies finished")


def read_piece(text):
    label, length, width, use = PIECE.fullmatch(text).groups()
    return label, (int(length), int(width)), use


def follow(lines, source, sheet, blade, hold):
    """Returns the size and use of each piece that one sheet's or offcut's cuts end with."""
    if lines[0].startswith("No cuts: "):
        label, size, use = read_piece(lines[0].removeprefix("No cuts: "))
        assert (label, size) == (source, sheet)
        return [(size, use)]

    bench, finished = {source: sheet}, []
    for number, line in enumerate(lines[1:], 1):
        cut, piece, gauge, across, *parts = re.split(r"  +", line.strip())
        label, whole, _ = read_piece(piece)
        assert int(cut) == number and bench.pop(label) == whole, line

        parts = [read_piece(part) for part in parts]
        (_, dropped, _), (_, held, _) = parts
        side = 0 if dropped[0] != whole[0] else 1
        assert dropped[side] == int(gauge) > 0 and dropped[side] + held[side] == whole[side], line
        assert dropped[1 - side] == held[1 - side] == whole[1 - side] == int(across) <= blade, line
        assert min(held) >= hold, line
        # Any piece that's cut for no plate ends in a cut with two leftovers.
        assert not all(use in ("leftover", "to rack") for _, _, use in parts), line
        for (label, size, use), letter in zip(parts, "ab"):
            assert label == f"{number}{letter}", line
            if use:
                finished.append((size, use))
            else:
                bench[label] = size

    assert not bench, bench
    return finished


def parts(left, part, edge, blade, hold):
    """Returns how many parts come off what's left, by cuts that are `edge` long."""
    if part == left or not hold <= edge <= blade:
        return int(part == left)
    return max(left if part >= hold else left - hold, 0) // part


def old_strips(row, sheet, blade, hold):
    """Returns the depth and number of a row's uniform strips, or None if no strip can give it."""
    _, count, length, width, _ = row
    ways = []
    for depth, pitch in [(length, width), (width, length)]:
        per_strip = parts(sheet[1], pitch, depth, blade, hold)
        if per_strip and parts(sheet[0], depth, sheet[1], blade, hold):
            ways.append([depth, -(-count // per_strip)])
    return min(ways, key=lambda way: way[0] * way[1], default=None)


def old_sheets(rows, sheet, blade, hold):
    """Counts the sheets of uniform strips in NOTES.md, even in weeks too large to model."""
    strips = [old_strips(row, sheet, blade, hold) for row in rows]
    strips.sort(key=lambda strip: -strip[0])
    sheets = 0
    while strips:
        room, laid = sheet[0], []
        for strip in strips:
            if number := min(strip[1], parts(room, strip[0], sheet[1], blade, hold)):
                room -= number * strip[0]
                laid.append((strip, number))
        copies = min(strip[1] // number for strip, number in laid)
        for strip, number in laid:
            strip[1] -= copies * number
        sheets += copies
        strips = [strip for strip in strips if strip[1]]
    return sheets


def sheet_for(stock, thickness):
    size = stock.get(thickness) or stock[None]
    return max(size), min(size)


def piles(rack):
    """Returns how many offcuts there are of each thickness, longer side and shorter side."""
    counts = Counter()
    for pieces, length, width, thickness in rack or []:
        counts[thickness, max(length, width), min(length, width)] += pieces
    return counts


def gives_in_two_cuts(offcut, plate, blade, hold):
    return any(
        parts(a, depth, b, blade, hold) and parts(b, pitch, depth, blade, hold)
        for a, b in [offcut, offcut[::-1]] for depth, pitch in [plate, plate[::-1]]
    )


def read_table(printed):
    """Returns the cells of each row of the table below its headings, down to the total."""
    return [re.split(r"  +", line) for line in printed.split("\n\n")[-1].splitlines()[2:]]


def csv_text(header, rows):
    return "".join(",".join(map(str, row)) + "\n" for row in [[header], *rows])


def run(week, stock, blade, hold, rack=None, keep=None, by_gauge=False):
    """Runs the program on a week.

    Each row of `week` is a name, plates, length, width and thickness. `stock` has the size of sheet
    for each thickness, and under None the size for all the others. Each row of `rack` is pieces,
    length, width and thickness. With a size to `keep`, the next rack is written to next.csv.
    """
    text = csv_text("exercise,plates,length,width,thickness", week)
    options = ["--blade", str(blade), "--hold", str(hold)]
    for thickness, (length, width) in stock.items():
        options += ["--sheet", f"{length}x{width}" + (f"x{thickness}" if thickness else "")]
    if rack is not None:
        Path("rack.csv").write_text(csv_text("pieces,length,width,thickness", rack))
        options += ["--rack", "rack.csv"]
    if keep:
        # Without a rack, only an empty file may be replaced.
        Path("next.csv").write_text("" if rack is None else "pieces,length,width,thickness\nold\n")
        options += ["--keep", f"{keep[0]}x{keep[1]}", "--next-rack", "next.csv"]
    if by_gauge:
        options += ["--by-gauge"]
    command = [os.environ["PROGRAM"], *options]
    return subprocess.run(command, input=text, text=True, capture_output=True)


def follow_list(printed, stock, blade, hold):
    """Follows the cuts under each heading, checks the headings, and returns their Layouts."""
    layouts, used, announced, listed = [], Counter(), set(), set()
    for text in printed.split("\n\n")[:-1]:
        heading, *lines = text.splitlines()
        thickness, source, first, last, out_of = HEADING.fullmatch(heading).groups()
        announced.add(((thickness, source), int(out_of)))
        assert (thickness, *lines) not in listed, heading
        listed.add((thickness, *lines))
        assert int(first) == used[thickness, source] + 1, heading
        copies = int(last or first) - int(first) + 1
        used[thickness, source] += copies

        steel = sheet_for(stock, thickness)
        if source == "offcut":
            steel = tuple(map(int, re.search(r"offcut (\d+) x (\d+)", text).groups()))
        finished = follow(lines, source, steel, blade, hold)
        assert any(use.startswith("for ") for _, use in finished), heading
        layouts.append(Layout(thickness, source, steel, copies, finished))

    assert announced == set(used.items()), announced
    order = [(float(each.thickness), each.source == "sheet", -each.steel[0], -each.steel[1])
             for each in layouts]
    assert order == sorted(order)
    return layouts


def plates_of(layout):
    """Returns the size and the exercise of each plate."""
    return [(size, use.removeprefix("for ")) for size, use in layout.finished
            if use.startswith("for ")]


def leftovers_of(layout):
    """Returns the size and the mark of each leftover."""
    return [(size, use) for size, use in layout.finished if not use.startswith("for ")]


def check_plates(layouts, week):
    """Checks that each exercise gets exactly its plates."""
    plates, wanted = Counter(), Counter()
    for layout in layouts:
        for size, name in plates_of(layout):
            plates[name, min(size), max(size), layout.thickness] += layout.copies
    for name, count, length, width, thickness in week:
        wanted[name, min(length, width), max(length, width), thickness] += count
    assert plates == wanted


def take_offcuts(layouts, rack):
    """Checks that each offcut that's cut is on the rack, and returns the piles that are left."""
    untouched = piles(rack)
    for thickness, source, steel, copies, _ in layouts:
        if source == "offcut":
            untouched[thickness, *steel] -= copies
            assert untouched[thickness, *steel] >= 0, (thickness, steel)
    return +untouched


def check_rack_comes_first(layouts, untouched, blade, hold):
    from_sheets = {(layout.thickness, size) for layout in layouts if layout.source == "sheet"
                   for size, _ in plates_of(layout)}
    for own, *offcut in untouched:
        for thickness, plate in from_sheets:
            assert own != thickness or not gives_in_two_cuts(offcut, plate, blade, hold), offcut


def check_rack_costs_no_sheet(printed, printed_without_rack):
    for row, without in zip(read_table(printed)[:-1], read_table(printed_without_rack)):
        assert int(row[3].replace(",", "")) <= int(without[3].replace(",", "")), row


def check_table_row(row, numbers, layouts, exercises, sheet, blade, hold, has_rack):
    """Checks one thickness's row against that thickness's layouts and exercises."""
    before, now, saved, in_plates, in_leftovers, in_sheets, *in_offcuts = numbers
    sheets = sum(layout.copies for layout in layouts if layout.source == "sheet")
    plate_area = sum(count * length * width for _, count, length, width, _ in exercises)
    leftover_area = sum(layout.copies * size[0] * size[1]
                        for layout in layouts for size, _ in leftovers_of(layout))
    offcut_area = sum(layout.copies * layout.steel[0] * layout.steel[1]
                      for layout in layouts if layout.source == "offcut")

    assert row[1] == f"{sheet[0]} x {sheet[1]}", row
    assert before == old_sheets(exercises, sheet, blade, hold), row
    assert now == sheets <= before and saved == before - now, row
    assert (in_plates, in_leftovers) == (plate_area, leftover_area), row
    assert in_sheets == now * sheet[0] * sheet[1], row
    assert in_offcuts == ([offcut_area] if has_rack else []), row
    assert in_plates + in_leftovers == in_sheets + sum(in_offcuts), row


def check_table(printed, layouts, week, stock, blade, hold, has_rack):
    *rows, total = read_table(printed)
    table = [row[2:] for row in rows] + [total[1:]]
    figures = [[int(cell.replace(",", "")) for cell in cells] for cells in table]
    assert figures[-1] == [sum(column) for column in zip(*figures[:-1])]

    thicknesses = sorted({exercise[4] for exercise in week}, key=float)
    assert [row[0] for row in rows] == [f"{thickness} mm" for thickness in thicknesses]
    for thickness, row, numbers in zip(thicknesses, rows, figures):
        own_layouts = [layout for layout in layouts if layout.thickness == thickness]
        exercises = [exercise for exercise in week if exercise[4] == thickness]
        sheet = sheet_for(stock, thickness)
        check_table_row(row, numbers, own_layouts, exercises, sheet, blade, hold, has_rack)


def check_next_rack(layouts, untouched, keep):
    """Checks which leftovers are marked `to rack`, and with a size to keep, next.csv too."""
    next_rack = untouched.copy()
    for layout in layouts:
        for size, mark in leftovers_of(layout):
            is_kept = keep and min(size) >= min(keep) and max(size) >= max(keep)
            assert mark == ("to rack" if is_kept else "leftover"), (layout.thickness, size)
            if is_kept:
                next_rack[layout.thickness, max(size), min(size)] += layout.copies

    if keep:
        rows = [(pieces, length, width, thickness)
                for (thickness, length, width), pieces in next_rack.items()]
        rows.sort(key=lambda row: (float(row[3]), -row[1], -row[2]))
        assert Path("next.csv").read_text() == csv_text("pieces,length,width,thickness", rows)


def check(week, stock, blade, hold, rack=None, keep=None):
    """Checks a week that can be cut, and returns what's printed."""
    result = run(week, stock, blade, hold, rack, keep)
    assert (result.returncode, result.stderr) == (0, ""), result

    layouts = follow_list(result.stdout, stock, blade, hold)
    check_plates(layouts, week)
    check_table(result.stdout, layouts, week, stock, blade, hold, has_rack=rack is not None)

    untouched = take_offcuts(layouts, rack)
    check_rack_comes_first(layouts, untouched, blade, hold)
    if rack is not None:
        check_rack_costs_no_sheet(result.stdout, run(week, stock, blade, hold).stdout)
    check_next_rack(layouts, untouched, keep)
    return result.stdout


def random_week(rng, exercises, most_plates):
    # Names repeat, and some plates are narrower than the hold.
    return [
        (f"Joint {rng.randrange(exercises)}", rng.randint(1, most_plates), rng.randint(60, 700),
         rng.randint(20, 400), rng.choice(["1.5", "10"]))
        for _ in range(exercises)
    ]


def random_rack(rng, rows, most_pieces):
    # Some are too large for the blade, too narrow to hold, or of a thickness that isn't needed.
    return [
        (rng.randint(0, most_pieces), rng.randint(30, 1500), rng.randint(30, 1400),
         rng.choice(["1.5", "10", "10", "12"]))
        for _ in range(rows)
    ]


USUAL = {None: (2000, 1000)}


def main():
    rng = random.Random(1)
    for _ in range(6):
        sheet = rng.choice([(2000, 1000), (2500, 1250), (800, 800)])
        check(random_week(rng, rng.randint(1, 8), 60), {None: sheet}, rng.choice([1250, 3000]),
              rng.randint(1, 60))

    # The same week always gives the same cuts.
    week = random_week(rng, 3, 100)
    assert check(week, USUAL, 1250, 40) == check(week, USUAL, 1250, 40)

    # These are far beyond a school's week: many exercises, many plates, and many cuts in one sheet.
    check(random_week(rng, 3000, 5), USUAL, 1250, 40)
    check(random_week(rng, 10, 2**31 - 1), USUAL, 1250, 40)
    check([("Tile", 100_000, 4, 5, "1"), ("Pad", 3, 2000, 1000, "2")], USUAL, 1250, 4)

    # A thickness has its own size, before or after the general one or without it, either way round.
    week = [("Lap", 40, 300, 200, "1.5"), ("Tee", 40, 300, 200, "3"), ("Butt", 40, 300, 200, "15")]
    check(week, {None: (2000, 1000), "3": (2500, 1250)}, 1250, 40)
    check(week, {"1.5": (1250, 2500), "30": (500, 500), None: (1000, 2000)}, 1250, 40)
    check(week, {"15": (800, 800), "3": (2500, 1250), "1.5": (900, 1200)}, 1250, 40)

    # Tiny sheets, where exact fits, slivers, the blade and the clamps all come up often.
    for _ in range(150):
        width = rng.randint(3, 20)
        sheet = (rng.randint(width, 30), width)
        blade, hold = rng.randint(width - 1, sheet[0] + 1), rng.randint(1, 4)
        week = [
            (f"Joint {n}", rng.randint(1, 20), rng.randint(1, 12), rng.randint(1, 12),
             rng.choice("36"))
            for n in range(rng.randint(1, 5))
        ]

        unfit = [row for row in week if not old_strips(row, sheet, blade, hold)]
        if unfit:
            result = run(week, {None: sheet}, blade, hold)
            assert (result.returncode, result.stdout) == (1, ""), result
            assert any(result.stderr.startswith(f"plates: {row[0]}: ") for row in unfit), result
        if cuttable := [row for row in week if row not in unfit]:
            check(cuttable, {None: sheet}, blade, hold)

    # Here the search takes five sheets, so the four of the old strips have to be printed.
    check([("Lap", 4, 6, 4, "3"), ("Tee", 7, 3, 9, "3")], {None: (16, 7)}, 9, 1)


if __name__ == "__main__":
    main()
