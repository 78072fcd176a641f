# Notes

## Rules that must always hold
These hold for offcuts as they do for new sheets.

1. Every cut goes right across a piece that's really there, and no piece is used twice.
2. No cut is longer than the blade.
3. Nobody is asked to cut a piece that's too small to hold.
4. Every cut that's listed leads to at least one plate.
5. Each exercise gets exactly its plates, in the right size and thickness.
6. Each thickness is cut from the size of sheet that it was given, and from its own offcuts.
7. No steel goes missing: plates and leftovers add up to the area of the sheets and offcuts used.
8. No thickness takes more new sheets than the old strips did, or than it would without a rack.
9. No plate comes from a new sheet while an untouched offcut could give it in two cuts or fewer.
10. The table doesn't flatter the plan: Before is the old layout's count, with no blank sheets, and
    Plates is the area that the exercises asked for.
11. No offcut is invented, lost or used twice: the next rack is exactly the pieces marked `to rack`
    and every untouched offcut, however small and of any thickness.
12. The next rack is replaced whole, and only after the whole list is printed. Saving it never
    destroys the week, the rack that was read, the list, or a file that isn't a rack.
13. `--by-gauge` changes only the order and the numbering of the cuts. None is added, lost or
    altered.

## Other rules

### The steel and the shear
- Only the part that stays under the clamps has to measure `--hold` both ways. The part that drops
  may be thinner.
- A plate may be turned, so the rolling direction isn't kept.
- The blade takes no steel, sheets' edges aren't trimmed, and there are as many sheets as needed.
  There's no largest sheet.

### The old layout
- The module in legacy/ was written from the spec's one sentence about it. It cuts its strips across
  the sheet's shorter side, and fills all but the last of an exercise's strips. Each exercise's
  plates are turned whichever way takes less of the sheet's length, and on a tie their `length` lies
  along it. The strips are laid deepest first, and then in the week's order, each on the first sheet
  that has room for it.
- A plate is refused if such a strip can't give it, even if an offcut could. So a bar that's
  narrower than twice the hold may be refused a plate that nested cuts could give.

### The search
- It prefers the fewest new sheets, then the most plate area from offcuts, then using the least area
  of offcuts, then the largest single leftover. A piece that it divided for no plate is only made
  whole once the plan is chosen, so its parts count as separate leftovers there.
- An offcut that the shear can't cut is no error, and this week's leftovers aren't offcuts until
  next week.
- A thickness that's only on the rack needs no sheet size, and gets no row in the table.

### The list of cuts
- Cuts are numbered from 1 on each sheet or offcut. Those that are cut alike are listed once. Two
  whose cuts differ only in their order stay apart, even if `--by-gauge` makes them read the same.
- Offcuts are listed longest first, then widest, with the longer side as the length. They're
  numbered apart from the sheets.
- With `--by-gauge`, the gauge may come back to a setting for a piece that wasn't made yet, so a
  sheet isn't promised the fewest settings possible.

### Reading a week or a rack
- The first row that isn't empty is the header. It has to name each of the file's columns once, even
  if no rows follow. Any other row that isn't empty needs as many cells as the header.
- Empty rows, rows of 0 plates or pieces, and extra columns are ignored, and so is a row that only
  has something in an extra column.
- An exercise may have several rows, as for two sizes of plate. A rack's rows of one thickness and
  size add up, whichever way round they're written.
- A carriage return by itself in a cell counts as a line break, in the rule about ditto marks.

### Saving the next rack
- It has one row for each thickness and size, longer side first, ordered thinnest, then longest,
  then widest.
- A file has a rack's header even if the rows below it are invalid. One that can't be read isn't
  taken for a rack.
- If the disk fails just after the file is replaced, the old one is put back. If that fails too, the
  message says that it may be the old or the new. Either is whole.
