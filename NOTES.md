# Notes

## Open questions
1. Ditto marks in different columns can still hide a row, if no one cell gets a whole row's commas.
   With one at the end of the header and one at the start of the only row, that row becomes part of
   the header, and the week is empty. It takes a mark in the header, or at least four marks. Should
   any cell that begins or ends with a line break be refused too? Today it's read like any other.

## Rules that must always hold
1. Every cut goes right across a piece that's really there, and no piece is used twice.
2. No cut is longer than the blade.
3. Nobody is asked to cut a piece that's too small to hold.
4. Each exercise gets exactly its plates, in the right size and thickness.
5. No steel goes missing: plates and leftovers add up to the area of the sheets and offcuts used.
6. No thickness takes more sheets than the old strips did.
7. Each thickness is cut from the size of sheet that it was given, and from its own offcuts.
8. The table doesn't flatter the plan: Before is the old layout's count, with no blank sheets, and
   Plates is the area that the exercises asked for.
9. No offcut is invented, lost or used twice: the next rack is exactly the old one, less the offcuts
   used, plus the pieces marked `to rack`.
10. A rack never costs a sheet: no thickness takes more new sheets than it would without one.
11. No plate comes from a new sheet while an untouched offcut could give it in two cuts or fewer.
12. Next week's rack is replaced whole, and only after the whole list is printed. Saving it never
    destroys the week, the rack that was read, the list, or a file that isn't a rack.
13. `--by-gauge` changes only the order and the numbering of the cuts. None is added, lost or
    altered.
14. Every cut that's listed leads to at least one plate.

Rules 1 to 4 and 14 hold for offcuts as they do for sheets.

## Other rules
- The smallest piece that can be held is a square: every cut leaves a part under the clamps that
  measures at least `--hold` both ways. The part that drops may be thinner.
- A plate may be turned, so the rolling direction isn't kept.
- The old module is the one in legacy/, which was written from the spec's one sentence about it.
- The old layout cuts its strips across the sheet's shorter side, and fills all but the last of an
  exercise's strips. Each exercise's plates are turned whichever way takes less of the sheet's
  length, and on a tie their `length` lies along it. The strips are laid deepest first, and then in
  the week's order, each on the first sheet that has room for it.
- A plate is refused if such a strip can't give it, even if an offcut could. So a bar that's
  narrower than twice the hold may be refused a plate that nested cuts could give.
- A week that's refused without a rack is refused with one. A thickness that's only on the rack
  needs no sheet size, and gets no row in the table.
- Where the search and the old strips take as many sheets, the search's cuts are printed.
- The search prefers the fewest new sheets, then the most plate area from offcuts, then using the
  least area of offcuts, then the largest single leftover. A piece that it divided for no plate is
  only made whole once the plan is chosen, so its parts count as separate leftovers there.
- An offcut that the shear can't cut is no error. Only offcuts that give a plate are used, and this
  week's leftovers aren't offcuts until next week.
- The same week, rack and options always give the same cuts.
- The blade takes no steel, sheets' edges aren't trimmed, and there are as many sheets as needed.
  There's no largest sheet.
- Cuts are numbered from 1 on each sheet or offcut. Those that are cut alike are listed once.
- With `--by-gauge`, a cut still waits for the cut that makes its piece. So the gauge may come back
  to a setting, and a sheet isn't promised the fewest settings possible.
- The headings are those of the list without `--by-gauge`. Two sheets whose cuts differ only in
  their order stay apart, even if they then read the same.
- Each thickness's offcuts come before its sheets, longest first, then widest, with the longer side
  as the length. They're numbered apart from the sheets.
- The first row that isn't empty has to name each of the five columns once, even in an empty week.
- An exercise may have several rows, as for two sizes of plate. Empty rows, rows that need 0 plates
  and extra columns are ignored, and so is a row that only has something in an extra column. Any
  row that isn't empty needs as many cells as the header.
- A carriage return by itself in a cell counts as a line break, in the rule about ditto marks.
- The rack's header, numbers, empty rows, rows of 0 and extra columns follow the week's rules. Its
  rows of one thickness and size, either way round, add up.
- Next week's rack has every untouched offcut, however small and of any thickness. It has one row
  for each thickness and size, longer side first, ordered thinnest, then longest, then widest.
- A file has a rack's header even if the rows below it are invalid. It isn't a rack if the header
  has a week's five columns too, or if it can't be read.
- `--next-rack /dev/stdout` is refused if the list goes to an ordinary file, as any other name for
  that file is.
- If the disk fails just after the next rack is replaced, the old file is put back. If that fails
  too, the message says that it may be the old or the new. Either is whole.
- Lengths and counts go up to 2,147,483,647, the range of the old module's ints.
- If any exercise can't be cut, nothing is printed but the reason.
