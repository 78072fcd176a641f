# Notes

## Open questions
- **The old C module wasn't supplied.** The one in legacy/ is written from the spec's one sentence
  about it. If the school's own lays its strips differently, the "before" figures will differ too,
  and the models in src/old_layout.tests and test/follow_cuts.py will have to follow it.
- **What is "the smallest piece that can be held"?** It's taken to be a square: every cut has to
  leave a part under the clamps that measures at least `--hold` both ways. The part that drops may
  be thinner, so a sliver can be trimmed off.
- **May a plate be turned?** It may. If a bend test needs the rolling direction, the plan doesn't
  keep it.
- **Should a plate that the old strips can't give be planned anyway?** It's refused, since there'd
  be no Before to compare with. That only matters on a bar that's narrower than twice the hold:
  with a hold of 40, a 60 bar would give a 50 x 30 plate if it were first trimmed to 50. The
  alternative is to plan it, and leave Before blank.
- **Should there be a largest sheet?** The spec gives none, so none is enforced. Every cut of a
  sheet is listed, so two billion plates on a sheet that's kilometers long use up all the memory
  in place of being refused. A full 2000 x 1000 sheet of 1 mm squares takes 1 GB.

## Rules that must always hold
1. Every cut goes right across a piece that's really there, and no piece is used twice.
2. No cut is longer than the blade.
3. Nobody is asked to cut a piece that's too small to hold.
4. Each exercise gets exactly its plates, in the right size and thickness.
5. No steel goes missing: plates and leftovers add up to the sheets' area.
6. No thickness takes more sheets than the old strips did.
7. Each thickness is cut from the size of sheet that it was given.
8. The table doesn't flatter the plan: Before is the old layout's count, with no blank sheets, and
   Plates is the area that the exercises asked for.

## Other rules
- The old layout cuts its strips across the sheet's shorter side, and fills all but the last of an
  exercise's strips. Each exercise's plates are turned whichever way takes less of the sheet's
  length, and on a tie their `length` lies along it. The strips are laid deepest first, and then in
  the week's order, each on the first sheet that has room for it.
- A plate is refused if such a strip can't give it. No other cuts could either, except on the narrow
  bars of the question above.
- Where the search and the old strips take as many sheets, the search's cuts are printed.
- Of the plans with the fewest sheets, the search prefers the one with the largest single leftover.
- The same week and options always give the same cuts.
- The blade takes no steel, sheets' edges aren't trimmed, and there are as many sheets as needed.
- Cuts are numbered from 1 on each sheet. Sheets that are cut alike are listed once.
- The first row that isn't empty has to name each of the five columns once, even in an empty week.
- An exercise may have several rows, as for two sizes of plate. Empty rows, rows that need 0 plates
  and extra columns are ignored, and so is a row that only has something in an extra column. Any
  row that isn't empty needs as many cells as the header.
- Lengths and counts go up to 2,147,483,647, the range of the old module's ints.
- If any exercise can't be cut, nothing is printed but the reason.
