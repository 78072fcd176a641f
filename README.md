# Practice plates

Plans the edge-to-edge shear cuts that turn steel sheets into a week's welding practice plates. The
school's old C module (legacy/) still gathers the exercises by thickness. A search over nested cuts
replaces its uniform strips, which are still worked out for comparison.

    stet build
    tmp/main --blade 1250 --hold 40 --sheet 2000x1000 examples/week.csv

Building needs a C compiler. Keep the folder main.foreign beside the program.

- The week is a CSV file, or standard input, with the columns `exercise`, `plates`, `length`,
  `width` and `thickness`. Sizes are in whole mm, and a thickness may have two decimal places.
- Two ditto marks (`"`) would make one cell of all that's between them. So a week or a rack is
  refused if any cell has both a line break and enough commas for a whole row: five or more, if the
  header has six columns. That includes the header, and rows and columns that are otherwise ignored.
- `--blade` is the longest cut. `--hold` is the side of the smallest square that the clamps hold.
- `--sheet` may be repeated. `--sheet 2500x1250x3` gives 3 mm steel a size of its own.
  Any other option that takes a value is refused if it's given twice, even with the same value.

It prints the cuts for each sheet, and then compares the sheets used:

    3 mm, sheet 1 of 1
    Cut  Piece              Gauge  Across  Drops                             Held
      1  sheet 2000 x 1000   1200    1000  1a 1200 x 1000                    1b 800 x 1000
      2  1a 1200 x 1000       900    1200  2a 1200 x 900                     2b 1200 x 100
      3  2a 1200 x 900        200     900  3a 200 x 900                      3b 1000 x 900
    ...
    Sheets used, before (uniform strips) and now
    Thickness  Sheet        Before  Now  Saved  Plates mm2  Leftovers mm2  Sheets mm2
    3 mm       2000 x 1000       2    1      1   1,944,000         56,000   2,000,000
    10 mm      2000 x 1000       3    2      1   3,917,500         82,500   4,000,000
    Total                        5    3      2   5,861,500        138,500   6,000,000

For cut 3, take piece 2a, set the back gauge to 200, and cut across its 900 side. Piece 3a drops,
and 3b stays under the clamps. A finished piece is marked `for` its exercise, or `leftover`.

## Grouping the cuts by gauge setting

The list finishes one strip before it cuts the next. `--by-gauge` reorders each sheet's or offcut's
cuts so that the back gauge moves less often:

- The gauge stays at one setting while there's a piece to cut at it. It starts at, and then moves
  to, the longest setting for which there is one.
- Cuts at one setting go in their usual order, whatever their Across figure.
- The cuts are numbered from 1 in the new order, and the pieces are named from those numbers.

Each sheet or offcut is still finished before the next is begun. The cuts themselves, the headings,
the table and the next rack are the same as without it.

## The rack of offcuts

    tmp/main --blade 1250 --hold 40 --sheet 2000x1000 --rack examples/rack.csv \
      --keep 200x200 --next-rack next.csv examples/week.csv

- `--rack` is a CSV file with the columns `pieces`, `length`, `width` and `thickness`. Its offcuts
  are cut first, and listed before each thickness's sheets. Now and Sheets mm2 count only new
  sheets, and a last column, Offcuts mm2, has the whole area of the offcuts that are used.
- `--keep` and `--next-rack` go together, with or without `--rack`. A leftover of at least that
  size, either way round, is marked `to rack`. Once the whole list is printed, the file is replaced
  with those pieces and every untouched offcut.
- The next rack can't be the rack, the week's file or the ordinary file that the list is printed to.
  Any other ordinary file that isn't empty is only replaced if `--rack` is given and the file has a
  rack's header. So a corrected week can be planned again from the same rack, over the first try.
  Without `--rack`, remove the first try or choose a new name. If the rack is piped in, a file with
  just the same offcuts is taken to be that rack, and isn't replaced. Nor is a file whose header has
  a week's columns too, or a rack that's renamed during the run. `--next-rack /dev/stdout` is refused
  if the list goes to an ordinary file.
- That's checked as the run starts, and again just before saving. If it fails then, the list has
  been printed, but the file is left alone, and the exit code is 3. A change after that last look
  isn't noticed.
- A row of the rack can have at most 2,147,483,647 pieces, but rows of one size add up. If the next
  rack has more than that of one size, the true count is written, and that row has to be split by
  hand before it's read again.

## Exit codes

It exits with 1 if the week or the rack is invalid or the week can't be cut, 2 for a wrong option,
an unreadable file or a file that the next rack may not replace, 3 if output was lost or the next
rack wasn't saved, and 4 if the C module's answer fails a check. If the module crashes or returns a
number that's out of range, or the search breaks a rule, it prints no cuts and exits with 101. A
pipe that's closed before all the output is written ends it quietly with 141.

## What's proved, checked and tested

The proofs are about the plan that the program works out. Reading your files and options, and
turning the plan into the text that you see, are only tested. That includes each cut's Gauge and
Across figures, and the names and marks of its pieces.

**Checked on every run.** The C module and the search propose cuts, and the program checks them.
It's proved that a plan only passes if it keeps these rules, for sheets and offcuts alike. That the
proposals do pass is only tested.
- Every cut crosses a whole piece that exists by then, and no piece is used twice.
- Every cut fits the blade, and leaves a part that's large enough to hold.
- Each exercise gets exactly its plates, in its size and thickness. No other plates are cut.
- Every sheet or offcut that's counted, before or now, gives at least one plate.
- Every cut leads to at least one plate, so a piece that gives none stays whole.
- Every offcut that's cut is on the rack, in that thickness, and none is used twice.
- No thickness takes more new sheets than it would without the rack.
- No plate comes from a new sheet while an untouched offcut could give it in two cuts or fewer.

**Proved:**
- The plan is for the blade and hold that you gave. Each thickness's new sheets are of its own size,
  or of the general size if it has none.
- A week is only refused for a missing `--sheet` if one of its thicknesses has neither size. It's
  only refused for a plate that doesn't fit if the C module refused that plate on its sheet.
- A week that's refused without a rack is refused with one. An empty rack doesn't change the plan.
- In each thickness's row of the table, Plates is the area that the exercises asked for, and Sheets
  and Offcuts are the areas used. Plates plus Leftovers equals Sheets plus Offcuts.
- Before is the C module's count of sheets for the same plates, sheet and shear. Now is never more
  than Before, and Saved is the difference.
- Without a rack, the search's plan is chosen unless the old strips take fewer sheets.
- The list of cuts, the table and the next rack are all made from the same plans, with no thickness
  left out. Nothing is printed until the whole week has been planned.
- The next rack is exactly the old one, less the offcuts used, plus every leftover that's at least
  the size to keep. It's only saved after the list is printed.
- Nothing is printed until the next rack's file has passed its checks, and it isn't saved until it
  has passed them again after the list. That the checks are the right ones is only tested.
- The order for `--by-gauge` has each cut exactly once, and never before the cut that makes its
  piece.

**Only tested:**
- That the C module lays the strips that NOTES.md describes, and refuses only the plates that they
  can't give. If it wasted steel or wrongly refused a plate, nothing would notice as the program
  runs. Its strips are compared with a plain model's in src/old_layout.tests, and
  test/follow_cuts.py recounts the Before figure, even for huge weeks.
- Reading the week, the rack and the options, the wording of refusals, and the exit codes.
- That the printed list and table show the plan, once and in full, and that the Total row adds up.
  test/follow_cuts.py follows the printed cuts and checks every rule again. test/follow_rack.py does
  that with racks, and compares the next rack's file with the pieces marked `to rack`.
- That `--by-gauge` picks the settings as described, prints the cuts in that order, renames the
  pieces to match, and changes nothing else. Its order is compared with a plain model's in
  src/gauge_order.tests, and test/follow_gauge.py compares its list with the usual one.
- Writing the next rack's file, and leaving it as it was after a failure. The tests try a crash, a
  power cut and a failing disk at each step of saving.
- Which files the next rack may replace, even if they change during the run.
- That the search finishes, saves sheets, has the preferences in NOTES.md and always gives the same
  cuts.

## Limits

- The search doesn't promise the fewest sheets possible, or the best use of the rack. It may miss a
  saving, even an easy one with a few large plates.
- A `--sheet` for a thickness that the week doesn't use is ignored without a warning, even if the
  thickness was mistyped.
- The last line of a week or a rack needs no line end. So a file that's cut short inside its last
  number is still read, as 1 where 10 was meant.
- Ditto marks in different columns can still hide a row, if no one cell gets a whole row's commas.
  It takes a mark in the header, or at least four marks.
- Lengths and counts go up to 2,147,483,647, the range of the old module's ints.

The search takes up to about a second for each thickness of a school's week. Beyond about 1,000
exercises of one thickness, the time grows with the square of their number: 20,000 take 25 seconds
with up to 5 plates each, and 6 minutes with up to 500. Memory grows by about 500 bytes for each cut
that's listed, or 600 with `--by-gauge`, without a limit. A rack of 200 offcuts adds less than a
second for each thickness. 10,000 exercises with 10,000 offcuts take about nine times as long as
without them.
