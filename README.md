# Practice plates

A welding school cuts hundreds of practice plates on a shear, which can only slice right across a
piece. This command reads the week's exercises, and prints numbered cuts that make their plates from
steel sheets and from the offcuts of earlier weeks. It searches for nested cuts, and shows how many
sheets they save over the uniform strips of the school's old C module, which is in legacy/.

## Planning a week

Run `stet build`, which needs a C compiler. That writes the program to tmp/main, and the folder
main.foreign, which has to stay beside it.

A week is a CSV file with these five columns. Sizes are in whole millimeters, and a thickness may
have two decimal places.

    $ cat examples/week1.csv
    exercise,plates,length,width,thickness
    Base,1,1200,700,6
    Web,1,1200,300,6

Give the program the longest cut that the shear can make (`--blade`), the side of the smallest
square that its clamps can hold (`--hold`), and the size of a new sheet (`--sheet`). If you name no
file, it reads the week from standard input.

    $ tmp/main --blade 1250 --hold 40 --sheet 2000x1000 examples/week1.csv
    6 mm, sheet 1 of 1
    Cut  Piece              Gauge  Across  Drops                   Held
      1  sheet 2000 x 1000   1200    1000  1a 1200 x 1000          1b 800 x 1000 leftover
      2  1a 1200 x 1000       700    1200  2a 1200 x 700 for Base  2b 1200 x 300 for Web

    Sheets used, before (uniform strips) and now
    Thickness  Sheet        Before  Now  Saved  Plates mm2  Leftovers mm2  Sheets mm2
    6 mm       2000 x 1000       2    1      1   1,200,000        800,000   2,000,000
    Total                        2    1      1   1,200,000        800,000   2,000,000

For cut 2, take piece 1a, set the back gauge to 700, and cut across its 1200 side. Piece 2a drops,
and 2b stays under the clamps. A finished piece is marked `for` its exercise, or `leftover`. The
table says that the old strips took two sheets, and that these cuts take one.

To give one thickness a size of its own, add another option such as `--sheet 2500x1250x3`, which is
for 3 mm steel. The same week, rack and options always give the same cuts.

## Carrying the rack from week to week

The rack holds the offcuts that are worth keeping. To start one, say how large a leftover has to be
(`--keep`), and where to save the rack (`--next-rack`). Those two options go together. A leftover of
at least that size, either way round, is marked `to rack`.

    $ tmp/main --blade 1250 --hold 40 --sheet 2000x1000 --keep 200x200 \
        --next-rack tmp/rack2.csv examples/week1.csv
    6 mm, sheet 1 of 1
    Cut  Piece              Gauge  Across  Drops                   Held
      1  sheet 2000 x 1000   1200    1000  1a 1200 x 1000          1b 800 x 1000 to rack
      2  1a 1200 x 1000       700    1200  2a 1200 x 700 for Base  2b 1200 x 300 for Web

    Sheets used, before (uniform strips) and now
    Thickness  Sheet        Before  Now  Saved  Plates mm2  Leftovers mm2  Sheets mm2
    6 mm       2000 x 1000       2    1      1   1,200,000        800,000   2,000,000
    Total                        2    1      1   1,200,000        800,000   2,000,000

    $ cat tmp/rack2.csv
    pieces,length,width,thickness
    1,1000,800,6

In the next week, give that file as `--rack`, and choose a new name for the rack that will follow.

    $ tmp/main --blade 1250 --hold 40 --sheet 2000x1000 --keep 200x200 \
        --rack tmp/rack2.csv --next-rack tmp/rack3.csv examples/week2.csv
    6 mm, offcut 1 of 1
    Cut  Piece              Gauge  Across  Drops                 Held
      1  offcut 1000 x 800    500     800  1a 500 x 800          1b 500 x 800 to rack
      2  1a 500 x 800         400     500  2a 500 x 400 for Cap  2b 500 x 400 for Cap

    Sheets used, before (uniform strips) and now
    Thickness  Sheet        Before  Now  Saved  Plates mm2  Leftovers mm2  Sheets mm2  Offcuts mm2
    6 mm       2000 x 1000       1    0      1     400,000        400,000           0      800,000
    Total                        1    0      1     400,000        400,000           0      800,000

    $ cat tmp/rack3.csv
    pieces,length,width,thickness
    1,800,500,6

Offcuts are cut first, and are listed before their thickness's sheets. In the table, Now and Sheets
mm2 count only new sheets, and Offcuts mm2 is the whole area of the offcuts that are used. The next
rack has the pieces marked `to rack` and every offcut that wasn't touched. It's saved once the whole
list has been printed.

If the week has to be corrected, run the same command again. The rack that was read is never
changed, and the first try at the next one is replaced. In a week with no `--rack`, you have to
remove the first try yourself, or choose a new name.

You can also write a rack by hand, with the four columns shown above. For a fuller example, try
examples/week.csv with `--rack examples/rack.csv`.

## Grouping the cuts by gauge setting

The list finishes one strip before it cuts the next. `--by-gauge` reorders each sheet's or offcut's
cuts so that the back gauge moves less often:

- The gauge stays at one setting while there's a piece to cut at it. It starts at, and then moves
  to, the longest setting for which there is one.
- Cuts at one setting go in their usual order, whatever their Across figure.
- The cuts are numbered from 1 in the new order, and the pieces are named from those numbers.

Each sheet or offcut is still finished before the next is begun. The cuts themselves, the headings,
the table and the next rack are the same as without it.

## Rare cases

### Files that the next rack won't replace

The next rack can take a new name, or that of an empty file. It only replaces any other ordinary
file if `--rack` is given and the file has a rack's header. Some files are never replaced:

- It won't replace the rack or the week's file, under any name. That holds for a rack that's renamed
  during the run.
- It won't replace an ordinary file that the list is printed to, even as `/dev/stdout`.
- It won't replace a file whose header has a week's columns as well as a rack's, since that may be a
  week that was piped in.
- If the rack is piped in, it won't replace a file with just the same offcuts, since that may be the
  rack.

The file is checked before the list is printed, and again just before it's saved. If it fails the
second time, the list has been printed, but the file is left alone, and the exit code is 3.

### Input that's refused

- An option that takes a value is refused if it's given twice, even with the same value. Only
  `--sheet` may be repeated, for different thicknesses.
- If any exercise can't be cut, nothing is printed but the reason. A week that's refused without a
  rack is refused with one.
- Two ditto marks (`"`) would make one cell of all that's between them. So a week or a rack is
  refused if any cell has both a line break and enough commas for a whole row, which is five or more
  if the header has six columns. That includes the header, and rows and columns that are otherwise
  ignored.

### Exit codes

| Code | What happened |
|-|-|
| 0 | The week was planned. |
| 1 | The week or the rack is invalid, or the week can't be cut. |
| 2 | An option is wrong, a file can't be read, or the next rack may not replace a file. |
| 3 | Output was lost, or the next rack wasn't saved. |
| 4 | The C module's answer failed a check. |
| 101 | The C module crashed or returned a number that's out of range, or the search broke a rule. No cuts are printed. |
| 141 | A pipe was closed before all the output was written. There's no message. |

## Limits

- The search doesn't promise the fewest sheets possible, or the best use of the rack. It may miss a
  saving, even an easy one with a few large plates.
- A `--sheet` for a thickness that the week doesn't use is ignored without a warning, even if the
  thickness was mistyped.
- The last line of a week or a rack needs no line end. So a file that's cut short inside its last
  number is still read, as 1 where 10 was meant.
- Ditto marks in different columns can still hide a row, if no one cell gets a whole row's commas.
  It takes a mark in the header, or at least four marks.
- A change to the next rack's file after its last check isn't noticed.
- Lengths and counts go up to 2,147,483,647, which is the range of the old module's ints. A rack's
  rows of one size add up, so the next rack may have more pieces than that in one row. The true
  count is written, and that row has to be split by hand before it's read again.

The search takes up to about a second for each thickness of a school's week. Beyond about 1,000
exercises of one thickness, the time grows with the square of their number: 20,000 take 25 seconds
with up to 5 plates each, and 6 minutes with up to 500. Memory grows by about 500 bytes for each cut
that's listed, or 600 with `--by-gauge`, without a limit. A rack of 200 offcuts adds less than a
second for each thickness. 10,000 exercises with 10,000 offcuts take about nine times as long as
without them.

## What's proved, checked and tested

The proofs are about the plan that the program works out. Reading your files and options, and
turning the plan into the text that you see, are only tested. That includes each cut's Gauge and
Across figures, and the names and marks of its pieces.

**Checked on every run.** The C module and the search propose cuts, and the program checks them.
It's proved that a plan only passes if it keeps these rules, for sheets and offcuts alike. That the
proposals do pass is only tested.
- Every cut crosses a whole piece that exists by then, and no piece is used twice.
- Every cut fits the blade, and leaves a part that's large enough to hold.
- Each exercise gets exactly its plates, in its size and thickness. No other plates are cut.
- Every sheet or offcut that's counted, before or now, gives at least one plate.
- Every cut leads to at least one plate, so a piece that gives none stays whole.
- Every offcut that's cut is on the rack, in that thickness, and none is used twice.
- No thickness takes more new sheets than it would without the rack.
- No plate comes from a new sheet while an untouched offcut could give it in two cuts or fewer.

**Proved:**
- The plan is for the blade and hold that you gave. Each thickness's new sheets are of its own size,
  or of the general size if it has none.
- A week is only refused for a missing `--sheet` if one of its thicknesses has neither size. It's
  only refused for a plate that doesn't fit if the C module refused that plate on its sheet.
- A week that's refused without a rack is refused with one. An empty rack doesn't change the plan.
- In each thickness's row of the table, Plates is the area that the exercises asked for, and Sheets
  and Offcuts are the areas used. Plates plus Leftovers equals Sheets plus Offcuts.
- Before is the C module's count of sheets for the same plates, sheet and shear. Now is never more
  than Before, and Saved is the difference.
- Without a rack, the search's plan is chosen unless the old strips take fewer sheets.
- The list of cuts, the table and the next rack are all made from the same plans, with no thickness
  left out. Nothing is printed until the whole week has been planned.
- The next rack is exactly the old one, less the offcuts used, plus every leftover that's at least
  the size to keep. It's only saved after the list is printed.
- Nothing is printed until the next rack's file has passed its checks, and it isn't saved until it
  has passed them all again after the list. Those last checks include the one for a rack that was
  renamed or piped in. What each check refuses is only tested.
- The order for `--by-gauge` has each cut exactly once, and never before the cut that makes its
  piece.

**Only tested:**
- The C module lays the strips that NOTES.md describes, and refuses only the plates that they can't
  give. If it wasted steel or wrongly refused a plate, nothing would notice as the program runs. Its
  strips are compared with a plain model's in src/old_layout.tests, and test/follow_cuts.py recounts
  the Before figure, even for huge weeks.
- The week, the rack and the options are read rightly, and each refusal has the right wording and
  exit code.
- The printed list and table show the plan, once and in full, and the Total row adds up.
  test/follow_cuts.py follows the printed cuts and checks every rule again. test/follow_rack.py does
  that with racks, and compares the next rack's file with the pieces marked `to rack`.
- `--by-gauge` picks the settings as described, prints the cuts in that order, renames the pieces to
  match, and changes nothing else. Its order is compared with a plain model's in
  src/gauge_order.tests, and test/follow_gauge.py compares its list with the usual one.
- The next rack's file is written whole, or left as it was after a failure. The tests try a crash, a
  power cut and a failing disk at each step of saving.
- The next rack replaces only the files that it may, even if they change during the run.
- The search finishes, saves sheets, has the preferences in NOTES.md and always gives the same cuts.

## Working on the program

NOTES.md has the rules that must always hold, and the finer points of what the program does. Run
`stet prove --thorough` to check the proofs, and `stet test --thorough --scripts` to run the tests.
