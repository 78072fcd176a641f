# Reviews

The bug and the questions below have all been settled. README.md and NOTES.md say what holds today.

## 2027-01-08, at c1c14fb

**No bug found.**

### What was tried
- About 7,700 random weeks and racks, with the checks of test/follow_cuts.py, and a third of them
  with `--by-gauge` too. They had tiny sheets, sizes 1 mm either side of the hold and the blade, and
  sizes and counts up to 2,147,483,647. None broke a rule or panicked.
- 680 weeks with a known answer: a sheet or a rack that was cut up at random, a rack with an exact
  offcut for each plate, and one size of plate in two blocks. The search matched every one.
- Odd CSV: a byte order mark, CRLF, a lone CR, Latin-1, semicolons, inch marks, control characters,
  other scripts, a repeated header and many ways to write a number. Each was read rightly or refused
  with a reason, but see the first case below.
- The next rack as a link, a dangling link, a pipe and /dev/stdout, and the rack under other names.
  Also a closed output, a write that fails partway, a kill, and four runs saving to one file at once.
  The file was always the old one or a whole new one.
- Size: ten thicknesses with 200 offcuts took 2.4 s, 20,000 exercises 21 s, and 2 million cuts with
  `--by-gauge` 4.6 s. A rack of 100,000 rows took under a second.

### For the owner to decide
None of these is counted as a bug, but each can lose something, and exits with 0 and no warning. All
were run with `--blade 1250 --hold 40 --sheet 2000x1000`, and `--keep 200x200` with `--next-rack`.

1. **Two ditto marks hide a row.** In this week, C gets no plate. It's valid CSV, in which the marks
   quote one cell of two lines, so only a file that's typed by hand would have it. In a rack, the
   hidden row's offcuts are missing from the next rack. Should a cell that holds what looks like a
   whole row be refused?

       exercise,plates,length,width,thickness,notes
       A,1,1000,1000,3,bevel
       B,1,1000,1000,3,"
       C,1,1000,1000,3,"
       D,1,1000,1000,3,

2. **Only the last `--rack` counts,** though `--sheet` may be repeated. With `--rack a.csv --rack
   b.csv --next-rack a.csv`, a.csv is never read, and is overwritten without its offcuts. Should a
   second `--rack` be refused?
3. **`--next-rack` replaces any file that it doesn't know to be an input.** `--next-rack rack.csv`
   with `--rack` forgotten loses the whole rack. `cat week.csv | tmp/main --next-rack week.csv` loses
   the week, and `--next-rack out.txt > out.txt` loses the list of cuts. Should it refuse to replace
   a file that isn't a rack, or any file when there's no `--rack`?
4. **A file that's cut short inside its last number is still read.** A week that ends
   `Butt,64,300,125,1`, where `10` was meant, is planned in 1 mm steel. Should a last line that has
   no line end get a warning?

The gaps that the owner has already settled behave as written: a 1000 x 60 bar is refused a 50 x 30
plate, and a next rack with 2,147,483,648 of one size is written, and refused when it's read.

## 2027-01-08, at f766276

**One small bug found.** This review looked where the first didn't: at whether a valid plan is also
a sensible one, at the options, and at how the program is run. The cases below were run with
`--blade 1250 --hold 40 --sheet 2000x1000`.

### Bug: a leftover is cut in two for nothing, which can keep it off the rack
Run this week with `--keep 300x200 --next-rack next.csv`:

    exercise,plates,length,width,thickness
    Lap,4,250,150,3
    Pad,2,400,400,3
    Butt,4,700,200,3

**The right answer** has no cut that leads only to leftovers. Such a cut gives no plate, takes the
operator's time and spoils an offcut, so no owner would want it, though no written rule forbids it.
Here, piece 4b should stay whole and be marked `to rack`, and next.csv should have `1,400,200,3`.

**The program** exits with 0, leaves that row out of next.csv, and lists this cut:

    5  4b 400 x 200         200     200  5a 200 x 200 leftover  5b 200 x 200 leftover

Striking it out changes no plate and no other piece. 19 of 42,000 random small weeks had such a cut,
with or without a rack. Another is `Tee,5,350,125,3` with `Bar,3,400,60,3`, where cut 6 divides a
195 x 400 leftover. In both, the plates and the table are right.

### For the owner to decide
1. **The search can miss an easy saving.** README.md doesn't promise the fewest sheets, but this
   week takes 5 where 4 would do. One Pad and one Bar share a sheet, as the program finds when
   there's one of each. With 30 of each it takes 36 sheets for 30, and with 300 it takes 360, which
   saves none on the old strips. Is that close enough for plates this large?

       exercise,plates,length,width,thickness
       Pad,4,1100,700,3
       Bar,4,1200,200,3

2. **A slip in an option can pass without a warning.** `--hold 40 --hold 4` is accepted, and as with
   `--rack`, the last of a repeated `--blade` or `--next-rack` wins. `--sheet 2500x1250x30`, meant
   for 3 mm, is ignored, and the general size is used. Should a repeat be refused, and a size that
   no exercise uses get a warning?
3. **The rack is only protected as the run starts.** If the name given to `--next-rack` becomes a
   link to the rack while the program waits for its week, the rack is replaced, with exit code 0.
   Rule 12 in NOTES.md says never, but this is unlikely by accident. Should it look again as it
   saves?

### What was tried
- 3,000 weeks of up to 16 large plates, most with a rack, against an exact solver. 2,981 matched on
  sheets, plate area from offcuts and area of offcuts. 14 took more sheets, and 5 took less plate
  area from offcuts.
- 1,500 weeks of a school's sizes. All but 8 took the fewest sheets that their area allows. Those
  took one more. Reversing the rows changed the count once, and so did turning the plates. One plate
  fewer, or more offcuts, never cost a sheet. The rack's order and other thicknesses changed no cut.
- 200 weeks in a row, each from the rack that the last one left, with the checks of
  test/follow_cuts.py. An exact offcut among 5,000 larger ones was found every time.
- Odd spellings of sizes, options and paths, the week and the rack swapped, names that look like
  marks, and the line numbers in refusals. The cases in examples.jsonl and ticket.jsonl pass.
- Running through a link, with no environment, with closed or non-blocking streams, from a terminal,
  on one core, and stopped and resumed. With the C module's process killed, it printed no cuts and
  exited with 101.
- Time: 1,200 weeks of one thickness, with rows of up to 20,000 plates, took under a second each.
  A week of 1,000 thicknesses with 20,000 offcuts took 19 s.
