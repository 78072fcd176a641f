# Reviews

## 2027-01-08, at c1c14fb

**No bug found.**

### What was tried
- About 7,700 random weeks and racks, with the checks of test/follow_cuts.py, and a third of them
  with `--by-gauge` too. They had tiny sheets, sizes 1 mm either side of the hold and the blade, and
  sizes and counts up to 2,147,483,647. None broke a rule or panicked.
- 680 weeks with a known answer: a sheet or a rack that was cut up at random, a rack with an exact
  offcut for each plate, and one size of plate in two blocks. The search matched every one.
- Odd CSV: a byte order mark, CRLF, a lone CR, Latin-1, semicolons, inch marks, control characters,
  other scripts, a repeated header and many ways to write a number. Each was read rightly or refused
  with a reason, but see the first case below.
- The next rack as a link, a dangling link, a pipe and /dev/stdout, and the rack under other names.
  Also a closed output, a write that fails partway, a kill, and four runs saving to one file at once.
  The file was always the old one or a whole new one.
- Size: ten thicknesses with 200 offcuts took 2.4 s, 20,000 exercises 21 s, and 2 million cuts with
  `--by-gauge` 4.6 s. A rack of 100,000 rows took under a second.

### For the owner to decide
None of these is counted as a bug, but each can lose something, and exits with 0 and no warning. All
were run with `--blade 1250 --hold 40 --sheet 2000x1000`, and `--keep 200x200` with `--next-rack`.

1. **Two ditto marks hide a row.** In this week, C gets no plate. It's valid CSV, in which the marks
   quote one cell of two lines, so only a file that's typed by hand would have it. In a rack, the
   hidden row's offcuts are missing from the next rack. Should a cell that holds what looks like a
   whole row be refused?

       exercise,plates,length,width,thickness,notes
       A,1,1000,1000,3,bevel
       B,1,1000,1000,3,"
       C,1,1000,1000,3,"
       D,1,1000,1000,3,

2. **Only the last `--rack` counts,** though `--sheet` may be repeated. With `--rack a.csv --rack
   b.csv --next-rack a.csv`, a.csv is never read, and is overwritten without its offcuts. Should a
   second `--rack` be refused?
3. **`--next-rack` replaces any file that it doesn't know to be an input.** `--next-rack rack.csv`
   with `--rack` forgotten loses the whole rack. `cat week.csv | tmp/main --next-rack week.csv` loses
   the week, and `--next-rack out.txt > out.txt` loses the list of cuts. Should it refuse to replace
   a file that isn't a rack, or any file when there's no `--rack`?
4. **A file that's cut short inside its last number is still read.** A week that ends
   `Butt,64,300,125,1`, where `10` was meant, is planned in 1 mm steel. Should a last line that has
   no line end get a warning?

The gaps that the owner has already settled behave as written: a 1000 x 60 bar is refused a 50 x 30
plate, and a next rack with 2,147,483,648 of one size is written, and refused when it's read.
